// Draws the spread of a wall's losses in one band. Positions are percentages, so that a plot fills
// any width and its dots stay round.
import ../../share/readings { Db }
import ../../share/spread { Spread }
import ../../src/summary { BandSummary }
import ./scale { Scale }

pub view Plot(band: BandSummary, axis: Scale, is_large: Bool = false) {
  live height = if is_large { 96 } else { 26 }
  live radius = if is_large { 6 } else { 3 }

  <svg
    class="plot"
    class.large={is_large}
    width="100%"
    height="{@height + 16}"
    role="img"
    aria-label={describe(band.losses)}
  >
    for tick in axis.ticks() {
      x = axis.percent(Db(tick))
      <line class="tick" x1="{x}%" x2="{x}%" y1="0" y2="{@height}"/>
      <text x="{x}%" y="{@height + 13}">"{tick}"</text>
    }
    if band.adopted is some(adopted) {
      x = axis.percent(adopted.loss)
      <line class="adopted" x1="{x}%" x2="{x}%" y1="-1" y2="{@height + 1}"/>
    }
    if Spread.of(band.losses) is some(found) {
      (left, middle, right) =
        (axis.percent(found.low), axis.percent(found.median), axis.percent(found.high))
      <rect
        class="range"
        x="{left}%"
        width="{right - left}%"
        y="{@radius}"
        height="{@height - 2 * @radius}"
        rx="3"
      />
      <line class="median" x1="{middle}%" x2="{middle}%" y1="{@radius}" y2="{@height - @radius}"/>
      for i, loss in band.losses.sorted() key i {
        // Neighbors take turns in three lanes, so that close ones can be told apart.
        y = @height / 2 + [0, -1, 1][i % 3] * @height / 5
        <circle class.odd={found.is_odd(loss)} cx="{axis.percent(loss)}%" cy="{y}" r="{@radius}"/>
      }
    }
    for i, loss in band.aside_losses key i {
      <circle class="aside" cx="{axis.percent(loss)}%" cy="{@height / 2}" r="{@radius}"/>
    }
  </svg>
}

pub fn describe(losses: [Db]) -> Text {
  found = Spread.of(losses) else return "No pairs"
  if found.count == 1 { return "1 pair: {found.median} dB" }
  "{found.count} pairs: {found.low} to {found.high} dB, median {found.median}"
}

pub view Legend() {
  <ul class="legend">
    <li><i class="adopted"></i>"Adopted figure"</li>
    <li><i class="pair"></i>"One pair's loss, in dB"</li>
    <li><i class="pair odd"></i>"Looks odd"</li>
    <li><i class="pair aside"></i>"Set aside"</li>
    <li><i class="range"></i>"Range"</li>
    <li><i class="median"></i>"Median"</li>
  </ul>
}
