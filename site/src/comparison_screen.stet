// Why one design differs from another, or from the present. It prints as an extract.
import icons { Icon }
import locale
import ../../share/readings { Band }
import ../../src/comparison { Comparison }
import ../../src/designs
import ../../src/entry { DesignId }
import ../../src/register { Design }
import ./layout { BackLink, Shell }
import ./past { NotLoaded, Point }
import ./since { ShiftTables }
import ./words

// `to` is none for the present.
view ComparisonScreen(
  building: Text,
  design: DesignId,
  to: DesignId? = none,
) at "/buildings/{building}/designs/{design}/compare" in Shell {
  live sheet = await Server.designs.compare(building, design, to)
  live compared = @sheet.comparison
  live later_name = @compared.later.map(it => words.design_name(it)) else "the present"
  live heading = "From design {words.design_name(@compared.earlier)} to {@later_name}"
  live end = if @compared.later is none {
    Point.present
  } else {
    :entry(@compared.last_entry.number)
  }

  <title>"{@heading} · {@compared.building.name}"</title>
  <div class="row screen-only">
    <BackLink href="/buildings/{building}">"Back to the register"</BackLink>
    <button class="primary end" on.click={Window.print()}>
      <Icon name={icons.printer}/>"Print"
    </button>
  </div>
  <NotLoaded/>
  <article class="extract stack">
    <hgroup>
      <h1>{@heading}</h1>
      <p>{@compared.building.name}</p>
      <p>{words.whose_and_where(@compared.building)}</p>
      if @sheet.is_sample { <p class="scope">{words.sample_notice}</p> }
    </hgroup>
    if @compared.later is some(later) {
      <AccessPointChange earlier={@compared.earlier} later={later}/>
    }
    <div class="columns compared">
      <DesignCard building={building} design={@compared.earlier}/>
      if @compared.later is some(later) {
        <DesignCard building={building} design={later}/>
      } else {
        <div class="card">
          <h2>"The present"</h2>
          <small class="muted">
            "Up to entry {@compared.last_entry.number}, made {locale.date_time(@compared.last_entry.at)}"
          </small>
        </div>
      }
    </div>
    <section class="stack">
      <h2>"Changed figures"</h2>
      <p class="coverage">{coverage(@compared)}</p>
      if not @compared.shared_bands.is_empty() {
        <ShiftTables building={building} shifts={@compared.shifts} end={@end}/>
      }
    </section>
  </article>
}

view AccessPointChange(earlier: Design, later: Design) {
  live was = earlier.details.access_points
  live now = later.details.access_points
  live change = Int(@now) - @was

  <dl class="facts">
    <div><dt>"Access points"</dt><dd>"{@was.with_commas()} → {@now.with_commas()}"</dd></div>
    <div>
      <dt>"Change"</dt>
      <dd>
        if @change == 0 {
          "None"
        } else {
          "{if @change > 0 { "+" } else { "" }}{@change.with_commas()}"
        }
      </dd>
    </div>
  </dl>
}

view DesignCard(building: Str, design: Design) {
  <div class="card">
    <h2>
      <a href="/buildings/{building}/designs/{design.id}">"Design {words.design_name(design)}"</a>
    </h2>
    <p>
      {design.details.access_points.with_noun("access point", "access points")}
      " at {words.bands(design.bands)}, on the figures of {words.point_of(design)}"
    </p>
    if not design.details.note.is_blank() { <p>{design.details.note}</p> }
    <small class="muted">"Recorded by {words.byline(design.recorded)}"</small>
  </div>
}

// Says which bands are compared, and names the others.
fn coverage(compared: Comparison) -> Text {
  Comparison { earlier, later, shared_bands, .. } = compared
  var sentences: List<Text> = if shared_bands.is_empty() {
    ["These designs share no band, so no figures are compared."]
  } else {
    ["Compared at {words.bands(shared_bands)}."]
  }

  sides = [
    (words.design_name(earlier), earlier.bands),
    later.map(it => (words.design_name(it), it.bands)) else ("the present", Band.all),
  ]

  for (name, bands) in sides {
    others = bands.filter(band => not shared_bands.has(band))
    if not others.is_empty() { sentences.push("Only {name} covers {words.bands(others)}.") }
  }

  sentences.join(" ")
}
