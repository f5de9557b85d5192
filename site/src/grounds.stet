// What a wall's figures rest on, as an extract and a design print it.
import ../../src/extract { Grounds }
import ../../src/revisions { Revision }
import ./revision_list { BasisTable }
import ./words

pub view WallGrounds(grounds: Grounds, has_readings: Bool, fate_heading: Str = "Since then") {
  <section class="stack">
    <h2>{grounds.wall.details.name}</h2>
    <ul class="revisions">
      for revision in grounds.in_force key revision.band {
        <FigureGrounds revision={revision} has_readings={has_readings} fate_heading={fate_heading}/>
      }
    </ul>
    for pair in grounds.set_aside {
      <small class="left-out">
        "Pair #{pair.id} ({pair.reading.place}, {pair.reading.loss()} dB at {pair.reading.band.label})"
        " is set aside: {pair.aside_reason else ""}"
      </small>
    }
  </section>
}

view FigureGrounds(revision: Revision, has_readings: Bool, fate_heading: Str) {
  live adopted = revision.adopted

  <li>
    <strong>"{revision.band.label}: {@adopted.loss} dB"</strong>
    <div>
      <q>{@adopted.reason}</q>
      <small>"{words.byline(@adopted.stamp)}, on {words.pairs(@adopted.pair_count)}"</small>
    </div>
    if has_readings and not revision.basis.is_empty() {
      <BasisTable basis={revision.basis} fate_heading={fate_heading}/>
    }
  </li>
}
