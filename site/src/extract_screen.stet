// An extract from the register, to print for a client. One from the past also says which figures
// have been adopted since, and why.
import icons { Icon }
import locale
import time
import ../../src/buildings { Overview }
import ../../src/entry { Stamp }
import ../../src/extract
import ../../src/history
import ./grounds { WallGrounds }
import ./layout { BackLink, Shell }
import ./past { ClockWarning, NotLoaded, PastSentence }
import ./register_table { RegisterTable }
import ./since { ShiftTables }
import ./words

view ExtractScreen(
  building: Text,
  date: time.Date? = none,
  entry: Int? = none,
  edit readings: Bool = false,
) at "/buildings/{building}/extract" in Shell {
  live overview = await Server.buildings.overview(building, past.asked_for(date, entry))
  live later = await Server.history.since(building, past.asked_for(date, entry))
  live grounds = await Server.extract.grounds(building, past.asked_for(date, entry))

  <title>"Wall losses at {@overview.details.name}"</title>
  <div class="row screen-only">
    <BackLink href={past.link(@overview.vantage, :register)}>"Back to the register"</BackLink>
    <label class="end">
      <input type="checkbox" checked={edit @readings}/>"Include the readings"
    </label>
    <button class="primary" on.click={Window.print()}><Icon name={icons.printer}/>"Print"</button>
  </div>
  <NotLoaded shown={@overview.vantage.point}/>
  <article class="extract stack">
    <Heading overview={@overview} last_entry={@grounds.last_entry}/>
    <ClockWarning vantage={@overview.vantage}/>
    <RegisterTable overview={@overview}/>
    if @overview.vantage.later_count > 0 {
      <section class="stack">
        <h2>"Figures changed since"</h2>
        <ShiftTables building={building} shifts={@later.shifts}/>
      </section>
    }
    for wall in @grounds.walls key wall.wall.id {
      <WallGrounds grounds={wall} has_readings={@readings}/>
    }
  </article>
}

view Heading(overview: Overview, last_entry: Stamp?) {
  <hgroup>
    <h1>"Wall losses at {overview.details.name}"</h1>
    <p>{words.whose_and_where(overview.details)}</p>
    <p class="scope">
      <PastSentence vantage={overview.vantage}/>
      if last_entry is some(stamp) {
        "Up to entry {stamp.number}, made {locale.date_time(stamp.at)}."
      }
      if overview.is_sample { " {words.sample_notice}" }
    </p>
  </hgroup>
}
