// One wall type, a band at a time. This is where readings are entered and figures are decided.
import icons { Icon }
import time
import widgets/tabs
import ../../share/readings { Band }
import ../../share/spread { Spread }
import ../../src/entry { WallId }
import ../../src/summary { BandSummary }
import ../../src/walls { Sheet }
import ./figure_card { FigureCard }
import ./layout { BackLink, Shell }
import ./pair_forms { NewPairDialog }
import ./pairs_section { PairsSection }
import ./past { ClockWarning, NotLoaded, PastBanner }
import ./plot { Legend, Plot }
import ./revision_list { RevisionList }
import ./scale { Scale }
import ./wall_forms { EditWallDialog, SplitDialog }
import ./words

view WallScreen(
  building: Text,
  wall: WallId,
  edit band: Band = :ghz_5,
  date: time.Date? = none,
  entry: Int? = none,
) at "/buildings/{building}/walls/{wall}" in Shell {
  live sheet = await Server.walls.sheet(building, wall, past.asked_for(date, entry))
  live shown = @sheet.bands[Int(@band)]
  live revisions = @sheet.revisions.filter(it => it.band == @band)
  live is_present = past.is_present(@sheet.vantage)

  <WallHeader sheet={@sheet} band={@band} key={@is_present}/>
  <NotLoaded shown={@sheet.vantage.point}/>
  <PastBanner
    vantage={@sheet.vantage}
    present="/buildings/{building}/walls/{wall}?band={@band.name}"
  />
  <ClockWarning vantage={@sheet.vantage}/>
  <tabs.Tabs
    id="bands"
    aria-label="Band"
    items={Band.all}
    selected={@band}
    on.select={@band = value}
  >
    view label(choice) { <BandLabel band={@sheet.bands[Int(choice)]}/> }
  </tabs.Tabs>
  <tabs.Panel id="bands" class="stack band-panel">
    <div class="columns">
      <FigureCard sheet={@sheet} band={@shown} key={(@is_present, @band)}/>
      <SpreadCard band={@shown}/>
    </div>
    <PairsSection sheet={@sheet} band={@band} key={(@is_present, @band)}/>
    if not @revisions.is_empty() {
      <section class="stack">
        <h2>"Every figure at {@band.label}"</h2>
        <RevisionList oldest_first={@revisions}/>
      </section>
    }
  </tabs.Panel>
}

view WallHeader(sheet: Sheet, band: Band) {
  live details = sheet.wall.details
  live source = sheet.other_walls.first_where(it => it.id == sheet.wall.split_from)
  var is_adding = false
  var is_editing = false
  var is_splitting = false

  <title>"{@details.name} · {sheet.building_name}"</title>
  <header>
    <hgroup>
      <BackLink href={past.link(sheet.vantage, :register)}>{sheet.building_name}</BackLink>
      <h1>{@details.name}</h1>
      <p>{@details.construction}</p>
      if @source is some(source) {
        <p>
          "Split off from "
          <a href={past.link(sheet.vantage, :wall(source.id))}>{source.details.name}</a>
        </p>
      }
    </hgroup>
    if sheet.vantage.may.decide {
      <button class="ghost" on.click={@is_editing = true}><Icon name={icons.pencil}/>"Edit"</button>
    }
    if sheet.vantage.may.decide and not sheet.pairs.is_empty() {
      <button class="ghost" on.click={@is_splitting = true}>
        <Icon name={icons.split}/>"Split off a wall"
      </button>
    }
    if sheet.vantage.may.add {
      <button class="primary" on.click={@is_adding = true}>
        <Icon name={icons.plus}/>"Add readings"
      </button>
    }
  </header>
  if @is_adding {
    <NewPairDialog sheet={sheet} band={band} on.close={@is_adding = false}/>
  }
  if @is_editing {
    <EditWallDialog sheet={sheet} on.close={@is_editing = false}/>
  }
  if @is_splitting {
    <SplitDialog sheet={sheet} on.close={@is_splitting = false}/>
  }
}

view BandLabel(band: BandSummary) {
  "{band.band.label} "
  <small class="muted">{words.pairs(band.losses.size)}</small>
}

view SpreadCard(band: BandSummary) {
  <section class="card stack wide spread-card">
    <h2>"Measured loss"</h2>
    if Spread.of(band.losses) is some(found) {
      <dl class="facts">
        <div><dt>"Pairs counted"</dt><dd>"{found.count}"</dd></div>
        <div><dt>"Lowest"</dt><dd>"{found.low} dB"</dd></div>
        <div><dt>"Median"</dt><dd>"{found.median} dB"</dd></div>
        <div><dt>"Highest"</dt><dd>"{found.high} dB"</dd></div>
      </dl>
      <Plot band={band} axis={Scale.for_bands([band])} is_large={true}/>
      <Legend/>
    } else {
      <p class="muted">"No pairs count at {band.band.label} yet."</p>
    }
  </section>
}
