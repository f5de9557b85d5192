// One design, with its figures and the readings that they rested on. It prints as an extract.
import icons { Icon }
import time
import ../../src/designs { DesignSheet }
import ../../src/entry { DesignId }
import ./design_figures { FiguresTable, WallFigures }
import ./design_forms { CorrectDesignDialog, WithdrawDesignDialog }
import ./grounds { WallGrounds }
import ./layout { BackLink, Shell }
import ./past { ClockWarning, NotLoaded, PastBanner, PastSentence }
import ./words

view DesignScreen(
  building: Text,
  design: DesignId,
  date: time.Date? = none,
  entry: Int? = none,
) at "/buildings/{building}/designs/{design}" in Shell {
  live sheet = await Server.designs.sheet(building, design, past.asked_for(date, entry))
  live bands = @sheet.design.bands
  live walls = @sheet.walls.map(grounds => WallFigures {
    name: grounds.wall.details.name,
    figures: @bands.map(band => grounds.in_force.first_where(it => it.band == band)?.adopted),
  })

  live is_present = past.is_present(@sheet.vantage)

  <title>"Design {words.design_name(@sheet.design)} · {@sheet.building.name}"</title>
  <NotLoaded shown={@sheet.vantage.point}/>
  <div class="stack screen-only">
    <Toolbar sheet={@sheet} key={@is_present}/>
    <PastBanner vantage={@sheet.vantage} present="/buildings/{building}/designs/{design}"/>
  </div>
  <article class="extract stack">
    <Heading sheet={@sheet}/>
    <ClockWarning vantage={@sheet.vantage}/>
    <FiguresTable bands={@bands} walls={@walls}/>
    for wall in @sheet.walls key wall.wall.id {
      if wall.in_force.is_empty() { continue }
      <WallGrounds grounds={wall} has_readings={true} fate_heading="As at the design"/>
    }
  </article>
}

view Toolbar(sheet: DesignSheet) {
  var is_correcting = false
  var is_withdrawing = false

  <div class="row">
    <BackLink href={past.link(sheet.vantage, :register)}>"Back to the register"</BackLink>
    <div class="row end">
      if sheet.vantage.may.decide and sheet.design.withdrawal is none {
        <button class="ghost" on.click={@is_correcting = true}>
          <Icon name={icons.pencil}/>"Correct"
        </button>
        <button class="ghost" on.click={@is_withdrawing = true}>
          <Icon name={icons.ban}/>"Withdraw"
        </button>
      }
      if past.is_present(sheet.vantage) {
        <a
          class="button ghost"
          href="/buildings/{sheet.vantage.viewed.building}/designs/{sheet.design.id}/compare"
        >
          <Icon name={icons.git_compare}/>"Compare with the present"
        </a>
      }
      <button class="primary" on.click={Window.print()}><Icon name={icons.printer}/>"Print"</button>
    </div>
  </div>
  if @is_correcting {
    <CorrectDesignDialog sheet={sheet} on.close={@is_correcting = false}/>
  }
  if @is_withdrawing {
    <WithdrawDesignDialog sheet={sheet} on.close={@is_withdrawing = false}/>
  }
}

view Heading(sheet: DesignSheet) {
  live design = sheet.design

  <hgroup>
    <h1>"Design {words.design_name(@design)} for {sheet.building.name}"</h1>
    <p>{words.whose_and_where(sheet.building)}</p>
    <p class="scope">
      <PastSentence vantage={sheet.vantage}/>
      "Recorded by {words.byline(@design.recorded)}."
      if sheet.is_sample { " {words.sample_notice}" }
    </p>
    if sheet.is_out_of_date { <p><span class="badge warning">"Out of date"</span></p> }
  </hgroup>
  if @design.withdrawal is some(withdrawal) {
    <div class="alert withdrawal">
      <div>
        <strong>"Withdrawn by {words.byline(withdrawal.stamp)}"</strong><q>{withdrawal.reason}</q>
      </div>
    </div>
  }
  <dl class="facts">
    <div><dt>"Access points"</dt><dd>{@design.details.access_points.with_commas()}</dd></div>
    <div><dt>"Bands"</dt><dd>{words.bands(@design.bands)}</dd></div>
    <div><dt>"Figures of"</dt><dd>{words.point_of(@design)}</dd></div>
  </dl>
  if not @design.details.note.is_blank() { <p class="note">{@design.details.note}</p> }
}
