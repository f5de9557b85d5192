// A building's register, as it stands now or as it stood at some point in the past.
import icons { Icon }
import time
import ../../src/buildings { Overview }
import ../../src/history
import ./building_forms { EditBuildingDialog }
import ./date_choice { DateChoice }
import ./design_list { DesignList }
import ./layout { Shell }
import ./past { ClockWarning, NotLoaded, PastBanner, Point }
import ./register_table { RegisterTable }
import ./since { SinceSections }
import ./wall_forms { NewWallDialog }
import ./words { whose_and_where }

view RegisterScreen(
  building: Text,
  edit date: time.Date? = none,
  edit entry: Int? = none,
) at "/buildings/{building}" in Shell {
  live overview = await Server.buildings.overview(building, Point(@date, @entry).as_of())
  live later = await Server.history.since(building, Point(@date, @entry).as_of())

  // This screen stays while its date changes, so the replies can be of an earlier choice.
  live point = Point.of(@overview.point)

  // Each part that has a form is keyed by this, so that going Back to the past closes the form.
  live is_present = @overview.may.add

  <BuildingHeader overview={@overview} point={@point} key={@is_present}/>
  <DateChoice
    date={@date}
    adopted={@overview.adoption_times}
    on.choose={
      @date = value
      @entry = none
    }
  />
  <NotLoaded shown={@overview.point}/>
  <PastBanner
    point={@point}
    version={@overview.viewed.version}
    later_count={@overview.later_count}
    present="/buildings/{building}"
  />
  if @overview.is_in_doubt { <ClockWarning/> }
  if @overview.walls.is_empty() {
    <div class="empty">
      <Icon name={icons.brick_wall}/>
      <h2>
        if @point.is_past() { "No wall types had been added by then" } else { "No wall types yet" }
      </h2>
      <p>"Each kind of wall gets a row here, with its readings and its adopted figures."</p>
    </div>
  } else {
    <RegisterTable overview={@overview} point={@point}/>
    <DesignList overview={@overview} point={@point} key={@is_present}/>
  }
  if @later.point == @overview.point { <SinceSections building={building} since={@later}/> }
}

view BuildingHeader(overview: Overview, point: Point) {
  var is_adding = false
  var is_editing = false

  <title>{overview.details.name}</title>
  <header>
    <hgroup>
      <h1>{overview.details.name}</h1>
      <p>
        {whose_and_where(overview.details)}
        if overview.is_sample { " " <span class="badge">"Sample"</span> }
      </p>
    </hgroup>
    if overview.may.decide {
      <button class="ghost" on.click={@is_editing = true}><Icon name={icons.pencil}/>"Edit"</button>
    }
    <a class="button ghost" href="/buildings/{overview.viewed.building}/history">
      <Icon name={icons.scroll_text}/>"History"
    </a>
    <a class="button ghost" href={point.link("/buildings/{overview.viewed.building}/extract")}>
      <Icon name={icons.printer}/>"Extract"
    </a>
    if overview.may.add {
      <button class="primary" on.click={@is_adding = true}>
        <Icon name={icons.plus}/>"Add a wall type"
      </button>
    }
  </header>
  if @is_editing {
    <EditBuildingDialog
      shown={overview.viewed}
      details={overview.details}
      on.close={@is_editing = false}
    />
  }
  if @is_adding {
    <NewWallDialog viewed={overview.viewed} on.close={@is_adding = false}/>
  }
}
