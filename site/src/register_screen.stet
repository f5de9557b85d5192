// A building's register, as it stands now or as it stood at some point in the past.
import icons { Icon }
import time
import ../../src/buildings { Overview }
import ../../src/history
import ./building_forms { EditBuildingDialog }
import ./date_choice { DateChoice }
import ./design_list { DesignList }
import ./layout { Shell }
import ./past { ClockWarning, NotLoaded, PastBanner }
import ./register_table { RegisterTable }
import ./since { SinceSections }
import ./wall_forms { NewWallDialog }
import ./words { whose_and_where }

view RegisterScreen(
  building: Text,
  edit date: time.Date? = none,
  edit entry: Int? = none,
) at "/buildings/{building}" in Shell {
  live overview = await Server.buildings.overview(building, past.asked_for(@date, @entry))
  live later = await Server.history.since(building, past.asked_for(@date, @entry))
  live is_present = past.is_present(@overview.vantage)

  <BuildingHeader overview={@overview} key={@is_present}/>
  <DateChoice
    date={@date}
    adopted={@overview.adoption_times}
    on.choose={
      @date = value
      @entry = none
    }
  />
  <NotLoaded shown={@overview.vantage.point}/>
  <PastBanner vantage={@overview.vantage} present="/buildings/{building}"/>
  <ClockWarning vantage={@overview.vantage}/>
  if @overview.walls.is_empty() {
    <div class="empty">
      <Icon name={icons.brick_wall}/>
      <h2>
        if @is_present { "No wall types yet" } else { "No wall types had been added by then" }
      </h2>
      <p>"Each kind of wall gets a row here, with its readings and its adopted figures."</p>
    </div>
  } else {
    <RegisterTable overview={@overview}/>
    <DesignList overview={@overview} key={@is_present}/>
  }

  // This screen stays while its date changes, so its two replies can be of different choices.
  if @later.point == @overview.vantage.point {
    <SinceSections building={building} since={@later}/>
  }
}

view BuildingHeader(overview: Overview) {
  var is_adding = false
  var is_editing = false

  <title>{overview.details.name}</title>
  <header>
    <hgroup>
      <h1>{overview.details.name}</h1>
      <p>
        {whose_and_where(overview.details)}
        if overview.is_sample { " " <span class="badge">"Sample"</span> }
      </p>
    </hgroup>
    if overview.vantage.may.decide {
      <button class="ghost" on.click={@is_editing = true}><Icon name={icons.pencil}/>"Edit"</button>
    }
    <a class="button ghost" href="/buildings/{overview.vantage.viewed.building}/history">
      <Icon name={icons.scroll_text}/>"History"
    </a>
    <a class="button ghost" href={past.link(overview.vantage, :extract)}>
      <Icon name={icons.printer}/>"Extract"
    </a>
    if overview.vantage.may.add {
      <button class="primary" on.click={@is_adding = true}>
        <Icon name={icons.plus}/>"Add a wall type"
      </button>
    }
  </header>
  if @is_editing {
    <EditBuildingDialog
      shown={overview.vantage.viewed}
      details={overview.details}
      on.close={@is_editing = false}
    />
  }
  if @is_adding {
    <NewWallDialog viewed={overview.vantage.viewed} on.close={@is_adding = false}/>
  }
}
