// A building's wall types, with the spread of each one's readings.
import icons { Icon }
import ../../src/buildings
import ./building_forms { EditBuildingDialog }
import ./layout { Shell }
import ./register_table { RegisterTable }
import ./wall_forms { NewWallDialog }
import ./words { whose_and_where }

view RegisterScreen(building: Text) at "/buildings/{building}" in Shell {
  live overview = await Server.buildings.overview(building)
  live details = @overview.details
  var is_adding = false
  var is_editing = false

  <title>{@details.name}</title>
  <header>
    <hgroup>
      <h1>{@details.name}</h1>
      <p>{whose_and_where(@details)}</p>
    </hgroup>
    if @overview.may_decide {
      <button class="ghost" on.click={@is_editing = true}><Icon name={icons.pencil}/>"Edit"</button>
    }
    <a class="button ghost" href="/buildings/{building}/history">
      <Icon name={icons.scroll_text}/>"History"
    </a>
    <button class="primary" on.click={@is_adding = true}>
      <Icon name={icons.plus}/>"Add a wall type"
    </button>
  </header>
  if @overview.walls.is_empty() {
    <div class="empty">
      <Icon name={icons.brick_wall}/>
      <h2>"No wall types yet"</h2>
      <p>"Each kind of wall gets a row here, with its readings and its adopted figures."</p>
    </div>
  } else {
    <RegisterTable overview={@overview}/>
  }
  if @is_editing {
    <EditBuildingDialog shown={@overview.viewed} details={@details} on.close={@is_editing = false}/>
  }
  if @is_adding {
    <NewWallDialog viewed={@overview.viewed} on.close={@is_adding = false}/>
  }
}
