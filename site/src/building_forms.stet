// The forms for a building's own details.
import editing { Draft }
import router
import ../../src/buildings
import ../../src/entry { BuildingDetails }
import ./forms { Buttons, FormDialog }
import ./layout { Field }

pub view NewBuildingDialog(on.close) {
  var draft = Draft<BuildingDetails>.blank()

  <FormDialog title="New building" on.close={on.close()}>
    <form
      edits={edit @draft}
      key={1}
      on.submit={
        id = await Server.buildings.add(form)
        router.push("/buildings/{id}")
      }
    >
      <BuildingFields details={edit @draft}/>
      <Buttons label="Add building" on.cancel={on.close()}/>
    </form>
  </FormDialog>
}

view BuildingFields(edit details: Draft<BuildingDetails>) {
  <Field label="Name" value={edit @details.name} required/>
  <Field label="Client" value={edit @details.client}/>
  <Field label="Address" value={edit @details.address}/>
}
