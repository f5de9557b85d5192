// The forms for a building's own details.
import editing { Draft }
import router
import ../../src/buildings
import ../../src/entry { BuildingDetails }
import ../../src/state { Viewed }
import ./forms { Buttons, Field, FormDialog, ReasonField }
import ./newer_changes { NewerChanges }

pub view NewBuildingDialog(on.close) {
  var draft = Draft<BuildingDetails>.blank()

  <FormDialog title="New building" on.close={on.close()}>
    <form
      edits={edit @draft}
      key={1}
      on.submit={
        id = await Server.buildings.add(form)
        router.push("/buildings/{id}")
      }
    >
      <BuildingFields details={edit @draft}/>
      <Buttons label="Add building" on.cancel={on.close()}/>
    </form>
  </FormDialog>
}

pub view EditBuildingDialog(shown: Viewed, details: BuildingDetails, on.close) {
  var viewed = shown

  // allow(unchecked-edit): The server refuses the save if `viewed` is outdated.
  var draft = Draft.of(details)

  <FormDialog title="Edit this building" on.close={on.close()}>
    <form
      edits={edit @draft}
      key={shown.building}
      on.submit={
        await Server.buildings.update(@viewed, form)
        on.close()
      }
    >
      <BuildingFields details={edit @draft}/>
      <ReasonField hint="The earlier details stay in the history, beside this."/>
      <NewerChanges viewed={edit @viewed} shown_version={shown.version} intent={:edit_building}/>
      <Buttons label="Save" on.cancel={on.close()}/>
    </form>
  </FormDialog>
}

view BuildingFields(edit details: Draft<BuildingDetails>) {
  <Field label="Name" value={edit @details.name} required/>
  <Field label="Client" value={edit @details.client}/>
  <Field label="Address" value={edit @details.address}/>
}
