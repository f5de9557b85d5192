// The forms for wall types.
import editing { Draft }
import ../../src/entry { WallDetails }
import ../../src/state { Viewed }
import ../../src/walls
import ./forms { Buttons, FormDialog }
import ./layout { Field }

pub view NewWallDialog(viewed: Viewed, on.close) {
  var draft = Draft<WallDetails>.blank()

  <FormDialog title="New wall type" on.close={on.close()}>
    <form
      edits={edit @draft}
      key={1}
      on.submit={
        await Server.walls.add(viewed, form)
        on.close()
      }
    >
      <WallFields details={edit @draft}/>
      <Buttons label="Add wall type" on.cancel={on.close()}/>
    </form>
  </FormDialog>
}

view WallFields(edit details: Draft<WallDetails>) {
  <Field label="Name" value={edit @details.name} required placeholder="Office partition"/>
  <Field
    label="Construction"
    value={edit @details.construction}
    placeholder="Materials and thickness"
  />
}
