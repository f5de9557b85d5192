// The forms for wall types.
import editing { Draft }
import router
import ../../src/entry { WallDetails }
import ../../src/register { Pair }
import ../../src/state { Viewed }
import ../../src/walls { Sheet }
import ./forms { Buttons, Field, FormDialog, ReasonField }
import ./newer_changes { NewerChanges }

pub view NewWallDialog(viewed: Viewed, on.close) {
  var draft = Draft<WallDetails>.blank()

  <FormDialog title="New wall type" on.close={on.close()}>
    <form
      edits={edit @draft}
      key={1}
      on.submit={
        await Server.walls.add(viewed, form)
        on.close()
      }
    >
      <WallFields details={edit @draft}/>
      <Buttons label="Add wall type" on.cancel={on.close()}/>
    </form>
  </FormDialog>
}

pub view EditWallDialog(sheet: Sheet, on.close) {
  var viewed = sheet.vantage.viewed

  // allow(unchecked-edit): The server refuses the save if `viewed` is outdated.
  var draft = Draft.of(sheet.wall.details)

  <FormDialog title="Edit this wall type" on.close={on.close()}>
    <form
      edits={edit @draft}
      key={sheet.wall.id}
      on.submit={
        await Server.walls.update(@viewed, sheet.wall.id, form)
        on.close()
      }
    >
      <WallFields details={edit @draft}/>
      <ReasonField hint="The earlier details stay in the history, beside this."/>
      <NewerChanges
        viewed={edit @viewed}
        shown_version={sheet.vantage.viewed.version}
        intent={:edit_wall(sheet.wall.id)}
      />
      <Buttons label="Save" on.cancel={on.close()}/>
    </form>
  </FormDialog>
}

// This lists the pairs of every band, since a wall that differs in one differs in all.
pub view SplitDialog(sheet: Sheet, on.close) {
  var viewed = sheet.vantage.viewed
  var draft = Draft<WallDetails>.blank()
  live source = sheet.wall.id

  <FormDialog title="Split a wall off from {sheet.wall.details.name}" on.close={on.close()}>
    <form
      edits={edit @draft}
      key={@source}
      on.submit={
        new_wall = await Server.walls.split(@viewed, @source, form)
        router.push("/buildings/{@viewed.building}/walls/{new_wall}")
      }
    >
      <WallFields details={edit @draft}/>
      <fieldset name="pairs">
        <legend>"The pairs that go with it"</legend>
        <div class="pair-choices">
          for listed in sheet.pairs key listed.pair.id { <PairChoice pair={listed.pair}/> }
        </div>
      </fieldset>
      <ReasonField hint="How did it prove different?"/>
      <NewerChanges
        viewed={edit @viewed}
        shown_version={sheet.vantage.viewed.version}
        intent={:split_wall(@source)}
      />
      <Buttons label="Split it off" on.cancel={on.close()}/>
    </form>
  </FormDialog>
}

view PairChoice(pair: Pair) {
  <label>
    <input type="checkbox" name="pairs" value="{pair.id}"/>
    <span class="pair-choice">
      <span>
        "#{pair.id} {pair.reading.place}"
        if pair.aside_reason is not none { <span class="muted">" (set aside)"</span> }
      </span>
      <span class="muted">{pair.reading.band.label}</span>
      <b class="number">"{pair.reading.loss()} dB"</b>
    </span>
  </label>
}

view WallFields(edit details: Draft<WallDetails>) {
  <Field label="Name" value={edit @details.name} required placeholder="Such as “Office partition”"/>
  <Field
    label="Construction"
    value={edit @details.construction}
    placeholder="Materials and thickness"
  />
}
