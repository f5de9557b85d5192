// The menu on each pair, and the dialogs that it opens.
import calls
import editing { Draft }
import icons { Icon }
import widgets/dialog
import widgets/menus
import ../../src/entry { PairId, Reason }
import ../../src/history
import ../../src/pairs
import ../../src/register { Pair }
import ../../src/state { Viewed }
import ../../src/vantage { Vantage }
import ../../src/walls { ListedPair, Sheet }
import ./forms { Buttons, FormDialog, ReasonField }
import ./line_views { Timeline }
import ./newer_changes { NewerChanges }
import ./pair_forms { ReadingFields }
import ./reason_dialog { ReasonDialog, Wording }

pub type PairAction = correct | set_aside | count_again | move | show_history

pub view PairMenu(sheet: Sheet, listed: ListedPair, on.choose: PairAction) {
  <menus.Menu aria-label="Actions for pair #{listed.pair.id}" class="ghost icon small">
    view label() { <Icon name={icons.ellipsis}/> }
    if listed.may_correct {
      <menus.MenuItem on.click={on.choose(:correct)}>"Correct"</menus.MenuItem>
    }
    if sheet.vantage.may.decide {
      if listed.pair.aside_reason is none {
        <menus.MenuItem on.click={on.choose(:set_aside)}>"Set aside"</menus.MenuItem>
      } else {
        <menus.MenuItem on.click={on.choose(:count_again)}>"Count again"</menus.MenuItem>
      }
      if not sheet.other_walls.is_empty() {
        <menus.MenuItem on.click={on.choose(:move)}>"Move to another wall type"</menus.MenuItem>
      }
    }
    <menus.MenuItem on.click={on.choose(:show_history)}>"Show its history"</menus.MenuItem>
  </menus.Menu>
}

pub view PairDialog(sheet: Sheet, as_opened: Pair, chosen: PairAction, on.close) {
  // The sheet loses a pair that leaves its wall, and a correction has to start from the latest
  // values.
  live latest = Server.pairs.current(sheet.vantage.viewed.building, as_opened.id)
  var first_view = sheet.vantage.viewed
  live pair = @latest?.pair else as_opened
  live shown = @latest?.viewed else @first_view

  match chosen {
    :correct => <CorrectDialog shown={@shown} pair={@pair} on.close={on.close()}/>
    :set_aside | :count_again => <StandingDialog
      shown={@shown}
      pair={@pair}
      sets_aside={chosen is :set_aside}
      on.close={on.close()}
    />
    :move => <MoveDialog sheet={sheet} shown={@shown} pair={@pair} on.close={on.close()}/>
    :show_history => <HistoryDialog vantage={sheet.vantage} pair={@pair} on.close={on.close()}/>
  }
}

view CorrectDialog(shown: Viewed, pair: Pair, on.close) {
  var viewed = shown

  // allow(unchecked-edit): The server refuses the save if `viewed` is outdated.
  var draft = Draft.of(pair.reading)

  <FormDialog title="Correct pair #{pair.id}" on.close={on.close()}>
    <form
      edits={edit @draft}
      key={pair.id}
      on.submit={
        await Server.pairs.correct(@viewed, pair.id, form)
        on.close()
      }
    >
      <ReadingFields reading={edit @draft}/>
      <ReasonField hint="The earlier values stay in the history, beside this."/>
      <NewerChanges
        viewed={edit @viewed}
        shown_version={shown.version}
        intent={:edit_pair(pair.id)}
      />
      <Buttons label="Save correction" on.cancel={on.close()}/>
    </form>
  </FormDialog>
}

// Sets a pair aside, or else counts it again.
view StandingDialog(shown: Viewed, pair: Pair, sets_aside: Bool, on.close) {
  var viewed = shown
  live wording = if sets_aside {
    Wording {
      title: "Set aside pair #{pair.id}",
      hint: "What was odd about it?",
      button: "Set it aside",
    }
  } else {
    Wording {
      title: "Count pair #{pair.id} again",
      hint: "Why should it count after all?",
      button: "Count it again",
    }
  }

  // If the handler chose between these itself, an empty reason would get the browser's message.
  fn save(reason: Reason) {
    if sets_aside {
      await Server.pairs.set_aside(@viewed, pair.id, reason)
    } else {
      await Server.pairs.count_again(@viewed, pair.id, reason)
    }
  }

  // allow(unchecked-edit): The server refuses the save if `viewed` is outdated.
  <ReasonDialog
    wording={@wording}
    subject={Int(pair.id)}
    viewed={edit @viewed}
    shown_version={shown.version}
    intent={:edit_pair(pair.id)}
    on.submit={
      await save(form)
      on.close()
    }
    on.close={on.close()}
  >
    <p>
      {in_brief(pair)}
      if sets_aside {
        " It will stay in the list, but won't count in the spread or a new figure."
      }
    </p>
  </ReasonDialog>
}

view MoveDialog(sheet: Sheet, shown: Viewed, pair: Pair, on.close) {
  var viewed = shown
  live destinations = sheet.other_walls.map(wall => wall.id)
  live wording = Wording {
    title: "Move pair #{pair.id}",
    hint: "Why does it belong there?",
    button: "Move it",
  }

  // allow(unchecked-edit): The server refuses the save if `viewed` is outdated.
  <ReasonDialog
    wording={@wording}
    subject={Int(pair.id)}
    viewed={edit @viewed}
    shown_version={min(shown.version, sheet.vantage.viewed.version)}
    intent={:move_pair(pair.id, @destinations)}
    on.submit={
      await Server.pairs.move(@viewed, pair.id, form)
      on.close()
    }
    on.close={on.close()}
  >
    <p>{in_brief(pair)}</p>
    <label>
      "Move to"
      <select name="to" required>
        <option value="">"Choose a wall type"</option>
        for wall in sheet.other_walls { <option value="{wall.id}">{wall.details.name}</option> }
      </select>
    </label>
  </ReasonDialog>
}

view HistoryDialog(vantage: Vantage, pair: Pair, on.close) {
  <dialog.Dialog aria-label="History of pair #{pair.id}" class="form-dialog" on.close={on.close()}>
    <div class="stack">
      <h2>"History of pair #{pair.id}"</h2>
      <PairHistory vantage={vantage} pair={pair.id} key={vantage.point}/>
      <div class="row"><button class="end" on.click={on.close()}>"Close"</button></div>
    </div>
  </dialog.Dialog>
}

// Each new entry in the building makes this ask again, and what's listed stays meanwhile.
view PairHistory(vantage: Vantage, pair: PairId) {
  live viewed = vantage.viewed
  live latest = Server.history.of_pair(@viewed.building, pair, @viewed.version, vantage.point)
  live lines = calls.keep_previous(@latest)

  if @lines.value is some(found) { <Timeline oldest_first={found}/> }
}

fn in_brief(pair: Pair) -> Text {
  "{pair.taken.author.name} measured {pair.reading.loss()} dB at “{pair.reading.place}”."
}
