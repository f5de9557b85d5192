// The forms for pairs of readings.
import editing { Draft }
import widgets/toasts
import ../../share/readings { Band, Reading, loss_between }
import ../../src/pairs
import ../../src/walls { Sheet }
import ./forms { Field, FormDialog }
import ./newer_changes { NewerChanges }

// This stays open after a save, since a surveyor usually has several pairs to enter.
pub view NewPairDialog(sheet: Sheet, band: Band, on.close) {
  var viewed = sheet.vantage.viewed
  var last_band = band
  var last_place = ""
  var draft = Draft<Reading>.blank().preset((edit new) => {
    new.band.set(@last_band)
    if readings.Place.of(@last_place) is some(place) { new.place.set(place) }
  })

  // This comes before the save, since a preset is ignored once the next pair has been begun.
  fn carry_over() {
    sent = @draft.value() else return
    (@last_band, @last_place) = (sent.band, sent.place)
  }

  fn prepare_next() {
    saved = @draft.value() else return
    toasts.show("Saved a loss of {saved.loss()} dB at {saved.band.label}.", kind: :success)
    Window.focus("near")
  }

  <FormDialog title="Add readings for {sheet.wall.details.name}" on.close={on.close()}>
    <form
      edits={edit @draft}
      key={sheet.wall.id}
      on.submit={
        carry_over()
        await Server.pairs.add(@viewed, sheet.wall.id, form)
        prepare_next()
        form.reset()
      }
    >
      <ReadingFields reading={edit @draft}/>
      <NewerChanges
        viewed={edit @viewed}
        shown_version={sheet.vantage.viewed.version}
        intent={:add_pair(sheet.wall.id)}
      />
      <footer>
        <button type="button" on.click={on.close()}>"Close"</button>
        <button class="primary">"Save pair"</button>
      </footer>
    </form>
  </FormDialog>
}

// The levels have no `inputmode`, since a phone's decimal keypad has no minus sign.
pub view ReadingFields(edit reading: Draft<Reading>) {
  <div class="field-row">
    <Field label="Where" value={edit @reading.place} required placeholder="Floor 2, room 214"/>
    <div>
      <label>
        "Band"
        <select value={edit @reading.band}>
          for band in Band.all { <option value={band.name}>{band.label}</option> }
        </select>
      </label>
    </div>
  </div>
  <div class="field-row through-wall">
    <Field label="Near side, dBm" id="near" value={edit @reading.near} required autocomplete="off"/>
    <i></i>
    <Field label="Far side, dBm" value={edit @reading.far} required autocomplete="off"/>
  </div>
  <output class="muted">
    if @reading.near.value() is some(near) and @reading.far.value() is some(far) {
      "That's a loss of {loss_between(near, far)} dB."
      if far > near {
        <span class="warning">" The far side is stronger. Are the two swapped?"</span>
      }
    } else {
      "The near side is the one that faces the transmitter."
    }
  </output>
  <Field label="Note" value={edit @reading.note} placeholder="Optional, such as “door was open”"/>
}
