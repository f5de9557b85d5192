// The forms for designs.
import editing { Draft }
import widgets/toasts
import ../../share/readings { Band }
import ../../src/buildings { Overview }
import ../../src/designs { DesignSheet, Source }
import ../../src/entry { Day, DesignDetails }
import ../../src/state { Viewed }
import ./design_figures { FiguresTable, WallFigures }
import ./forms { Buttons, Field, FormDialog, ReasonField }
import ./newer_changes { NewerChanges }
import ./past { ClockWarning, NotLoadedNotice, Point }
import ./reason_dialog { ReasonDialog, Wording }

data NewDesign { details: DesignDetails, bands: List<Band> = [:ghz_5], figures: Point = :present }

table source_of(point: Point) -> Source {
  :present       => :today
  :date(date)    => :day(Day { date, end: past.end_of(date) })
  :entry(number) => :entry(number)
}

pub view NewDesignDialog(shown: Viewed, on.close) {
  var viewed = shown
  var draft = Draft<NewDesign>.blank()
  live ticked = @draft.bands.value() else []
  live bands = Band.all.filter(band => @ticked.has(band))
  live choice = @draft.figures.value()
  live preview = Server.buildings.overview(shown.building, @choice?.as_of() else :now)

  fn save(typed: NewDesign) {
    await Server.designs.record(@viewed, typed.details, typed.bands, source_of(typed.figures))
    toasts.show("The design is recorded.", kind: :success)
    on.close()
  }

  <FormDialog title="Record a design" on.close={on.close()}>
    <form edits={edit @draft} key={shown.building} on.submit={await save(form)}>
      <DesignFields details={edit @draft.details}/>
      <fieldset name="bands">
        <legend>"Bands"</legend>
        for band in Band.all {
          <label>
            <input type="checkbox" value={band.name} checked={edit @draft.bands}/>{band.label}
          </label>
        }
      </fieldset>
      <ChoiceFields choice={edit @draft.figures} last_entry={shown.version}/>
      if @choice is some(chosen) {
        if @preview is some(overview) {
          <Preview overview={overview} bands={@bands}/>
        } else {
          <NotLoadedNotice chosen={chosen}/>
        }
      }
      <NewerChanges
        viewed={edit @viewed}
        shown_version={@preview?.vantage.viewed.version else 0}
        intent={if @choice is some(:present) { :record_design(@bands) } else { :add_new }}
      />
      <Buttons label="Record design" on.cancel={on.close()}/>
    </form>
  </FormDialog>
}

view DesignFields(edit details: Draft<DesignDetails>) {
  <div class="field-row">
    <Field label="Name" value={edit @details.name} required/>
    <Field label="Access points" value={edit @details.access_points} inputmode="numeric" required/>
  </div>
  <Field label="Note" value={edit @details.note} placeholder="Optional"/>
}

view ChoiceFields(edit choice: Draft<Point>, last_entry: Int) {
  <label>
    "Figures"
    <select value={edit @choice}>
      <option value="present">"In force now"</option>
      <option value="date">"Of a past date"</option>
      <option value="entry">"Of a past entry"</option>
    </select>
  </label>
  if @choice.date.is_on() {
    <Field label="At the end of" type="date" value={edit @choice.date} required/>
  }
  if @choice.entry.is_on() {
    <Field
      label="Just after entry"
      value={edit @choice.entry}
      inputmode="numeric"
      required
      placeholder="Its number in the history, from 1 to {last_entry}"
    />
  }
}

view Preview(overview: Overview, bands: [Band]) {
  live walls = overview.walls.map(it => WallFigures {
    name: it.wall.details.name,
    figures: bands.map(band => it.bands[Int(band)].adopted),
  })

  <ClockWarning vantage={overview.vantage}/>
  if not bands.is_empty() and not @walls.is_empty() {
    <FiguresTable bands={bands} walls={@walls}/>
    if @walls.any(wall => wall.figures.any(it => (it?.pair_count else 0) == 0)) {
      <small class="muted">
        "Estimates and missing figures don't stop a design, so long as each band has a figure."
      </small>
    }
  }
}

pub view CorrectDesignDialog(sheet: DesignSheet, on.close) {
  var viewed = sheet.vantage.viewed
  live id = sheet.design.id

  // allow(unchecked-edit): The server refuses the save if `viewed` is outdated.
  var draft = Draft.of(sheet.design.details)

  <FormDialog title="Correct this design" on.close={on.close()}>
    <form
      edits={edit @draft}
      key={@id}
      on.submit={
        await Server.designs.correct(@viewed, @id, form)
        on.close()
      }
    >
      <DesignFields details={edit @draft}/>
      <ReasonField hint="The earlier details stay in the history, beside this."/>
      <NewerChanges
        viewed={edit @viewed}
        shown_version={sheet.vantage.viewed.version}
        intent={:edit_design(@id)}
      />
      <Buttons label="Save correction" on.cancel={on.close()}/>
    </form>
  </FormDialog>
}

pub view WithdrawDesignDialog(sheet: DesignSheet, on.close) {
  var viewed = sheet.vantage.viewed
  live id = sheet.design.id
  live wording = Wording {
    title: "Withdraw “{sheet.design.details.name}”",
    hint: "Why does it no longer stand?",
    button: "Withdraw it",
  }

  // allow(unchecked-edit): The server refuses the save if `viewed` is outdated.
  <ReasonDialog
    wording={@wording}
    subject={Int(@id)}
    viewed={edit @viewed}
    shown_version={sheet.vantage.viewed.version}
    intent={:edit_design(@id)}
    on.submit={
      await Server.designs.withdraw(@viewed, @id, form)
      on.close()
    }
    on.close={on.close()}
  >
    <p>"It will stay in the list, labelled as withdrawn. This can't be undone."</p>
  </ReasonDialog>
}
