// The figure that's in force, and the lead's form for adopting another.
import widgets/toasts
import ../../src/figures
import ../../src/summary { BandSummary }
import ../../src/walls { Sheet }
import ./forms { Buttons, Field, FormDialog, ReasonField }
import ./newer_changes { NewerChanges }
import ./plot { Plot }
import ./scale { Scale }
import ./words

pub view FigureCard(sheet: Sheet, band: BandSummary) {
  var is_adopting = false

  <section class="card stack figure-card">
    <h2>"Adopted figure"</h2>
    <Figure band={band}/>
    if band.adopted is some(adopted) {
      <q>{adopted.reason}</q>
      <small class="muted">
        "{words.byline(adopted.stamp)}, on {words.pairs(adopted.pair_count)}"
      </small>
    }
    if sheet.vantage.may.decide {
      <button on.click={@is_adopting = true}>"Adopt a figure"</button>
    }
  </section>
  if @is_adopting {
    <AdoptDialog sheet={sheet} band={band} on.close={@is_adopting = false}/>
  }
}

pub view Figure(band: BandSummary) {
  <div class="figure">
    if band.adopted is some(adopted) {
      <strong>"{adopted.loss}" <span>" dB"</span></strong>
    } else {
      <strong><span>"No figure"</span></strong>
    }
    if band.adopted?.pair_count == 0 { <span class="badge">"Estimate"</span> }
    match band.status {
      :undecided => <span class="badge warning">"To decide"</span>
      :readings_changed => <span class="badge warning">"Readings changed"</span>
      :unmeasured | :up_to_date => {}
    }
  </div>
}

view AdoptDialog(sheet: Sheet, band: BandSummary, on.close) {
  live wall = sheet.wall
  var viewed = sheet.vantage.viewed

  <FormDialog
    title="Adopt a figure for {@wall.details.name} at {band.band.label}"
    on.close={on.close()}
  >
    // allow(unchecked-edit): The server refuses the save if `viewed` is outdated.
    <form
      key={@wall.id}
      on.submit={
        await Server.figures.adopt(@viewed, @wall.id, band.band, form)
        toasts.show("The figure is adopted.", kind: :success)
        on.close()
      }
    >
      if band.losses.is_empty() {
        <p class="alert">"No pairs count here, so this figure will be labelled as an estimate."</p>
      } else {
        <Plot band={band} axis={Scale.for_bands([copy band])}/>
        <p>"It will rest on {plot.describe(band.losses)}."</p>
      }
      <Field
        label="Loss, dB"
        name="loss"
        inputmode="decimal"
        required
        autocomplete="off"
        placeholder={band.adopted.map(it => "Now {it.loss}")}
      />
      <ReasonField hint="What would you tell a client who asks why?"/>
      <NewerChanges
        viewed={edit @viewed}
        shown_version={sheet.vantage.viewed.version}
        intent={:adopt_figure(@wall.id, band.band)}
      />
      <Buttons label="Adopt" on.cancel={on.close()}/>
    </form>
  </FormDialog>
}
