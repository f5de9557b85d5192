// A wall's pairs in one band, and what can be done with each.
import fields
import locale
import extra/data_table
import ../../share/readings { Band, Db, Reading }
import ../../share/spread { Spread }
import ../../src/register { Pair }
import ../../src/walls { ListedPair, Sheet }
import ./pair_actions { PairAction, PairDialog, PairMenu }

data PairRow { number: Int, reading: Reading, loss: Db, surveyor: Text }

PairRow is fields.Fields

fn PairRow.new(listed: ListedPair) -> PairRow {
  pair = listed.pair
  PairRow {
    number: Int(pair.id),
    reading: pair.reading,
    loss: pair.reading.loss(),
    surveyor: pair.taken.author.name,
  }
}

fn columns() -> List<data_table.Column> {
  [
    data_table.column("number", "Pair"),
    data_table.column("reading.place", "Where", cell_class: "wrap"),
    data_table.column("reading.near", "Near, dBm"),
    data_table.column("reading.far", "Far, dBm"),
    data_table.column("loss", "Loss, dB"),
    data_table.column("standing", "Standing", cell_class: "wrap", has_data: false),
    data_table.column("surveyor", "Taken by", cell_class: "wrap"),
    data_table.actions_column("Actions"),
  ]
}

pub view PairsSection(sheet: Sheet, band: Band) {
  live in_band = sheet.pairs.filter(it => it.pair.reading.band == band)
  live table = data_table.table(
    @in_band.map(it => PairRow(it)),
    row => "{row.number}",
    columns(),
    default_sort: "-number",
  )
  live measured = Spread.of(sheet.bands[Int(band)].losses)
  var opened: (PairAction, Pair)? = none

  <section class="stack">
    <h2>"Pairs at {band.label}"</h2>
    <data_table.Table
      table={@table}
      label="Pairs"
      class="pairs"
      empty="Nobody has measured this wall at {band.label} yet."
    >
      view cell(row, field) {
        listed = @in_band.first_where(it => Int(it.pair.id) == row.number) else return
        match field {
          "reading.place" => { {row.reading.place} <small>{row.reading.note}</small> }
          "reading.near" => "{row.reading.near}"
          "reading.far" => "{row.reading.far}"
          "loss" => <strong class="loss" class.aside={listed.pair.aside_reason is not none}>
            "{row.loss}"
          </strong>
          "standing" => <Standing
            pair={listed.pair}
            measured={@measured}
            on.trace={@opened = (:show_history, listed.pair)}
          />
          "surveyor" => {
            {row.surveyor} <small class="when">{locale.date_time(listed.pair.taken.at)}</small>
          }
          "actions" => <PairMenu
            sheet={sheet}
            listed={listed}
            on.choose={@opened = (value, listed.pair)}
          />
          else => "#{row.number}"
        }
      }
    </data_table.Table>
    if @table.page_count > 1 { <data_table.Footer table={@table}/> }
  </section>
  if @opened is some((chosen, as_opened)) {
    // The dialog and its typing stay, even if someone takes the pair off this wall meanwhile.
    <PairDialog sheet={sheet} as_opened={as_opened} chosen={chosen} on.close={@opened = none}/>
  }
}

view Standing(pair: Pair, measured: Spread?, on.trace) {
  <div class="standing">
    if pair.aside_reason is some(reason) {
      <span class="badge">"Set aside"</span>
      <small>{reason}</small>
    } else if measured?.is_odd(pair.reading.loss()) == true {
      <span class="badge warning">"Counts, but looks odd"</span>
    } else {
      <span class="muted">"Counts"</span>
    }
    if pair.corrected is some(stamp) {
      <small>
        <button class="link" on.click={on.trace()}>"Corrected by {stamp.author.name}"</button>
      </small>
    }
  </div>
}
