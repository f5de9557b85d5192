// Who has changed what since a point in the past.
import fields
import extra/data_table
import ../../share/readings { Db }
import ../../src/history { Since }
import ../../src/shifts { Shift, Shifts }
import ./line_views { Timeline }
import ./past { Point }
import ./tables { ItemTable }
import ./words

const lines_at_first = 12

pub view SinceSections(building: Str, since: Since) {
  var shows_all = false
  live hidden_count = if @shows_all { 0 } else { max(0, since.lines.size - lines_at_first) }

  if not since.lines.is_empty() {
    <section>
      <h2>"Figures changed since"</h2>
      <ShiftTables building={building} shifts={since.shifts}/>
    </section>
    <section class="since stack">
      <h2>"Who has changed what since"</h2>
      <Timeline oldest_first={since.lines[@hidden_count..]}/>
      if @hidden_count > 0 {
        <div>
          <button on.click={@shows_all = true}>"Show all {since.lines.size} entries"</button>
        </div>
      }
    </section>
  }
}

data ShiftRow { wall: Text, band: Text, was: Db?, now: Db?, change: Db? }

ShiftRow is fields.Fields

fn ShiftRow.new(shift: Shift) -> ShiftRow {
  Shift { wall_name, band, was, now, .. } = shift
  ShiftRow { wall: wall_name, band: band.label, was, now, change: change_of(shift) }
}

fn change_of(shift: Shift) -> Db? { (try shift.now) - (try shift.was) }

fn columns(end: Point) -> List<data_table.Column> {
  [
    data_table.column("wall", "Wall type", cell_class: "wrap"),
    data_table.column("band", "Band", sortable: false),
    data_table.column("was", "Then, dB", sortable: false),
    data_table.column("now", if end.is_past() { "Later, dB" } else { "Now, dB" }, sortable: false),
    data_table.column("change", "Change", sortable: false),
    data_table.column("why", "Who and why", cell_class: "wrap", has_data: false),
  ]
}

// `end` is the point that the figures have changed by.
pub view ShiftTables(building: Str, shifts: Shifts, end: Point = :present) {
  <div class="shifts">
    <ShiftTable building={building} shifts={shifts.changed} end={end} label="Changed figures"/>
  </div>
  if not shifts.unchanged.is_empty() {
    <div class="unchanged stack">
      <h3>"Adopted meanwhile, but unchanged"</h3>
      <ShiftTable
        building={building}
        shifts={shifts.unchanged}
        end={end}
        label="Unchanged figures"
      />
    </div>
  }
}

view ShiftTable(building: Str, shifts: [Shift], end: Point, label: Str) {
  <ItemTable
    items={shifts}
    row_of={shift => ShiftRow(shift)}
    columns={columns(end)}
    label={label}
    empty={
      if end.is_past() {
        "No figure changed between the two."
      } else {
        "No figure has changed since then."
      }
    }
  >
    view cell(shift, field, text) {
      match field {
        "wall" => {
          <a href={end.link("/buildings/{building}/walls/{shift.wall}", band: shift.band)}>
            {shift.wall_name}
          </a>
          match shift.origin {
            some(origin) if origin.is_split_since => <small>"Then part of {origin.name}"</small>
            some(origin) if origin.name != shift.wall_name => <small>
              "Then called {origin.name}"
            </small>
            else => {}
          }
        }
        "now" if shift.now is none => "No figure"
        "change" => <strong>{change_in_words(shift)}</strong>
        "why" => <Steps shift={shift}/>
        else => "{text}"
      }
    }
  </ItemTable>
}

view Steps(shift: Shift) {
  <div>
    if shift.now is none { <small>"It was split off, and inherited no figure."</small> }
    for step in shift.steps key step.stamp.number {
      <q>{step.reason}</q>
      <small>"{step.loss} dB, by {words.byline(step.stamp)}"</small>
    }
  </div>
}

fn change_in_words(shift: Shift) -> Text {
  amount = change_of(shift) else return if shift.was is none { "New" } else { "Missing" }
  if amount == 0 { "None" } else if amount > 0 { "+{amount}" } else { "{amount}" }
}
