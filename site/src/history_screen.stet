// Everything that has happened in a building's register, to search and filter.
import fields
import locale
import extra/data_table { DataTable, FilterOption }
import ../../src/history
import ../../src/lines { Kind, Line }
import ./layout { BackLink, Shell }
import ./line_views { Particulars }
import ./past { NotLoaded }

// `text` is what a search looks in.
data HistoryRow { number: Int, who: Text, kind: Kind, text: Text }

HistoryRow is fields.Fields

fn HistoryRow.new(line: Line) -> HistoryRow {
  values = line.differences.map(it => "{it.was else ""} {it.now}").join(" ")
  HistoryRow {
    number: line.stamp.number,
    who: line.stamp.author.name,
    kind: line.kind,
    text: "{line.deed} {values} {line.reason}",
  }
}

table kind_label(kind: Kind) -> Str {
  :figure    => "Figure"
  :reading   => "Reading"
  :wall_type => "Wall type"
  :building  => "Building"
  :design    => "Design"
}

fn columns() -> List<data_table.Column> {
  kinds = Kind.all.map(kind => FilterOption { value: kind.name, label: kind_label(kind) })
  [
    data_table.column("number", "Entry"),
    data_table.column("who", "Who", filter: true, cell_class: "wrap"),
    data_table.column("kind", "About", options: kinds),
    data_table.column("text", "What and why", sortable: false, cell_class: "wrap"),
  ]
}

view HistoryScreen(building: Text) at "/buildings/{building}/history" in Shell {
  live whole = await Server.history.whole(building)
  live table = data_table.table(
    @whole.lines.map(it => HistoryRow(it)),
    row => "{row.number}",
    columns(),
    default_sort: "-number",
  )

  <title>"History · {@whole.building_name}"</title>
  <hgroup>
    <BackLink href="/buildings/{building}">{@whole.building_name}</BackLink>
    <h1>"History"</h1>
    <p>
      "Entries are never edited or removed. Each number leads to the register as it then stood."
    </p>
  </hgroup>
  <NotLoaded/>
  <DataTable table={@table} label="History" class="history">
    view cell(row, field) {
      line = @whole.lines.get(row.number - 1) else return
      match field {
        "who" => {
          {row.who} <small class="when">{locale.date_time(line.stamp.at)}</small>
        }
        "kind" => <span class="badge" class.primary={row.kind is :figure}>
          {kind_label(row.kind)}
        </span>
        "text" => <div><p class="deed">{line.deed}</p><Particulars line={line}/></div>
        else => <a
          href="/buildings/{building}?entry={row.number}"
          aria-label="The register after entry {row.number}"
        >
          "{row.number}"
        </a>
      }
    }
  </DataTable>
}
