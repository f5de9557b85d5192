// A wall's figures over time, each of which opens to show the pairs that it rested on.
import fields
import extra/data_table
import ../../share/readings { Db, Reading }
import ../../src/revisions { Fate, Revision, Support }
import ./tables
import ./words

pub view RevisionList(oldest_first: [Revision]) {
  <ol class="revisions">
    for revision in oldest_first.reversed() key revision.adopted.stamp.number {
      <li>
        <strong>{words.revised(revision.replaced, revision.adopted.loss)}</strong>
        <div>
          <q>{revision.adopted.reason}</q>
          <small>{words.byline(revision.adopted.stamp)}</small>
          if revision.basis.is_empty() {
            <small>"An estimate, which rested on no readings"</small>
          } else {
            <details>
              <summary>"Rested on {words.pairs(revision.basis.size)}"</summary>
              <BasisTable basis={revision.basis}/>
            </details>
          }
        </div>
      </li>
    }
  </ol>
}

data BasisRow { pair: Text, reading: Reading, loss: Db, taken: Text, since: Text }

BasisRow is fields.Fields

fn BasisRow.new(support: Support) -> BasisRow {
  evidence = support.evidence
  correction = evidence.corrected.map(stamp => ", as corrected by {stamp.author.name}")
  BasisRow {
    pair: "#{evidence.pair}",
    reading: evidence.reading,
    loss: evidence.reading.loss(),
    taken: words.byline(evidence.taken) + (correction else ""),
    since: fate_label(support.fate),
  }
}

table fate_label(fate: Fate) -> Text {
  :unchanged => "Unchanged"
  :corrected => "Corrected"
  :set_aside => "Set aside"
  :moved(to) => "Moved to {to}"
}

// `fate_heading` goes over what has become of each pair.
pub view BasisTable(basis: [Support], fate_heading: Str = "Since then") {
  var query = tables.on_one_page
  live columns = [
    data_table.column("pair", "Pair", sortable: false),
    data_table.column("reading.place", "Where", cell_class: "wrap"),
    data_table.column("reading.near", "Near, dBm", sortable: false),
    data_table.column("reading.far", "Far, dBm", sortable: false),
    data_table.column("loss", "Loss, dB", sortable: false),
    data_table.column("taken", "Taken by", cell_class: "wrap"),
    data_table.column("since", fate_heading, cell_class: "wrap"),
  ]
  live table = data_table.table(
    basis.map(it => BasisRow(it)),
    row => row.pair,
    @columns,
    @query,
    on.query: @query = value,
  )

  <data_table.Table table={@table} label="The pairs that it rested on" class="basis"/>
}
