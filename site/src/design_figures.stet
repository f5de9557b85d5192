// The figures that a design uses have a row for each wall type, and a column for each of its bands.
import fields
import extra/data_table
import ../../share/readings { Band }
import ../../src/summary { Adopted }
import ./tables

// `figures` has one for each of the table's bands, which is none if it's missing.
pub data WallFigures { name: Text, figures: List<Adopted?> }

// `position` is the wall's place in the list.
data FiguresRow { position: Int, name: Text }

FiguresRow is fields.Fields

pub view FiguresTable(bands: [Band], walls: [WallFigures]) {
  var query = tables.on_one_page
  live rows = List.filled_by(walls.size, i => FiguresRow { position: i, name: walls[i].name })
  live columns = [data_table.column("name", "Wall type", sortable: false, cell_class: "wrap")]
    + bands.map(band => data_table.column(band.name, band.label, has_data: false))
  live table =
    data_table.table(@rows, row => "{row.position}", @columns, @query, on.query: @query = value)

  <data_table.Table table={@table} label="The design's figures" class="design-figures">
    view cell(row, field) {
      wall = walls.get(row.position) else return
      if bands.find_where(band => band.name == field) is some(column) {
        <FigureCell figure={wall.figures[column]}/>
      } else {
        {row.name}
      }
    }
  </data_table.Table>
}

view FigureCell(figure: Adopted?) {
  <span>
    if figure is some(adopted) {
      <strong>"{adopted.loss} dB"</strong>
      if adopted.pair_count == 0 { " " <span class="badge">"Estimate"</span> }
    } else {
      <span class="badge warning">"No figure"</span>
    }
  </span>
}
