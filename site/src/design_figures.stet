// The figures that a design uses have a row for each wall type, and a column for each of its bands.
import fields
import extra/data_table
import ../../share/readings { Band }
import ../../src/summary { Adopted }
import ./tables { ItemTable }

// `figures` has one for each of the table's bands, which is none if it's missing.
pub data WallFigures { name: Text, figures: List<Adopted?> }

data FiguresRow { name: Text }

FiguresRow is fields.Fields

pub view FiguresTable(bands: [Band], walls: [WallFigures]) {
  live columns = [data_table.column("name", "Wall type", sortable: false, cell_class: "wrap")]
    + bands.map(band => data_table.column(band.name, band.label, has_data: false))

  <ItemTable
    items={walls}
    row_of={wall => FiguresRow { name: wall.name }}
    columns={@columns}
    label="The design's figures"
    class="design-figures"
  >
    view cell(wall, field, _text) {
      if bands.find_where(band => band.name == field) is some(column) {
        <FigureCell figure={wall.figures[column]}/>
      } else {
        {wall.name}
      }
    }
  </ItemTable>
}

view FigureCell(figure: Adopted?) {
  <span>
    if figure is some(adopted) {
      <strong>"{adopted.loss} dB"</strong>
      if adopted.pair_count == 0 { " " <span class="badge">"Estimate"</span> }
    } else {
      <span class="badge warning">"No figure"</span>
    }
  </span>
}
