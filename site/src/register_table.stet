// The register itself has a row for each wall type, and a column for each band.
import fields
import extra/data_table
import ../../share/readings { Band }
import ../../src/buildings { Overview }
import ../../src/summary { BandSummary }
import ./figure_card { Figure }
import ./past { Point }
import ./plot { Legend, Plot }
import ./scale { Scale }
import ./tables

// `position` is the wall's place in the overview.
data WallRow { position: Int, name: Text }

WallRow is fields.Fields

pub view RegisterTable(overview: Overview) {
  live point = Point.of(overview.vantage.point)
  var query = tables.on_one_page
  live rows = List.filled_by(overview.walls.size, i => WallRow {
    position: i,
    name: overview.walls[i].wall.details.name,
  })

  live table =
    data_table.table(@rows, row => "{row.position}", columns(), @query, on.query: @query = value)

  // Every plot has the same scale, so that walls can be compared by eye.
  live axis = Scale.for_bands(overview.walls.flat_map(it => it.bands))

  <data_table.Table table={@table} label="Wall types" class="register">
    view cell(row, field) {
      shown = overview.walls.get(row.position) else return
      to_wall: Href = "/buildings/{overview.vantage.viewed.building}/walls/{shown.wall.id}"
      if Band.from_name(field) is some(band) {
        <BandCell
          band={shown.bands[Int(band)]}
          axis={@axis}
          href={@point.link(to_wall, band: band)}
        />
      } else {
        <a class="wall-name" href={@point.link(to_wall)}>{row.name}</a>
        <small>{shown.wall.details.construction}</small>
      }
    }
  </data_table.Table>
  <Legend/>
}

fn columns() -> List<data_table.Column> {
  [data_table.column("name", "Wall type", cell_class: "wrap")] + Band.all.map(
    band => data_table.column(band.name, band.label, cell_class: "wrap", has_data: false)
  )
}

view BandCell(band: BandSummary, axis: Scale, ...a) {
  <a class="band-cell" ...>
    <Figure band={band}/>
    if band.status is not :unmeasured { <Plot band={band} axis={axis}/> }
    <small class="spread">{plot.describe(band.losses)}</small>
  </a>
}
