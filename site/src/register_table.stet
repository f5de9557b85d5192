// The register itself has a row for each wall type, and a column for each band.
import fields
import extra/data_table
import ../../share/readings { Band }
import ../../src/buildings { Overview }
import ../../src/summary { BandSummary }
import ./figure_card { Figure }
import ./past { Point }
import ./plot { Legend, Plot }
import ./scale { Scale }
import ./tables { ItemTable }

data WallRow { name: Text }

WallRow is fields.Fields

pub view RegisterTable(overview: Overview) {
  live point = Point.of(overview.vantage.point)

  // Every plot has the same scale, so that walls can be compared by eye.
  live axis = Scale.for_bands(overview.walls.flat_map(it => it.bands))

  <ItemTable
    items={overview.walls}
    row_of={shown => WallRow { name: shown.wall.details.name }}
    columns={columns()}
    label="Wall types"
    class="register"
  >
    view cell(shown, field, _text) {
      to_wall: Href = "/buildings/{overview.vantage.viewed.building}/walls/{shown.wall.id}"
      if Band.from_name(field) is some(band) {
        <BandCell
          band={shown.bands[Int(band)]}
          axis={@axis}
          href={@point.link(to_wall, band: band)}
        />
      } else {
        <a class="wall-name" href={@point.link(to_wall)}>{shown.wall.details.name}</a>
        <small>{shown.wall.details.construction}</small>
      }
    }
  </ItemTable>
  <Legend/>
}

fn columns() -> List<data_table.Column> {
  [data_table.column("name", "Wall type", cell_class: "wrap")] + Band.all.map(
    band => data_table.column(band.name, band.label, cell_class: "wrap", has_data: false)
  )
}

view BandCell(band: BandSummary, axis: Scale, ...a) {
  <a class="band-cell" ...>
    <Figure band={band}/>
    if band.status is not :unmeasured { <Plot band={band} axis={axis}/> }
    <small class="spread">{plot.describe(band.losses)}</small>
  </a>
}
