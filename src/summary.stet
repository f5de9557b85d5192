// What a register says about each wall, for the screens.
import ../share/readings { Band, Db }
import ./entry { WallId }
import ./register { Register, Wall }

// One wall in one band. `losses` are those of the pairs that count.
pub data BandSummary { key band: Band, losses: List<Db> }

// `bands` has every band, in order.
pub data WallSummary { wall: Wall, bands: List<BandSummary> }

pub fn of_walls(current: Register) -> List<WallSummary> {
  current.walls.map(wall => of_wall(current, wall.id))
}

pub fn of_wall(current: Register, id: WallId) -> WallSummary {
  WallSummary { wall: current.wall(id), bands: Band.all.map(band => of_band(current, id, band)) }
}

fn of_band(current: Register, wall: WallId, band: Band) -> BandSummary {
  counted = current.counted(wall, band)
  BandSummary { band, losses: counted.map(it => it.reading.loss()) }
}
