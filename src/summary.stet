// What a register says about each wall, for the screens.
import ../share/readings { Band, Db, Level }
import ./entry { Evidence, PairId, Stamp, WallId }
import ./register { Figure, Register, Wall }

// How a figure stands with the pairs that count.
pub type Status =
  | unmeasured  // There's no figure, and there are no pairs.
  | undecided   // There are pairs, but there's no figure yet.
  | up_to_date  // The figure rests on just the pairs that count now, which may be none.
  | readings_changed

// A figure, without its basis.
pub data Adopted { loss: Db, reason: Text, stamp: Stamp, pair_count: Int }

pub fn Adopted.new(figure: Figure) -> Adopted {
  adoption = figure.adoption
  Adopted {
    loss: adoption.loss,
    reason: adoption.reason,
    stamp: figure.stamp,
    pair_count: adoption.basis.size,
  }
}

// One wall in one band. `losses` are those of the pairs that count.
pub data BandSummary {
  key band: Band,
  losses: List<Db>,
  aside_losses: List<Db>,
  adopted: Adopted?,
  status: Status,
}

// `bands` has every band, in order.
pub data WallSummary { wall: Wall, bands: List<BandSummary> }

pub fn of_walls(current: Register) -> List<WallSummary> {
  current.walls.map(wall => of_wall(current, wall.id))
}

pub fn of_wall(current: Register, id: WallId) -> WallSummary {
  WallSummary { wall: current.wall(id), bands: Band.all.map(band => of_band(current, id, band)) }
}

fn of_band(current: Register, wall: WallId, band: Band) -> BandSummary {
  (counted, figure) = (current.counted(wall, band), current.figure(wall, band))
  aside = current.pairs.filter(pair => pair.is_for(wall, band) and not pair.counts())
  BandSummary {
    band,
    losses: counted.map(it => it.reading.loss()),
    aside_losses: aside.map(it => it.reading.loss()),
    adopted: figure.map(it => Adopted(it)),
    status: status_of(figure, counted),
  }
}

fn status_of(figure: Figure?, counted: [Evidence]) -> Status {
  match figure {
    none => if counted.is_empty() { :unmeasured } else { :undecided }
    some(it) if levels(it.adoption.basis) != levels(counted) => :readings_changed
    some(_) => :up_to_date
  }
}

// Correcting a pair's place or its note is no cause to review a figure.
fn levels(pairs: [Evidence]) -> List<(PairId, Level, Level)> {
  pairs.map(it => (it.pair, it.reading.near, it.reading.far))
}
