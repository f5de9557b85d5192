// A building's wall types.
import server/backend { Tx, User }
import ../share/readings { Band }
import ./as_of { AsOf }
import ./checks
import ./entry { PairId, Reason, Split, WallDetails, WallId }
import ./register { Pair, Register, Wall }
import ./revisions { Revision }
import ./state { State, Viewed }
import ./summary { BandSummary }
import ./vantage { Look, Vantage }

pub data ListedPair { pair: Pair, may_correct: Bool }

// All that's known about one wall type. `bands` has every band, in order.
pub data Sheet {
  vantage: Vantage,
  building_name: Text,
  wall: Wall,
  other_walls: List<Wall>,
  bands: List<BandSummary>,
  pairs: List<ListedPair>,
  revisions: List<Revision>,
}

export query sheet(user: User, db: State, building: Text, wall: WallId, point: AsOf) -> Sheet {
  Look { shown, vantage, .. } = Look(user, db, building, point)
  checks.check_wall(shown, wall)
  Sheet {
    vantage,
    building_name: shown.details.name,
    wall: shown.wall(wall),
    other_walls: shown.walls.filter(it => it.id != wall),
    bands: summary.of_wall(shown, wall).bands,
    pairs: shown.pairs.filter(pair => pair.wall == wall).map(pair => ListedPair {
      pair,
      may_correct: point is :now and state.may_correct(user.id, user.role, pair),
    }),
    revisions: Band.all.flat_map(band => revisions.of(shown, wall, band)),
  }
}

export mutation add(edit db: State, edit tx: Tx, viewed: Viewed, details: WallDetails) {
  db.record(tx, viewed, :wall_added(details))
}

export mutation update(
  edit db: State,
  edit tx: Tx,
  viewed: Viewed,
  wall: WallId,
  details: WallDetails,
  reason: Reason,
) {
  db.record(tx, viewed, :wall_edited(wall, details, reason))
}

// Returns the new wall type.
export mutation split(
  user: User,
  edit db: State,
  edit tx: Tx,
  viewed: Viewed,
  source: WallId,
  details: WallDetails,
  pairs: List<PairId>,
  reason: Reason,
) -> WallId {
  new_wall = Register.after(db.entries_of(user, viewed.building)).next_wall_id()
  db.record(tx, viewed, :wall_split(Split { source, details, pairs, reason }))
  new_wall
}
