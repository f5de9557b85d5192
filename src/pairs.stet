// What people do with pairs of readings.
import server/backend { Tx, User }
import ../share/readings { Reading }
import ./checks
import ./entry { PairId, Reason, WallId }
import ./register { Pair, Register }
import ./state { State, Viewed }

pub data CurrentPair { viewed: Viewed, pair: Pair }

// A pair as it now stands, whichever wall it's on.
export query current(user: User, db: State, building: Text, pair: PairId) -> CurrentPair {
  shown = Register.after(db.entries_of(user, building))
  CurrentPair { viewed: Viewed(building, shown), pair: checks.existing_pair(shown, pair) }
}

export mutation add(edit db: State, edit tx: Tx, viewed: Viewed, wall: WallId, reading: Reading) {
  db.record(tx, viewed, :pair_added(wall, reading))
}

export mutation correct(
  edit db: State,
  edit tx: Tx,
  viewed: Viewed,
  pair: PairId,
  reading: Reading,
  reason: Reason,
) {
  db.record(tx, viewed, :pair_corrected(pair, reading, reason))
}

export mutation set_aside(
  edit db: State,
  edit tx: Tx,
  viewed: Viewed,
  pair: PairId,
  reason: Reason,
) {
  db.record(tx, viewed, :pair_set_aside(pair, reason))
}

export mutation count_again(
  edit db: State,
  edit tx: Tx,
  viewed: Viewed,
  pair: PairId,
  reason: Reason,
) {
  db.record(tx, viewed, :pair_counted_again(pair, reason))
}

export mutation move(
  edit db: State,
  edit tx: Tx,
  viewed: Viewed,
  pair: PairId,
  to: WallId,
  reason: Reason,
) {
  db.record(tx, viewed, :pair_moved(pair, to, reason))
}
