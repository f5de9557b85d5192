// What people do with pairs of readings.
import server/backend { Tx }
import ../share/readings { Reading }
import ./entry { PairId, Reason, WallId }
import ./state { State, Viewed }

export mutation add(edit db: State, edit tx: Tx, viewed: Viewed, wall: WallId, reading: Reading) {
  db.record(tx, viewed, :pair_added(wall, reading))
}

export mutation correct(
  edit db: State,
  edit tx: Tx,
  viewed: Viewed,
  pair: PairId,
  reading: Reading,
  reason: Reason,
) {
  db.record(tx, viewed, :pair_corrected(pair, reading, reason))
}

export mutation set_aside(
  edit db: State,
  edit tx: Tx,
  viewed: Viewed,
  pair: PairId,
  reason: Reason,
) {
  db.record(tx, viewed, :pair_set_aside(pair, reason))
}

export mutation count_again(
  edit db: State,
  edit tx: Tx,
  viewed: Viewed,
  pair: PairId,
  reason: Reason,
) {
  db.record(tx, viewed, :pair_counted_again(pair, reason))
}

export mutation move(
  edit db: State,
  edit tx: Tx,
  viewed: Viewed,
  pair: PairId,
  to: WallId,
  reason: Reason,
) {
  db.record(tx, viewed, :pair_moved(pair, to, reason))
}
