// What people do with pairs of readings.
import server/backend { Tx, User }
import ../share/readings { Reading }
import ./entry { WallId }
import ./state { State, Viewed }

export mutation add(
  _user: User,
  edit db: State,
  edit tx: Tx,
  viewed: Viewed,
  wall: WallId,
  reading: Reading,
) {
  db.record(tx, viewed, :pair_added(wall, reading))
}
