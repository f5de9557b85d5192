// A building's wall types.
import server/backend { Tx, User }
import ./entry { WallDetails }
import ./state { State, Viewed }

export mutation add(
  _user: User,
  edit db: State,
  edit tx: Tx,
  viewed: Viewed,
  details: WallDetails,
) {
  db.record(tx, viewed, :wall_added(details))
}
