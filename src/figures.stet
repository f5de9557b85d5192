// Adopting a figure.
import server/backend { Tx, User }
import ../share/readings { Band }
import ./entry { Adoption, Loss, Reason, WallId }
import ./register { Register }
import ./state { State, Viewed }

// The basis is the pairs that counted in the lead's view, and not any that have come in since.
export mutation adopt(
  user: User,
  edit db: State,
  edit tx: Tx,
  viewed: Viewed,
  wall: WallId,
  band: Band,
  loss: Loss,
  reason: Reason,
) {
  seen = db.saved_entries_of(user, viewed.building).filter(it => it.stamp.number <= viewed.version)
  basis = Register.after(seen).counted(wall, band)
  db.record(tx, viewed, :figure_adopted(Adoption { wall, band, loss, basis, reason }))
}
