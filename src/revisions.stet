// The figures that a wall has had, each with the pairs that it rested on.
import ../share/readings { Band, Db }
import ./entry { Evidence, WallId }
import ./register { Register }
import ./summary { Adopted }

// `replaced` is the figure before this one.
pub data Revision { band: Band, adopted: Adopted, replaced: Db?, basis: List<Evidence> }

// The oldest comes first.
pub fn of(current: Register, wall: WallId, band: Band) -> List<Revision> {
  var found = List<Revision>()
  for figure in current.figures {
    if not figure.is_for(wall, band) { continue }
    replaced = found.last()?.adopted.loss
    found.push(Revision { band, adopted: Adopted(figure), replaced, basis: figure.adoption.basis })
  }

  found
}
