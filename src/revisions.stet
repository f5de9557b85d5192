// The figures that a wall has had, each with the pairs that it rested on.
import ../share/readings { Band, Db }
import ./entry { Evidence, WallId }
import ./register { Register }
import ./summary { Adopted }

// What has become of a pair since a figure rested on it.
pub type Fate = unchanged | corrected | set_aside | moved(to: Text)

pub data Support { evidence: Evidence, fate: Fate }

// `replaced` is the figure before this one.
pub data Revision { band: Band, adopted: Adopted, replaced: Db?, basis: List<Support> }

// The oldest comes first.
pub fn of(current: Register, wall: WallId, band: Band) -> List<Revision> {
  var found = List<Revision>()
  for figure in current.figures {
    if not figure.is_for(wall, band) { continue }
    replaced = found.last()?.adopted.loss
    basis = figure.adoption.basis.map(evidence => Support {
      evidence,
      fate: fate_of(current, wall, evidence),
    })

    found.push(Revision { band, adopted: Adopted(figure), replaced, basis })
  }

  found
}

fn fate_of(current: Register, wall: WallId, evidence: Evidence) -> Fate {
  pair = current.pair(evidence.pair)
  if pair.wall != wall { return :moved(current.wall(pair.wall).details.name) }
  if not pair.counts() { return :set_aside }
  if pair.reading == evidence.reading { :unchanged } else { :corrected }
}
