// The figures that a wall has had, each with the pairs that it rested on.
import ../share/readings { Band, Db }
import ./entry { Evidence, WallId }
import ./register { Figure, Register }
import ./summary { Adopted }

// What has become of a pair since a figure rested on it.
pub type Fate = unchanged | corrected | set_aside | moved(to: Text)

pub data Support { evidence: Evidence, fate: Fate }

// `replaced` is the figure before this one.
pub data Revision { band: Band, adopted: Adopted, replaced: Db?, basis: List<Support> }

pub spec fn tells_of(revision: Revision, figure: Figure) -> Bool {
  revision.band == figure.adoption.band
    and revision.adopted.loss == figure.adoption.loss
    and revision.adopted.reason == figure.adoption.reason
    and revision.adopted.stamp == figure.stamp
    and revision.basis.map(it => it.evidence) == figure.adoption.basis
}

// The oldest comes first.
pub fn of(current: Register, wall: WallId, band: Band) -> List<Revision> {
  // The last is the figure that's in force, with the readings that it rested on.
  claim match current.figure(wall, band) {
    some(figure) => result.last() is some(last) and tells_of(last, figure)
    none => result.is_empty()
  }

  var found = List<Revision>()
  for figure in current.figures {
    if not figure.is_for(wall, band) { continue }
    replaced = found.last()?.adopted.loss
    basis = figure.adoption.basis.map(evidence => Support {
      evidence,
      fate: fate_of(current, wall, evidence),
    })

    found.push(Revision { band, adopted: Adopted(figure), replaced, basis })
  }

  found
}

fn fate_of(current: Register, wall: WallId, evidence: Evidence) -> Fate {
  pair = current.pair(evidence.pair)
  if pair.wall != wall { return :moved(current.wall(pair.wall).details.name) }
  if not pair.counts() { return :set_aside }
  if pair.reading == evidence.reading { :unchanged } else { :corrected }
}
