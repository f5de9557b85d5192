// What a printed extract has besides the register itself.
import server/backend { User }
import ../share/readings { Band }
import ./as_of { AsOf, entries_by }
import ./entry { Stamp }
import ./register { Pair, Register, Wall }
import ./revisions { Revision }
import ./state { State }

// The pairs that were set aside are listed too, so that a client can see what was left out.
pub data Grounds { wall: Wall, in_force: List<Revision>, set_aside: List<Pair> }

pub data Extract { last_entry: Stamp?, walls: List<Grounds> }

export query grounds(user: User, db: State, building: Text, point: AsOf) -> Extract {
  entries = db.entries_of(user, building, named_at: point)
  included = entries_by(entries, point)
  shown = Register.after(included)
  walls = shown.walls.map(wall => grounds_of(shown, wall, Band.all))
  Extract {
    last_entry: included.last()?.stamp,
    walls: walls.filter(it => not it.in_force.is_empty()),
  }
}

// The grounds have the wall's figure in each of these bands that has one, and no other.
pub spec fn has_figures_of(shown: Register, grounds: Grounds, bands: [Band]) -> Bool {
  (every band in bands {
    if shown.figure(grounds.wall.id, band) is not none {
      any listed in grounds.in_force { listed.band == band }
    }
  })
    and every listed in grounds.in_force {
      bands.has(listed.band)
        and shown.figure(grounds.wall.id, listed.band) is some(figure)
        and revisions.tells_of(listed, figure)
    }
}

pub fn grounds_of(shown: Register, wall: Wall, bands: [Band]) -> Grounds {
  claim result.wall == wall and has_figures_of(shown, result, bands)

  Grounds {
    wall,
    in_force: bands.filter_map(band => revisions.of(shown, wall.id, band).last()),
    set_aside: shown.pairs.filter(
      pair => pair.wall == wall.id and bands.has(pair.reading.band) and not pair.counts()
    ),
  }
}
