// What a printed extract has besides the register itself.
import server/backend { User }
import ../share/readings { Band }
import ./as_of { AsOf, entries_by }
import ./entry { Stamp }
import ./register { Pair, Register, Wall }
import ./revisions { Revision }
import ./state { State }

// The pairs that were set aside are listed too, so that a client can see what was left out.
pub data Grounds { wall: Wall, in_force: List<Revision>, set_aside: List<Pair> }

pub data Extract { last_entry: Stamp?, walls: List<Grounds> }

export query grounds(user: User, db: State, building: Text, point: AsOf) -> Extract {
  entries = db.entries_of(user, building)
  included = entries_by(entries, point)
  shown = Register.after(included)
  walls = shown.walls.map(wall => grounds_of(shown, wall, Band.all))
  Extract {
    last_entry: included.last()?.stamp,
    walls: walls.filter(it => not it.in_force.is_empty()),
  }
}

pub fn grounds_of(shown: Register, wall: Wall, bands: [Band]) -> Grounds {
  Grounds {
    wall,
    in_force: bands.filter_map(band => revisions.of(shown, wall.id, band).last()),
    set_aside: shown.pairs.filter(
      pair => pair.wall == wall.id and bands.has(pair.reading.band) and not pair.counts()
    ),
  }
}
