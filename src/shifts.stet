// How a building's figures have moved since an earlier register. This is what the lead needs when a
// client asks why a design has changed.
import ../share/readings { Band, Db }
import ./entry { WallId }
import ./register { Register }
import ./summary { Adopted }

// The wall type that had the earlier figure, by its name then. If this wall has been split off
// since, that's the one that it was part of.
pub data Origin { name: Text, is_split_since: Bool }

pub data Shift {
  wall: WallId,
  wall_name: Text,
  band: Band,
  was: Db?,
  now: Db,
  origin: Origin?,
  steps: List<Adopted>,  // every figure that's been adopted since, oldest first
}

// The largest changes come first. An unchanged figure was adopted meanwhile, but ends at the same
// value.
pub data Shifts { changed: List<Shift> = [], unchanged: List<Shift> = [] }

pub fn between(earlier: Register, current: Register) -> Shifts {
  found = current.walls.flat_map(
    wall => Band.all.filter_map(band => shift(earlier, current, wall.id, band))
  )
  changed = found.filter(it => it.was != it.now)
  Shifts {
    changed: changed.sorted_by(it => -(it.now - (it.was else it.now)).abs()),
    unchanged: found.filter(it => it.was == it.now),
  }
}

fn shift(earlier: Register, current: Register, wall: WallId, band: Band) -> Shift? {
  steps = current.figures
    .filter(figure => figure.is_for(wall, band) and figure.stamp.number > earlier.version)
    .map(figure => Adopted(figure))
  now = (try steps.last()).loss
  origin = origin_of(earlier, current, wall)
  Shift {
    wall,
    wall_name: current.wall(wall).details.name,
    band,
    was: if origin is some(id) { earlier.figure(id, band)?.adoption.loss } else { none },
    now,
    origin: origin.map(id => Origin {
      name: earlier.wall(id).details.name,
      is_split_since: id != wall,
    }),
    steps,
  }
}

// The wall type that stood for this wall in the earlier register, if any did.
fn origin_of(earlier: Register, current: Register, wall: WallId) -> WallId? {
  var id = wall
  while not earlier.has_wall(id) { id = try current.wall(id).split_from }
  id
}
