// How a building's figures have moved since an earlier register. This is what the lead needs when a
// client asks why a design has changed.
import ../share/readings { Band, Db }
import ./entry { WallId }
import ./register { Register }
import ./summary { Adopted }

pub data Shift {
  wall: WallId,
  wall_name: Text,
  band: Band,
  was: Db?,
  now: Db,
  was_part_of: Text?,    // If the wall has been split off since, `was` is this wall's figure.
  steps: List<Adopted>,  // every figure that's been adopted since, oldest first
}

// The largest come first.
pub fn between(earlier: Register, current: Register) -> List<Shift> {
  found = current.walls.flat_map(
    wall => Band.all.filter_map(band => shift(earlier, current, wall.id, band))
  )
  found.sorted_by(it => -(it.now - (it.was else it.now)).abs())
}

fn shift(earlier: Register, current: Register, wall: WallId, band: Band) -> Shift? {
  steps = current.figures
    .filter(figure => figure.is_for(wall, band) and figure.stamp.number > earlier.version)
    .map(figure => Adopted(figure))
  now = (try steps.last()).loss
  origin = origin_of(earlier, current, wall)
  var found = Shift {
    wall,
    wall_name: current.wall(wall).details.name,
    band,
    was: none,
    now,
    was_part_of: none,
    steps,
  }

  if origin is some(id) {
    found.was = earlier.figure(id, band)?.adoption.loss
    if id != wall { found.was_part_of = earlier.wall(id).details.name }
  }

  found
}

// The wall type that stood for this wall in the earlier register, if any did.
fn origin_of(earlier: Register, current: Register, wall: WallId) -> WallId? {
  var id = wall
  while not earlier.has_wall(id) { id = try current.wall(id).split_from }
  id
}
