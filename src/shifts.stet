// How a building's figures have moved since an earlier register. This is what the lead needs when a
// client asks why a design has changed.
import ../share/readings { Band, Db }
import ./entry { WallId }
import ./register { Register }
import ./summary { Adopted }

// The wall type that had the earlier figure, by its name then. If this wall has been split off
// since, that's the one that it was part of.
pub data Origin { name: Text, is_split_since: Bool }

pub data Shift {
  wall: WallId,
  wall_name: Text,
  band: Band,
  was: Db?,
  now: Db?,  // none if the wall has been split off since, and has no figure of its own
  origin: Origin?,
  steps: List<Adopted>,  // every figure that's been adopted since, oldest first
}

// The largest changes come first. An unchanged figure was adopted meanwhile, but ends at the same
// value.
pub data Shifts { changed: List<Shift> = [], unchanged: List<Shift> = [] }

// A wall stands for itself if it existed then, and otherwise the one that it was split off from
// did.
spec fn stood_for(earlier: Register, later: Register, wall: WallId) -> WallId? {
  decreases Int(wall)

  if Int(wall) <= earlier.walls.size { return wall }
  source = try later.walls.get(Int(wall) - 1)?.split_from
  if source < wall { stood_for(earlier, later, source) } else { none }
}

spec fn loss_then(earlier: Register, later: Register, wall: WallId, band: Band) -> Db? {
  earlier.figure(try stood_for(earlier, later, wall), band)?.adoption.loss
}

spec fn has_true_values(earlier: Register, later: Register, listed: Shift) -> Bool {
  listed.was == loss_then(earlier, later, listed.wall, listed.band)
    and listed.now == later.figure(listed.wall, listed.band)?.adoption.loss
}

// Every figure that differs in these bands is listed, with its two values, and no other is.
pub spec fn are_the_changes(
  earlier: Register,
  later: Register,
  bands: [Band],
  changed: [Shift],
) -> Bool {
  has_them_all = every wall in later.walls {
    every band in bands {
      if loss_then(earlier, later, wall.id, band) != later.figure(wall.id, band)?.adoption.loss {
        any listed in changed { listed.wall == wall.id and listed.band == band }
      }
    }
  }

  has_them_all and every listed in changed {
    listed.was != listed.now and bands.has(listed.band) and has_true_values(earlier, later, listed)
  }
}

// `later` has to have come from `earlier`, by more entries.
pub fn between(earlier: Register, later: Register, bands: [Band]) -> Shifts {
  claim are_the_changes(earlier, later, bands, result.changed)
  claim every listed in result.unchanged {
    listed.was == listed.now and has_true_values(earlier, later, listed)
  }

  found = later.walls.flat_map(wall => bands.map(band => shift(earlier, later, wall.id, band)))
  prove every listed in found {
    bands.has(listed.band) and has_true_values(earlier, later, listed)
  }

  prove every wall in later.walls {
    every band in bands {
      any listed in found { listed.wall == wall.id and listed.band == band }
    }
  }

  Shifts {
    changed: found.filter(it => it.was != it.now).sorted_by(it => -it.distance()),
    unchanged: found.filter(it => it.was == it.now and not it.steps.is_empty()),
  }
}

// A past date lists only the figures that have been adopted since, and not those that are missing.
pub fn adopted_between(earlier: Register, current: Register) -> Shifts {
  var found = between(earlier, current, Band.all)
  found.changed.retain(it => it.now is not none)
  found
}

// This is 0 if either figure is missing, which puts such a change last.
fn Shift.distance(self) -> Db {
  (some(was), some(now)) = (@was, @now) else return 0
  (now - was).abs()
}

fn shift(earlier: Register, later: Register, wall: WallId, band: Band) -> Shift {
  claim result.wall == wall and result.band == band and has_true_values(earlier, later, result)

  origin = origin_of(earlier, later, wall)
  Shift {
    wall,
    wall_name: later.wall(wall).details.name,
    band,
    was: if origin is some(id) { earlier.figure(id, band)?.adoption.loss } else { none },
    now: later.figure(wall, band)?.adoption.loss,
    origin: origin.map(id => Origin {
      name: earlier.wall(id).details.name,
      is_split_since: id != wall,
    }),
    steps: later.figures
      .filter(figure => figure.is_for(wall, band) and figure.stamp.number > earlier.version)
      .map(figure => Adopted(figure)),
  }
}

// The wall type that stood for this wall in the earlier register, if any did.
fn origin_of(earlier: Register, later: Register, wall: WallId) -> WallId? {
  claim result == stood_for(earlier, later, wall)

  var id = wall
  while not earlier.has_wall(id) {
    source = try later.wall(id).split_from
    if source >= id { panic("A wall can only be split off from an older one.") }
    id = source
  }

  id
}
