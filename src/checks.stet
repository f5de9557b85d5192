// Whether a change makes sense in a register, whoever makes it.
import calls
import ./entry { Change, DesignId, PairId, Recording, Split, WallDetails, WallId }
import ./register { Design, Pair, Register }
import ./text_rules

spec fn names_what_exists(current: Register, change: Change) -> Bool {
  (walls, pairs) = (current.walls.size, current.pairs.size)
  match change {
    :building_added(_) | :building_edited(_, _) | :wall_added(_) => true
    :wall_edited(wall, _, _) | :pair_added(wall, _) => Int(wall) <= walls
    :wall_split(split) => not split.pairs.is_empty()
      and every id in split.pairs { current.pairs.get(Int(id) - 1)?.wall == split.source }
    :pair_corrected(id, _, _) | :pair_set_aside(id, _) | :pair_counted_again(id, _) =>
      Int(id) <= pairs
    :pair_moved(id, to, _) => Int(id) <= pairs and Int(to) <= walls
    :figure_adopted(adoption) => Int(adoption.wall) <= walls
    :design_recorded(recording) => if recording.past is some(past) {
      1 <= past.entry <= current.version
    }
    :design_corrected(id, _, _) | :design_withdrawn(id, _) => Int(id) <= current.designs.size
  }
}

spec fn are_alike(one: WallDetails, other: WallDetails) -> Bool {
  text_rules.key_of(one.name) == text_rules.key_of(other.name)
}

// Each name, place and reason that the change gives has something to see, and a wall type's or a
// design's name has no direction control. A figure's basis is left out, since it's a copy of pairs
// that are already saved.
pub spec fn is_filled_in(change: Change) -> Bool {
  match change {
    :building_added(details) => shows(details.name)
    :building_edited(details, reason) => shows(details.name) and shows(reason)
    :wall_added(details) => is_plain(details.name)
    :wall_edited(_, details, reason) => is_plain(details.name) and shows(reason)
    :wall_split(split) => is_plain(split.details.name) and shows(split.reason)
    :pair_added(_, reading) => shows(reading.place)
    :pair_corrected(_, reading, reason) => shows(reading.place) and shows(reason)
    :pair_set_aside(_, reason) | :pair_counted_again(_, reason) | :pair_moved(_, _, reason) =>
      shows(reason)
    :figure_adopted(adoption) => shows(adoption.reason)
    :design_recorded(recording) => is_plain(recording.details.name)
    :design_corrected(_, details, reason) => is_plain(details.name) and shows(reason)
    :design_withdrawn(_, reason) => shows(reason)
  }
}

spec fn shows(text: Str) -> Bool { not text_rules.key_of(text).is_empty() }
spec fn is_plain(name: Str) -> Bool { shows(name) and not text_rules.has_direction_control(name) }

// Fails with words for the person if the change can't be made.
pub fn check_fits(current: Register, change: Change) {
  // An entry can't be erased, so one that named a missing wall or pair would spoil its building for
  // good.
  claim if succeeds { names_what_exists(current, change) }

  claim if succeeds { is_filled_in(change) }

  // No wall type is given another's name.
  claim if succeeds {
    every other in current.walls {
      match change {
        :wall_added(details) => not are_alike(other.details, details)
        :wall_split(split) => not are_alike(other.details, split.details)
        :wall_edited(id, details, _) => other.id == id or not are_alike(other.details, details)
        else => true
      }
    }
  }

  // A withdrawn design isn't edited, and no design is given the name of another that stands.
  claim if succeeds {
    every other in current.designs {
      key = text_rules.key_of(other.details.name)
      match change {
        :design_recorded(recording) =>
          other.withdrawal is not none or key != text_rules.key_of(recording.details.name)
        :design_corrected(id, _, _) | :design_withdrawn(id, _) if id == other.id =>
          other.withdrawal is none
        :design_corrected(_, details, _) =>
          other.withdrawal is not none or key != text_rules.key_of(details.name)
        else => true
      }
    }
  }

  check_filled_in(change)
  match change {
    :building_added(_) => if current.version > 0 {
      fail calls.invalid("This building has already been added.")
    }
    :building_edited(details, _) => check_differs(current.details, details)
    :wall_added(details) => check_wall_name_is_free(current, details.name)
    :wall_edited(id, details, _) => {
      check_wall(current, id)
      check_differs(current.wall(id).details, details)
      check_wall_name_is_free(current, details.name, except: id)
    }
    :wall_split(split) => check_split(current, split)
    :pair_added(wall, _) => check_wall(current, wall)
    :pair_corrected(id, reading, _) => check_differs(existing_pair(current, id).reading, reading)
    :pair_set_aside(id, _) => if not existing_pair(current, id).counts() {
      fail calls.invalid("This pair is already set aside.")
    }
    :pair_counted_again(id, _) => if existing_pair(current, id).counts() {
      fail calls.invalid("This pair already counts.")
    }
    :pair_moved(id, to, _) => {
      check_wall(current, to)
      check_differs(existing_pair(current, id).wall, to)
    }
    :figure_adopted(adoption) => check_wall(current, adoption.wall)
    :design_recorded(recording) => check_recording(current, recording)
    :design_corrected(id, details, _) => {
      check_differs(standing_design(current, id).details, details)
      check_design_name_is_free(current, details.name, except: id)
    }
    :design_withdrawn(id, _) => _ = standing_design(current, id)
  }
}

fn check_filled_in(change: Change) {
  claim if succeeds { is_filled_in(change) }

  match change {
    :building_added(details) | :building_edited(details, _) =>
      text_rules.check_building_name(details.name)
    :wall_added(details) | :wall_edited(_, details, _) => text_rules.check_name(details.name)
    :wall_split(split) => text_rules.check_name(split.details.name)
    :design_recorded(recording) => text_rules.check_name(recording.details.name)
    :design_corrected(_, details, _) => text_rules.check_name(details.name)
    :pair_added(_, reading) | :pair_corrected(_, reading, _) =>
      text_rules.check_place(reading.place)
    :pair_set_aside(_, _) | :pair_counted_again(_, _) | :pair_moved(_, _, _) => {}
    :figure_adopted(_) | :design_withdrawn(_, _) => {}
  }

  if change.reason() is some(reason) { text_rules.check_reason(reason) }
}

fn check_split(current: Register, split: Split) {
  check_wall_name_is_free(current, split.details.name)
  if split.pairs.is_empty() {
    fail calls.invalid("Tick the pairs that were taken on the different wall.", field: "pairs")
  }

  if Set.of(split.pairs).size < split.pairs.size { fail calls.invalid("A pair is listed twice.") }
  for id in split.pairs {
    if existing_pair(current, id).wall != split.source {
      fail calls.invalid("Pair #{id} isn't on this wall type.")
    }
  }
}

fn check_recording(current: Register, recording: Recording) {
  check_design_name_is_free(current, recording.details.name)
  if recording.bands.is_empty() {
    fail calls.invalid("Tick at least one band.", field: "bands")
  }

  version = recording.past?.entry else current.version
  if recording.past is some(past) and not (1 <= version <= current.version) {
    if past.day is not none {
      fail calls.invalid("This building hadn't been added by then.", field: "date")
    }

    fail calls.invalid("Enter a number from 1 to {current.version}.", field: "entry")
  }

  for band in recording.bands {
    if not current.figures.any(it => it.adoption.band == band and it.stamp.number <= version) {
      fail calls.invalid("There's no figure to use at {band.label}.", field: "bands")
    }
  }
}

pub fn check_wall(current: Register, id: WallId) {
  if not current.has_wall(id) { fail calls.not_found("This building has no such wall type.") }
}

pub fn existing_pair(current: Register, id: PairId) -> Pair {
  if not current.has_pair(id) { fail calls.not_found("This building has no such pair.") }
  current.pair(id)
}

pub fn existing_design(current: Register, id: DesignId) -> Design {
  if not current.has_design(id) { fail calls.not_found("This building has no such design.") }
  current.design(id)
}

fn standing_design(current: Register, id: DesignId) -> Design {
  design = existing_design(current, id)
  if design.withdrawal is not none { fail calls.invalid("This design has been withdrawn.") }
  design
}

fn check_differs<T: Equal>(was: T, now: T) {
  if was == now { fail calls.invalid("You haven't changed anything.") }
}

fn check_wall_name_is_free(current: Register, name: Str, except: WallId? = none) {
  wanted = text_rules.key_of(name)
  for wall in current.walls {
    if wall.id != except and text_rules.key_of(wall.details.name) == wanted {
      fail calls.invalid(
        "This building already has a wall type called “{wall.details.name}”.",
        field: "name",
      )
    }
  }
}

fn check_design_name_is_free(current: Register, name: Str, except: DesignId? = none) {
  claim if succeeds {
    every other in current.designs {
      other.id == except
        or other.withdrawal is not none
        or text_rules.key_of(other.details.name) != text_rules.key_of(name)
    }
  }

  wanted = text_rules.key_of(name)
  for design in current.designs {
    if design.id == except or design.withdrawal is not none { continue }
    if text_rules.key_of(design.details.name) == wanted {
      fail calls.invalid(
        "This building already has a design called “{design.details.name}”.",
        field: "name",
      )
    }
  }
}
