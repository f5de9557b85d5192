// What it means for an edit's view to be still true. Only claims use this. It compares two
// registers and doesn't ask subjects.stet, so a slip in the lists there can't hide in both.
import ../share/readings { Band }
import ./entry { Change, DesignId, PairId, WallId }
import ./register { Register }

pub spec fn is_as_seen(change: Change, seen: Register, now: Register) -> Bool {
  match change {
    :building_added(_) | :wall_added(_) => true
    :building_edited(_, _) => now.details == seen.details
    :wall_edited(id, _, _) | :pair_added(id, _) => is_same_wall(id, seen, now)
    :wall_split(split) => is_same_wall(split.source, seen, now)
      and every band: Band { is_same_band(split.source, band, seen, now) }
    :pair_corrected(id, _, _) | :pair_set_aside(id, _) | :pair_counted_again(id, _) =>
      is_same_pair(id, seen, now)
    :pair_moved(id, to, _) => is_same_pair(id, seen, now) and is_same_wall(to, seen, now)
    :figure_adopted(adoption) => is_same_wall(adoption.wall, seen, now)
      and is_same_band(adoption.wall, adoption.band, seen, now)
    :design_recorded(recording) => recording.past is not none
      or (now.walls == seen.walls
        and every band in recording.bands { has_same_figures(band, seen, now) })
    :design_corrected(id, _, _) | :design_withdrawn(id, _) => is_same_design(id, seen, now)
  }
}

pub spec fn is_same_design(id: DesignId, seen: Register, now: Register) -> Bool {
  now.designs.get(Int(id) - 1) == seen.designs.get(Int(id) - 1)
}

pub spec fn is_same_pair(id: PairId, seen: Register, now: Register) -> Bool {
  now.pairs.get(Int(id) - 1) == seen.pairs.get(Int(id) - 1)
}

// The wall type has the same details, and nothing more has been split off it.
pub spec fn is_same_wall(id: WallId, seen: Register, now: Register) -> Bool {
  now.walls.get(Int(id) - 1) == seen.walls.get(Int(id) - 1) and every i, wall in now.walls {
    if wall.split_from == id { seen.walls.get(i)?.split_from == id }
  }
}

// It has the same figure in this band, and the same pairs, including those that are set aside.
pub spec fn is_same_band(wall: WallId, band: Band, seen: Register, now: Register) -> Bool {
  now.figure(wall, band) == seen.figure(wall, band)
    and has_pairs_of(now, seen, wall, band)
    and has_pairs_of(seen, now, wall, band)
}

// Every wall has the same figure in this band, from the same adoption.
pub spec fn has_same_figures(band: Band, seen: Register, now: Register) -> Bool {
  every wall: WallId { now.figure(wall, band) == seen.figure(wall, band) }
}

spec fn has_pairs_of(one: Register, other: Register, wall: WallId, band: Band) -> Bool {
  every i, pair in other.pairs {
    if pair.wall == wall and pair.reading.band == band { one.pairs.get(i) == pair }
  }
}
