// A building's register, as it stands after some of its entries.
import ../share/readings { Band, Reading }
import ./entry { Adoption, BuildingDetails, Entry, Evidence, PairId, Stamp, WallDetails, WallId }

pub data Wall { key id: WallId, details: WallDetails, split_from: WallId? = none }

pub data Pair {
  key id: PairId,
  wall: WallId,
  reading: Reading,
  taken: Stamp,
  corrected: Stamp? = none,    // the latest correction
  aside_reason: Text? = none,  // none while the pair counts
}

pub data Figure { adoption: Adoption, stamp: Stamp }

pub data Register {
  version: Int = 0,  // the number of the last entry that's been applied
  details: BuildingDetails = BuildingDetails { name: "Unnamed" },
  walls: List<Wall> = [],      // in the order of their ids
  pairs: List<Pair> = [],      // likewise
  figures: List<Figure> = [],  // every one that was ever adopted, oldest first
}

pub fn Register.after(entries: [Entry]) -> Register {
  var register = Register {}
  for next in entries { register.apply(next) }
  register
}

// The entry has to have passed `checks.check_fits`, as every saved one has.
pub fn Register.apply(edit self, next: Entry) {
  // An adoption adds its figure, with its basis as it was given. Nothing else touches a figure.
  claim match next.change {
    :figure_adopted(adoption) => @figures == old @figures + [Figure { adoption, stamp: next.stamp }]
    else => @figures == old @figures
  }

  // No pair is lost or credited to someone else, and only a correction of it alters its reading.
  claim @pairs.size >= (old @pairs).size
  claim every i in 0..(old @pairs).size {
    is_corrected = next.change is :pair_corrected(id, _, _) and Int(id) == i + 1
    @pairs[i].taken == (old @pairs)[i].taken
      and (is_corrected or @pairs[i].reading == (old @pairs)[i].reading)
  }

  @version = next.stamp.number
  match next.change {
    :building_added(details) | :building_edited(details, _) => @details = details
    :wall_added(details) => @walls.push(Wall { id: @next_wall_id(), details })
    :wall_edited(id, details, _) => @walls[Int(id) - 1].details = details
    :wall_split(split) => {
      wall = Wall { id: @next_wall_id(), details: split.details, split_from: split.source }
      for id in split.pairs { @pairs[Int(id) - 1].wall = wall.id }
      @walls.push(wall)
    }
    :pair_added(wall, reading) =>
      @pairs.push(Pair { id: @next_pair_id(), wall, reading, taken: next.stamp })
    :pair_corrected(id, reading, _) => {
      @pairs[Int(id) - 1].reading = reading
      @pairs[Int(id) - 1].corrected = next.stamp
    }
    :pair_set_aside(id, reason) => @pairs[Int(id) - 1].aside_reason = reason
    :pair_counted_again(id, _) => @pairs[Int(id) - 1].aside_reason = none
    :pair_moved(id, to, _) => @pairs[Int(id) - 1].wall = to
    :figure_adopted(adoption) => @figures.push(Figure { adoption, stamp: next.stamp })
  }
}

pub fn Register.next_wall_id(self) -> WallId { WallId(@walls.size + 1) }
pub fn Register.next_pair_id(self) -> PairId { PairId(@pairs.size + 1) }

pub fn Register.has_wall(self, id: WallId) -> Bool { id < @next_wall_id() }
pub fn Register.has_pair(self, id: PairId) -> Bool { id < @next_pair_id() }

pub fn Register.wall(self, id: WallId) -> read Wall { @walls[Int(id) - 1] }
pub fn Register.pair(self, id: PairId) -> read Pair { @pairs[Int(id) - 1] }

pub fn Pair.is_for(self, wall: WallId, band: Band) -> Bool {
  @wall == wall and @reading.band == band
}

pub fn Pair.counts(self) -> Bool { @aside_reason is none }

// The pairs that make up a wall's spread, and that a new figure would rest on.
pub fn Register.counted(self, wall: WallId, band: Band) -> List<Evidence> {
  @pairs.filter(pair => pair.is_for(wall, band) and pair.counts()).map(pair => Evidence {
    pair: pair.id,
    reading: pair.reading,
    taken: pair.taken,
    corrected: pair.corrected,
  })
}

pub fn Figure.is_for(self, wall: WallId, band: Band) -> Bool {
  @adoption.wall == wall and @adoption.band == band
}

// The figure that's in force.
pub fn Register.figure(self, wall: WallId, band: Band) -> read Figure? {
  @figures.last_where(figure => figure.is_for(wall, band))
}
