// A building's register, as it stands after some of its entries.
import ../share/readings { Band, Reading }
import ./entry {
  Adoption, BuildingDetails, DesignDetails, DesignId, Entry, Evidence, PairId, PastPoint, Recording,
  Stamp, WallDetails, WallId,
}

pub data Wall { key id: WallId, details: WallDetails, split_from: WallId? = none }

pub data Pair {
  key id: PairId,
  wall: WallId,
  reading: Reading,
  taken: Stamp,
  corrected: Stamp? = none,    // the latest correction
  aside_reason: Text? = none,  // none while the pair counts
}

pub data Figure { adoption: Adoption, stamp: Stamp }

pub data Design {
  key id: DesignId,
  details: DesignDetails,
  bands: List<Band>,
  past: PastPoint?,
  recorded: Stamp,
  withdrawal: Withdrawal? = none,
}

pub data Withdrawal { reason: Text, stamp: Stamp }

pub fn Design.new(id: DesignId, recording: Recording, recorded: Stamp) -> Design {
  Design { id, details: recording.details, bands: recording.bands, past: recording.past, recorded }
}

// A design uses the figures that were in force just after the entry with this number.
pub fn Design.version(self) -> Int { @past?.entry else @recorded.number }

// Designs go in the order of their points, and then as they were recorded. Several dates can have
// the same last entry, and they all end after it.
pub fn Design.rank(self) -> (Int, Moment, Int) {
  (@version(), @past?.day?.end else Moment.epoch(), Int(@id))
}

// Only `apply` changes one.
pub type Register {
  pub readonly version: Int = 0,  // the number of the last entry that's been applied
  pub readonly changed_at: Moment = Moment.epoch(),  // and its time
  pub readonly details: BuildingDetails = BuildingDetails { name: "Unnamed" },
  pub readonly walls: List<Wall> = [],
  pub readonly pairs: List<Pair> = [],
  pub readonly figures: List<Figure> = [],  // every one that was ever adopted, oldest first
  pub readonly designs: List<Design> = [],  // as they were recorded
}
  // An id always means the same wall, pair or design.
  claim every i, wall in @walls { Int(wall.id) == i + 1 }
  claim every i, pair in @pairs { Int(pair.id) == i + 1 }
  claim every i, design in @designs { Int(design.id) == i + 1 }

pub fn Register.new() -> Register { Register {} }

pub fn Register.after(entries: [Entry]) -> Register {
  claim stage(entries, entries.size) == result

  var register = Register()
  for at, next in entries {
    invariant stage(entries, at) == register

    register.apply(next)
  }

  register
}

// This is `apply` in the form that a claim can call. To a proof, it's none if `apply` panics.
pub fn Register.followed_by(self, next: Entry) -> Register? {
  var later = copy self
  later.apply(next)
  later
}

// The register after the first `count` entries.
pub spec fn stage(entries: [Entry], count: Int) -> Register? {
  require 0 <= count <= entries.size

  if count == 0 { return Register {} }
  (try stage(entries, count - 1)).followed_by(entries[count - 1])
}

// The entry has to have passed `checks.check_fits`, as every saved one has.
pub fn Register.apply(edit self, next: Entry) {
  // An adoption adds its figure, with its basis as it was given. Nothing else touches a figure.
  claim match next.change {
    :figure_adopted(adoption) => @figures == old @figures + [Figure { adoption, stamp: next.stamp }]
    else => @figures == old @figures
  }

  // A new pair counts, and is credited to the entry's author. No pair is ever lost.
  claim match next.change {
    :pair_added(wall, reading) => @pairs.size == (old @pairs).size + 1
      and @pairs.last() == Pair { id: old @next_pair_id(), wall, reading, taken: next.stamp }
    else => @pairs.size == (old @pairs).size
  }

  claim every i, was in old @pairs { @pairs[i].taken == was.taken }

  // Only a correction of a pair alters its reading, and it then bears the corrector's name.
  claim every i, was in old @pairs {
    (@pairs[i].reading, @pairs[i].corrected) == match next.change {
      :pair_corrected(id, reading, _) if id == was.id => (reading, some(next.stamp))
      else => (was.reading, was.corrected)
    }
  }

  // Only setting a pair aside stops it counting, and only counting it again brings it back.
  claim every i, was in old @pairs {
    @pairs[i].aside_reason == match next.change {
      :pair_set_aside(id, reason) if id == was.id => some(reason)
      :pair_counted_again(id, _) if id == was.id => none
      else => was.aside_reason
    }
  }

  // Only a move or a split that names a pair puts it on another wall.
  claim every i, was in old @pairs {
    @pairs[i].wall == match next.change {
      :pair_moved(id, to, _) if id == was.id => to
      :wall_split(split) if split.pairs.has(was.id) => old @next_wall_id()
      else => was.wall
    }
  }

  // An addition or a split makes one wall type. None is ever lost.
  claim match next.change {
    :wall_added(details) => @walls == old @walls + [Wall { id: old @next_wall_id(), details }]
    :wall_split(split) => @walls
      == old @walls
        + [Wall { id: old @next_wall_id(), details: split.details, split_from: split.source }]
    else => @walls.size == (old @walls).size
  }

  // Only an edit of a wall type alters it, and the same goes for the building.
  claim every i, was in old @walls {
    @walls[i] == match next.change {
      :wall_edited(id, details, _) if id == was.id => Wall { ..was, details }
      else => was
    }
  }

  claim @details == match next.change {
    :building_added(details) | :building_edited(details, _) => details
    else => old @details
  }

  // Only a recording adds a design. Its bands and its point never change, only a correction alters
  // its details, and a withdrawal is never undone.
  claim match next.change {
    :design_recorded(Recording { details, bands, past }) => @designs
      == old @designs
        + [Design { id: old @next_design_id(), details, bands, past, recorded: next.stamp }]
    else => @designs.size == (old @designs).size
  }

  claim every i, was in old @designs {
    @designs[i] == match next.change {
      :design_corrected(id, details, _) if id == was.id => Design { ..was, details }
      :design_withdrawn(id, reason) if id == was.id => Design {
        ..was,
        withdrawal: Withdrawal { reason, stamp: next.stamp },
      }
      else => was
    }
  }

  claim @version == next.stamp.number and @changed_at == next.stamp.at

  (@version, @changed_at) = (next.stamp.number, next.stamp.at)
  match next.change {
    :building_added(details) | :building_edited(details, _) => @details = details
    :wall_added(details) => @walls.push(Wall { id: @next_wall_id(), details })
    :wall_edited(id, details, _) => @walls[Int(id) - 1].details = details
    :wall_split(split) => {
      wall = Wall { id: @next_wall_id(), details: split.details, split_from: split.source }
      for id in split.pairs { @pairs[Int(id) - 1].wall = wall.id }
      @walls.push(wall)
    }
    :pair_added(wall, reading) =>
      @pairs.push(Pair { id: @next_pair_id(), wall, reading, taken: next.stamp })
    :pair_corrected(id, reading, _) => {
      @pairs[Int(id) - 1].reading = reading
      @pairs[Int(id) - 1].corrected = next.stamp
    }
    :pair_set_aside(id, reason) => @pairs[Int(id) - 1].aside_reason = reason
    :pair_counted_again(id, _) => @pairs[Int(id) - 1].aside_reason = none
    :pair_moved(id, to, _) => @pairs[Int(id) - 1].wall = to
    :figure_adopted(adoption) => @figures.push(Figure { adoption, stamp: next.stamp })
    :design_recorded(recording) => @designs.push(Design(@next_design_id(), recording, next.stamp))
    :design_corrected(id, details, _) => @designs[Int(id) - 1].details = details
    :design_withdrawn(id, reason) => @designs[Int(id) - 1].withdrawal = Withdrawal {
      reason,
      stamp: next.stamp,
    }
  }
}

pub fn Register.next_wall_id(self) -> WallId { WallId(@walls.size + 1) }
pub fn Register.next_pair_id(self) -> PairId { PairId(@pairs.size + 1) }
pub fn Register.next_design_id(self) -> DesignId { DesignId(@designs.size + 1) }

pub fn Register.has_wall(self, id: WallId) -> Bool { id < @next_wall_id() }
pub fn Register.has_pair(self, id: PairId) -> Bool { id < @next_pair_id() }
pub fn Register.has_design(self, id: DesignId) -> Bool { id < @next_design_id() }

pub fn Register.wall(self, id: WallId) -> read Wall { @walls[Int(id) - 1] }
pub fn Register.pair(self, id: PairId) -> read Pair { @pairs[Int(id) - 1] }
pub fn Register.design(self, id: DesignId) -> read Design { @designs[Int(id) - 1] }

pub fn Pair.is_for(self, wall: WallId, band: Band) -> Bool {
  @wall == wall and @reading.band == band
}

pub fn Pair.counts(self) -> Bool { @aside_reason is none }

// The pairs that make up a wall's spread, and that a new figure would rest on.
pub fn Register.counted(self, wall: WallId, band: Band) -> List<Evidence> {
  // These are just the pairs of that wall and band that aren't set aside, as they now read.
  claim every pair in @pairs {
    counts = pair.wall == wall and pair.reading.band == band and pair.aside_reason is none
    counts == any evidence in result { evidence.pair == pair.id }
  }

  claim every evidence in result {
    @pairs.get(Int(evidence.pair) - 1) is some(pair)
      and evidence.reading == pair.reading
      and evidence.taken == pair.taken
      and evidence.corrected == pair.corrected
  }

  // None is there twice.
  claim every i in 1..result.size { result[i - 1].pair < result[i].pair }

  @pairs.filter(pair => pair.is_for(wall, band) and pair.counts()).map(pair => Evidence {
    pair: pair.id,
    reading: pair.reading,
    taken: pair.taken,
    corrected: pair.corrected,
  })
}

pub fn Figure.is_for(self, wall: WallId, band: Band) -> Bool {
  @adoption.wall == wall and @adoption.band == band
}

// The figure that's in force.
pub fn Register.figure(self, wall: WallId, band: Band) -> read Figure? {
  // It's the newest of those for that wall and band, and is none only if there are none.
  claim result
    == @figures.filter(it => it.adoption.wall == wall and it.adoption.band == band).last()

  @figures.last_where(figure => figure.is_for(wall, band))
}
