// Writes the made-up history of a sample building.
import time
import ../share/readings { Band, Db, Level, Place, Reading, Remark }
import ./checks
import ./entry {
  Adoption, Author, Change, DesignDetails, Entry, Loss, Name, PairId, Reason, Recording, Split,
  Stamp, WallDetails, WallId,
}
import ./register { Register }

pub type Story {
  pub readonly entries: List<Entry> = [],
  pub readonly register: Register = Register(),
  today: time.Date,
  author: Text = "",
  clock: Moment = Moment.epoch(),
}

pub fn Story.new(now: Moment) -> Story { Story { today: time.date(now) } }

// The entries that follow are this person's.
pub fn Story.begin_day(edit self, days_ago: Int, author: Str) {
  @author = author
  @clock = @today.start_of_day() - 24h * days_ago + 13h
}

pub fn Story.add(edit self, change: Change) {
  checks.check_fits(@register, change)
  @clock = @clock + 3m

  // No account has this id, so only a lead can correct a sample's pairs.
  author = Author { id: "sample", name: @author }
  next = Entry { stamp: Stamp { number: @entries.size + 1, author, at: @clock }, change }
  @register.apply(next)
  @entries.push(next)
}

pub fn Story.wall(edit self, name: Name, construction: Remark) -> WallId {
  id = @register.next_wall_id()
  @add(:wall_added(WallDetails { name, construction }))
  id
}

// Adds a pair in each band, for as many bands as there are losses.
pub fn Story.measure(edit self, wall: WallId, place: Place, losses: [Db]) -> List<PairId> {
  var added = List<PairId>()
  for i, loss in losses {
    near: Level = Db(-33 - 4 * i - @entries.size * 5 % 7)
    added.push(@register.next_pair_id())
    @add(:pair_added(wall, Reading { band: Band.all[i], near, far: near - loss, place }))
  }

  added
}

pub fn Story.split(edit self, split: Split) -> WallId {
  id = @register.next_wall_id()
  @add(:wall_split(split))
  id
}

// Adopts a figure in each band, for as many bands as there are losses.
pub fn Story.adopt(edit self, wall: WallId, losses: [Loss], reason: Reason) {
  for i, loss in losses {
    band = Band.all[i]
    @add(:figure_adopted(Adoption {
      wall,
      band,
      loss,
      basis: @register.counted(wall, band),
      reason,
    }))
  }
}

// Records a design for every band, on the figures that are in force.
pub fn Story.design(edit self, details: DesignDetails) {
  @add(:design_recorded(Recording { details, bands: Band.all }))
}
