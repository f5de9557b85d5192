// A building's register is saved as a list of entries, which only grows. Everything that a screen
// shows is worked out by going through them in order.
import time
import ../share/readings { Band, Db, Reading, Remark, has_words }

// Walls, pairs and designs are numbered within their building, in the order that they were added.
pub type WallId = distinct Int where it >= 1
pub type PairId = distinct Int where it >= 1
pub type DesignId = distinct Int where it >= 1

// A form shows the message that follows each `where`.
pub type Name = Text
  where has_words(it) and it.char_count() <= 80, "Enter a name of up to 80 characters."

pub type Reason = Text
  where has_words(it) and it.char_count() <= 500, "Give a reason, in up to 500 characters."

pub type Loss = Db where 0 <= it <= 100, "Enter a loss from 0 to 100 dB, such as 11.5."
pub type AccessPoints = Int where 1 <= it <= 9999, "Enter a whole number from 1 to 9,999."

pub data BuildingDetails { name: Name, client: Remark = "", address: Remark = "" }
pub data WallDetails { name: Name, construction: Remark = "" }
pub data DesignDetails { name: Name, access_points: AccessPoints, note: Remark = "" }

pub type Change =
  | building_added(details: BuildingDetails)
  | building_edited(details: BuildingDetails, reason: Reason)
  | wall_added(details: WallDetails)
  | wall_edited(wall: WallId, details: WallDetails, reason: Reason)
  | wall_split(split: Split)
  | pair_added(wall: WallId, reading: Reading)
  | pair_corrected(pair: PairId, reading: Reading, reason: Reason)
  | pair_set_aside(pair: PairId, reason: Reason)
  | pair_counted_again(pair: PairId, reason: Reason)
  | pair_moved(pair: PairId, to: WallId, reason: Reason)
  | figure_adopted(adoption: Adoption)
  | design_recorded(recording: Recording)
  | design_corrected(design: DesignId, details: DesignDetails, reason: Reason)
  | design_withdrawn(design: DesignId, reason: Reason)

// An addition has none.
pub fn Change.reason(self) -> Reason? {
  match self {
    :building_added(_) | :wall_added(_) | :pair_added(_, _) | :design_recorded(_) => none
    :building_edited(_, reason) | :wall_edited(_, _, reason) => reason
    :pair_corrected(_, _, reason) | :pair_moved(_, _, reason) => reason
    :pair_set_aside(_, reason) | :pair_counted_again(_, reason) => reason
    :wall_split(split) => split.reason
    :figure_adopted(adoption) => adoption.reason
    :design_corrected(_, _, reason) | :design_withdrawn(_, reason) => reason
  }
}

// A new wall type, which takes some of the pairs of `source`.
pub data Split { source: WallId, details: WallDetails, pairs: List<PairId>, reason: Reason }

// `basis` is a copy of the pairs that counted, so nothing that happens to them later can alter it.
pub data Adoption { wall: WallId, band: Band, loss: Loss, basis: List<Evidence>, reason: Reason }

// A design keeps no copy of its figures, since the entries that gave them can't change. `past` is
// none if it uses those that are in force as it's recorded.
pub data Recording { details: DesignDetails, bands: List<Band>, past: PastPoint? = none }

// The register just after an entry. If a date was chosen, this is the last entry that it had.
pub data PastPoint { entry: Int, day: Day? = none }

// A date, and the moment when it ended for the person who chose it.
pub data Day { date: time.Date, end: Moment }

// The name is saved with each entry, so that the history doesn't depend on the account.
pub data Author { id: Text, name: Text }

// Who made an entry, and when. A building's entries are numbered from 1.
pub data Stamp { number: Int, author: Author, at: Moment }

// A pair as it read at some moment.
pub data Evidence { key pair: PairId, reading: Reading, taken: Stamp, corrected: Stamp? }

pub data Entry { stamp: Stamp, change: Change }
