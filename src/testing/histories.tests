// Made-up histories, for tests that need no server.
import ../../share/readings { Band }
import ../checks
import ../entry {
  Adoption, Author, BuildingDetails, Change, DesignDetails, DesignId, Entry, PairId, PastPoint,
  Recording, Split, Stamp, WallDetails, WallId,
}
import ../register { Register }
import ./mills { reading }

// The ids are few, so that steps often meet.
pub type Few = Int where 1 <= it <= 3

pub type Step =
  | add(wall: Few, band: Band)
  | correct(pair: Few, band: Band)
  | set_aside(pair: Few)
  | count_again(pair: Few)
  | move(pair: Few, to: Few)
  | split(pair: Few)
  | rename(wall: Few)
  | adopt(wall: Few, band: Band)
  | add_wall
  | edit_building
  | record_design(band: Band, is_past: Bool)
  | correct_design(design: Few)
  | withdraw_design(design: Few)

pub fn change_for(current: Register, step: Step) -> Change {
  details = WallDetails { name: "Wall {current.version}" }
  far = readings.Db(-41 - current.version % 50)
  match step {
    :add(wall, band) => :pair_added(WallId(wall), reading(far, band: band))
    :correct(pair, band) => :pair_corrected(PairId(pair), reading(far, band: band), "Why")
    :set_aside(pair) => :pair_set_aside(PairId(pair), "Why")
    :count_again(pair) => :pair_counted_again(PairId(pair), "Why")
    :move(pair, to) => :pair_moved(PairId(pair), WallId(to), "Why")
    :split(pair) => {
      source = current.pair(PairId(pair)).wall
      :wall_split(Split { source, details, pairs: [PairId(pair)], reason: "Why" })
    }
    :rename(wall) => :wall_edited(WallId(wall), details, "Why")
    :adopt(wall, band) => {
      basis = current.counted(WallId(wall), band)
      :figure_adopted(Adoption { wall: WallId(wall), band, loss: -far, basis, reason: "Why" })
    }
    :add_wall => :wall_added(details)
    :edit_building => :building_edited(BuildingDetails { name: details.name }, "Why")
    :record_design(band, is_past) => :design_recorded(Recording {
      details: DesignDetails { name: details.name, access_points: 9 },
      bands: [band],
      past: if is_past { PastPoint { entry: current.version - 1 } } else { none },
    })
    :correct_design(id) =>
      :design_corrected(DesignId(id), DesignDetails { name: details.name, access_points: 9 }, "Why")
    :withdraw_design(id) => :design_withdrawn(DesignId(id), "Why")
  }
}

pub fn append(edit entries: List<Entry>, change: Change) {
  author = Author { id: "", name: "Author {entries.size}" }
  entries.push(Entry {
    stamp: Stamp { number: entries.size + 1, author, at: Moment.epoch() },
    change,
  })
}

// This begins with two walls and three pairs, and skips any step that the server would refuse.
pub fn history_of(steps: [Step]) -> List<Entry> {
  var entries = List<Entry>()
  for name in ["A", "B"] { append(edit entries, :wall_added(WallDetails { name })) }
  opening: List<Step> = [:add(1, :ghz_5), :add(1, :ghz_2_4), :add(2, :ghz_5)]
  for step in opening + steps {
    current = Register.after(entries)
    change = change_for(current, step)
    checks.check_fits(current, change) catch _ { continue }
    append(edit entries, change)
  }

  entries
}
