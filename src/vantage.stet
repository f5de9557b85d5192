// Looking at a building from some point in its history, as each screen that can show the past does.
import server/backend { User }
import ./as_of { AsOf, entries_by }
import ./entry { Entry }
import ./register { Register }
import ./state { May, State, Viewed }

// What a reply says about its own point. A page keeps one reply until the next comes, so it takes
// its labels and links from here, and not from what it last asked for.
pub data Vantage {
  point: AsOf,
  viewed: Viewed,
  later_count: Int,  // how many entries are later than those that are shown
  is_in_doubt: Bool,
  may: May,
}

// `entries` has the later ones too, and `shown` is the register as it stood. In both, people have
// the names that they had then.
pub data Look { entries: List<Entry>, shown: Register, vantage: Vantage }

pub fn Look.new(user: User, db: State, building: Str, point: AsOf) -> Look {
  entries = db.entries_of(user, building, named_at: point)
  shown = Register.after(entries_by(entries, point))
  vantage = Vantage {
    point,
    viewed: Viewed(building, shown),
    later_count: entries.size - shown.version,
    is_in_doubt: as_of.is_in_doubt(entries, point),
    may: May(user, point),
  }

  Look { entries, shown, vantage }
}
