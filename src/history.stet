// Who changed what, and why.
import server/backend { Now, User }
import ./as_of { AsOf, entries_by }
import ./entry { PairId }
import ./lines { Line }
import ./outdated
import ./register { Register }
import ./shifts { Shifts }
import ./state { State, Viewed }
import ./subjects { Intent }

pub data History { building_name: Text, lines: List<Line> }

export query whole(user: User, db: State, building: Text) -> History {
  entries = db.entries_of(user, building)
  History {
    building_name: Register.after(entries).details.name,
    lines: lines.of(entries, (_, _) => true),
  }
}

pub data Since { point: AsOf = :now, shifts: Shifts = Shifts {}, lines: List<Line> = [] }

export query since(user: User, db: State, building: Text, point: AsOf) -> Since {
  if point is :now { return Since {} }
  entries = db.entries_of(user, building)
  earlier = Register.after(entries_by(entries, point))
  Since {
    point,
    shifts: shifts.adopted_between(earlier, Register.after(entries)),
    lines: lines.of(entries, (_, next) => next.stamp.number > earlier.version),
  }
}

// A page that follows a query with `now` runs it every 2 seconds, so this is kept out of those that
// replay a building.
export query is_to_come(_: User, now: Now, moment: Moment) -> Bool { now < moment }

// The entries since a view was shown that would stop this form's save.
export query newer(user: User, db: State, viewed: Viewed, intent: Intent) -> List<Line> {
  entries = db.entries_of(user, viewed.building)
  outdated.check_same_history(entries, viewed.version, viewed.at)
  outdated.newer_lines(entries, viewed.version, intent)
}

// The entries that have touched a pair, up to number `version`. That's the last one that the screen
// asking has shown, which can be behind even in the present.
export query of_pair(
  user: User,
  db: State,
  building: Text,
  pair: PairId,
  version: Int,
  named_at: AsOf = :now,
) -> List<Line> {
  entries = db.entries_of(user, building, named_at)
  lines.of(
    entries_by(entries, :after_entry(version)),
    (before, next) => subjects.touched_by(before, next.change).has(:pair(pair)),
  )
}
