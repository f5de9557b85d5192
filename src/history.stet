// Who changed what, and why.
import server/backend { User }
import ./lines { Line }
import ./register { Register }
import ./state { State }

pub data History { building_name: Text, lines: List<Line> }

export query whole(user: User, db: State, building: Text) -> History {
  entries = db.entries_of(user, building)
  History {
    building_name: Register.after(entries).details.name,
    lines: lines.of(entries, (_, _) => true),
  }
}
