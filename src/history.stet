// Who changed what, and why.
import server/backend { User }
import ./lines { Line }
import ./outdated
import ./register { Register }
import ./state { State, Viewed }
import ./subjects { Subject }

pub data History { building_name: Text, lines: List<Line> }

export query whole(user: User, db: State, building: Text) -> History {
  entries = db.entries_of(user, building)
  History {
    building_name: Register.after(entries).details.name,
    lines: lines.of(entries, (_, _) => true),
  }
}

// What has happened to these subjects since a view was shown.
export query newer(user: User, db: State, viewed: Viewed, watched: List<Subject>) -> List<Line> {
  outdated.newer_lines(db.entries_of(user, viewed.building), viewed.version, watched)
}
