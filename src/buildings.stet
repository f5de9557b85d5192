// The team's buildings.
import server/backend { Tx, User }
import ./entry { BuildingDetails, Reason }
import ./register { Register }
import ./roles
import ./state { State, Viewed }
import ./summary { WallSummary }

pub data Listing { key id: Text, details: BuildingDetails, wall_count: Int, pair_count: Int }

export query list(user: User, db: State) -> List<Listing> {
  db.building_ids(user).map(id => listing(user, db, id))
}

fn listing(user: User, db: State, id: Str) -> Listing {
  current = Register.after(db.entries_of(user, id))
  Listing {
    id,
    details: current.details,
    wall_count: current.walls.size,
    pair_count: current.pairs.size,
  }
}

pub data Overview {
  viewed: Viewed,
  details: BuildingDetails,
  walls: List<WallSummary>,
  may_decide: Bool,
}

export query overview(user: User, db: State, building: Text) -> Overview {
  shown = Register.after(db.entries_of(user, building))
  Overview {
    viewed: Viewed { building, version: shown.version },
    details: shown.details,
    walls: summary.of_walls(shown),
    may_decide: roles.is_lead(user.role),
  }
}

export mutation add(edit db: State, edit tx: Tx, details: BuildingDetails) -> Text {
  db.add_building(edit tx, details)
}

export mutation update(
  edit db: State,
  edit tx: Tx,
  viewed: Viewed,
  details: BuildingDetails,
  reason: Reason,
) {
  db.record(tx, viewed, :building_edited(details, reason))
}
