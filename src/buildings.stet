// The team's buildings.
import server/backend { Tx, User }
import ./entry { BuildingDetails }
import ./state { State }

pub data Listing { key id: Text, details: BuildingDetails }

export query list(user: User, db: State) -> List<Listing> {
  db.building_ids(user).map(id => {
    match db.entries_of(user, id)[0].change {
      :building_added(details) => Listing { id, details }
    }
  })
}

export mutation add(_user: User, edit db: State, edit tx: Tx, details: BuildingDetails) -> Text {
  db.add_building(edit tx, details)
}
