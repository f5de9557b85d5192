// Who may see and do what. Queries get their entries from these functions, and mutations add theirs
// through them.
part of state

// ## Reading
// The whole team may read everything. Only someone who is signed in has a User to pass.

pub fn State.building_ids(self, _reader: User) -> List<Text> { @buildings.all().keys() }

pub fn State.entries_of(self, _reader: User, building: Str) -> List<Entry> {
  @entries.all().under(building).values()
}

// ## Writing

// Returns the new building's id.
pub fn State.add_building(edit self, edit tx: Tx, details: BuildingDetails) -> Text {
  if not roles.is_lead(tx.role) { fail calls.forbidden("Only a lead can add a building.") }
  id = tx.new_id()
  @buildings.insert(id, Building { is_sample: false })
  @append(tx, id, :building_added(details))
  id
}

fn State.append(edit self, tx: Tx, building: Str, change: Change) {
  number = @entries.count_under(building) + 1
  author = Author { id: tx.user_id, name: @name_of(tx.user_id) }
  @entries.insert((building, number), Entry { stamp: Stamp { number, author, at: tx.now }, change })
}
