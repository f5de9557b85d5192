// The team's buildings.
import server/backend { Tx, User }
import ./as_of { AsOf, entries_by }
import ./comparison { ListedDesign }
import ./entry { BuildingDetails, Reason, Stamp }
import ./lines { Line }
import ./register { Register }
import ./state { May, State, Viewed }
import ./summary { WallSummary }

// `review_count` is how many figures are waiting for the lead.
pub data Listing {
  key id: Text,
  details: BuildingDetails,
  is_sample: Bool,
  wall_count: Int,
  pair_count: Int,
  review_count: Int,
  is_design_out_of_date: Bool,
  last_entry: Stamp,
  last_figure: Line?,
}

// The building that was worked on last comes first.
export query list(user: User, db: State) -> List<Listing> {
  db.building_ids(user)
    .map(id => listing(user, db, id))
    .sorted_by(it => it.last_entry.at)
    .reversed()
}

fn listing(user: User, db: State, id: Str) -> Listing {
  entries = db.entries_of(user, id)
  current = Register.after(entries)
  bands = summary.of_walls(current).flat_map(wall => wall.bands)
  last_adoption = current.figures.last()?.stamp.number
  Listing {
    id,
    details: current.details,
    is_sample: db.is_sample(id),
    wall_count: current.walls.size,
    pair_count: current.pairs.size,
    review_count: bands.count(band => band.status is :undecided | :readings_changed),
    is_design_out_of_date: comparison.is_last_out_of_date(entries, current),
    last_entry: entries[entries.size - 1].stamp,
    last_figure: lines.of(entries, (_, next) => next.stamp.number == last_adoption).first(),
  }
}

// A page keeps one reply until the next comes, so it labels this by `point`, and not by what it
// last asked for. `later_count` is how many entries are later than those that are shown.
pub data Overview {
  point: AsOf,
  viewed: Viewed,
  details: BuildingDetails,
  is_sample: Bool,
  walls: List<WallSummary>,
  designs: List<ListedDesign>,
  later_count: Int,
  is_in_doubt: Bool,
  adoption_times: List<Moment>,  // including those of the later entries
  may: May,
}

export query overview(user: User, db: State, building: Text, point: AsOf = :now) -> Overview {
  entries = db.entries_of(user, building, named_at: point)
  shown = Register.after(entries_by(entries, point))
  Overview {
    point,
    viewed: Viewed(building, shown),
    // Before it was added, a building goes by its first name.
    details: if shown.version > 0 { shown.details } else { Register.after(entries[..1]).details },
    is_sample: db.is_sample(building),
    walls: summary.of_walls(shown),
    designs: comparison.listed(entries, shown),
    later_count: entries.size - shown.version,
    is_in_doubt: as_of.is_in_doubt(entries, point),
    adoption_times: entries.filter(it => it.change is :figure_adopted(_)).map(it => it.stamp.at),
    may: May(user, point),
  }
}

export mutation add(edit db: State, edit tx: Tx, details: BuildingDetails) -> Text {
  db.add_building(edit tx, details)
}

export mutation update(
  edit db: State,
  edit tx: Tx,
  viewed: Viewed,
  details: BuildingDetails,
  reason: Reason,
) {
  db.record(tx, viewed, :building_edited(details, reason))
}
