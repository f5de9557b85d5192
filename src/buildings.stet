// The team's buildings.
import server/backend { Tx, User }
import ./as_of { AsOf }
import ./comparison { ListedDesign }
import ./entry { BuildingDetails, Reason, Stamp }
import ./lines { Line }
import ./register { Register }
import ./state { State, Viewed }
import ./summary { WallSummary }
import ./vantage { Look, Vantage }

// `review_count` is how many figures are waiting for the lead.
pub data Listing {
  key id: Text,
  details: BuildingDetails,
  is_sample: Bool,
  wall_count: Int,
  pair_count: Int,
  review_count: Int,
  is_design_out_of_date: Bool,
  last_entry: Stamp,
  last_figure: Line?,
}

// The building that was worked on last comes first.
export query list(user: User, db: State) -> List<Listing> {
  db.building_ids(user)
    .map(id => listing(user, db, id))
    .sorted_by(it => it.last_entry.at)
    .reversed()
}

fn listing(user: User, db: State, id: Str) -> Listing {
  entries = db.entries_of(user, id)
  current = Register.after(entries)
  bands = summary.of_walls(current).flat_map(wall => wall.bands)
  last_adoption = current.figures.last()?.stamp.number
  Listing {
    id,
    details: current.details,
    is_sample: db.is_sample(id),
    wall_count: current.walls.size,
    pair_count: current.pairs.size,
    review_count: bands.count(band => band.status is :undecided | :readings_changed),
    is_design_out_of_date: comparison.is_last_out_of_date(entries, current),
    last_entry: entries[entries.size - 1].stamp,
    last_figure: lines.of(entries, (_, next) => next.stamp.number == last_adoption).first(),
  }
}

pub data Overview {
  vantage: Vantage,
  details: BuildingDetails,
  is_sample: Bool,
  walls: List<WallSummary>,
  designs: List<ListedDesign>,
  adoption_times: List<Moment>,  // including those of the later entries
}

export query overview(user: User, db: State, building: Text, point: AsOf = :now) -> Overview {
  Look { entries, shown, vantage } = Look(user, db, building, point)
  Overview {
    vantage,
    // Before it was added, a building goes by its first name.
    details: if shown.version > 0 { shown.details } else { Register.after(entries[..1]).details },
    is_sample: db.is_sample(building),
    walls: summary.of_walls(shown),
    designs: comparison.listed(entries, shown),
    adoption_times: entries.filter(it => it.change is :figure_adopted(_)).map(it => it.stamp.at),
  }
}

export mutation add(edit db: State, edit tx: Tx, details: BuildingDetails) -> Text {
  db.add_building(edit tx, details)
}

export mutation update(
  edit db: State,
  edit tx: Tx,
  viewed: Viewed,
  details: BuildingDetails,
  reason: Reason,
) {
  db.record(tx, viewed, :building_edited(details, reason))
}
