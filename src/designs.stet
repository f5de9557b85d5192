// A building's designs.
import server/backend { Tx, User }
import ../share/readings { Band }
import ./as_of { AsOf, entries_by }
import ./checks
import ./comparison { Comparison }
import ./entry {
  BuildingDetails, Day, DesignDetails, DesignId, Entry, PastPoint, Reason, Recording,
}
import ./extract { Grounds }
import ./register { Design, Register, stage }
import ./state { State, Viewed }
import ./vantage { Look, Vantage }

// `walls` has every wall type that there was at the design's point, even one with no figure.
pub data DesignSheet {
  vantage: Vantage,
  building: BuildingDetails,
  is_sample: Bool,
  design: Design,
  is_out_of_date: Bool,
  walls: List<Grounds>,
}

export query sheet(
  user: User,
  db: State,
  building: Text,
  design: DesignId,
  point: AsOf = :now,
) -> DesignSheet {
  Look { entries, shown, vantage } = Look(user, db, building, point)
  chosen = checks.existing_design(shown, design)
  DesignSheet {
    vantage,
    building: shown.details,
    is_sample: db.is_sample(building),
    design: chosen,
    is_out_of_date: comparison.is_out_of_date(entries, shown, chosen),
    walls: figures_of(entries, chosen),
  }
}

fn figures_of(entries: [Entry], design: Design) -> List<Grounds> {
  // These are the wall types of its point, each with just the figures that were then in force in
  // its bands.
  claim stage(entries[..design.version()], design.version()) is some(then)
    and result.map(it => it.wall) == then.walls
    and every grounds in result { extract.has_figures_of(then, grounds, design.bands) }

  used = Register.after(entries[..design.version()])
  used.walls.map(wall => extract.grounds_of(used, wall, design.bands))
}

pub data ComparisonSheet { comparison: Comparison, is_sample: Bool }

// `other` is none for the present.
export query compare(
  user: User,
  db: State,
  building: Text,
  design: DesignId,
  other: DesignId?,
) -> ComparisonSheet {
  ComparisonSheet {
    comparison: comparison.of(db.entries_of(user, building), design, other),
    is_sample: db.is_sample(building),
  }
}

// Which figures a new design uses.
pub type Source = today | day(day: Day) | entry(number: Int)

export mutation record(
  user: User,
  edit db: State,
  edit tx: Tx,
  viewed: Viewed,
  details: DesignDetails,
  bands: List<Band>,
  source: Source = :today,
) {
  past: PastPoint? = match source {
    :today => none
    :day(day) => {
      entries = db.entries_of(user, viewed.building)
      PastPoint { entry: entries_by(entries, :before(day.end)).size, day }
    }
    :entry(number) => PastPoint { entry: number }
  }

  in_order = Band.all.filter(band => bands.has(band))
  db.record(tx, viewed, :design_recorded(Recording { details, bands: in_order, past }))
}

export mutation correct(
  edit db: State,
  edit tx: Tx,
  viewed: Viewed,
  design: DesignId,
  details: DesignDetails,
  reason: Reason,
) {
  db.record(tx, viewed, :design_corrected(design, details, reason))
}

export mutation withdraw(
  edit db: State,
  edit tx: Tx,
  viewed: Viewed,
  design: DesignId,
  reason: Reason,
) {
  db.record(tx, viewed, :design_withdrawn(design, reason))
}
