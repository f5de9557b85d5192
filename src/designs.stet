// A building's designs.
import server/backend { Tx, User }
import ../share/readings { Band }
import ./as_of { entries_by }
import ./entry { Day, DesignDetails, PastPoint, Recording }
import ./state { State, Viewed }

// Which figures a new design uses.
pub type Source = today | day(day: Day) | entry(number: Int)

export mutation record(
  user: User,
  edit db: State,
  edit tx: Tx,
  viewed: Viewed,
  details: DesignDetails,
  bands: List<Band>,
  source: Source = :today,
) {
  past: PastPoint? = match source {
    :today => none
    :day(day) => {
      entries = db.entries_of(user, viewed.building)
      PastPoint { entry: entries_by(entries, :before(day.end)).size, day }
    }
    :entry(number) => PastPoint { entry: number }
  }

  in_order = Band.all.filter(band => bands.has(band))
  db.record(tx, viewed, :design_recorded(Recording { details, bands: in_order, past }))
}
