// The values that a change set, beside those that it replaced.
import ../share/readings { Reading }
import ./entry { BuildingDetails, Change, DesignDetails, PastPoint, WallDetails }
import ./register { Register }

// `was` is none if there was no earlier value.
pub data Difference { key label: Text, was: Text?, now: Text }

pub fn made_by(before: Register, change: Change) -> List<Difference> {
  match change {
    :building_added(details) => between([], of_building(details))
    :building_edited(details, _) => between(of_building(before.details), of_building(details))
    :wall_added(details) => between([], [("Construction", details.construction)])
    :wall_edited(id, details, _) => between(of_wall(before.wall(id).details), of_wall(details))
    :wall_split(split) => {
      pairs = split.pairs.map(id => "#{id}").join(", ")
      between([], [("Construction", split.details.construction), ("Pairs", pairs)])
    }
    :pair_added(_, reading) => between([], of_reading(reading))
    :pair_corrected(id, reading, _) =>
      between(of_reading(before.pair(id).reading), of_reading(reading))
    :pair_set_aside(_, _) | :pair_counted_again(_, _) | :pair_moved(_, _, _) => []
    :figure_adopted(_) => []
    :design_recorded(recording) => {
      bands = recording.bands.map(band => "{band.label}").join(", ")
      between(
        [],
        [
          ("Access points", "{recording.details.access_points}"),
          ("Bands", bands),
          ("Figures of", point_name(recording.past)),
          ("Note", recording.details.note),
        ],
      )
    }
    :design_corrected(id, details, _) =>
      between(of_design(before.design(id).details), of_design(details))
    :design_withdrawn(_, _) => []
  }
}

// Each value has its label.
type Values = List<(Text, Text)>

// `was` has the same labels as `now`, or is empty for something new.
fn between(was: Values, now: Values) -> List<Difference> {
  var found = List<Difference>()
  for i, (label, value) in now {
    earlier = was.get(i).map(it => it.1)
    if (earlier else "") != value { found.push(Difference { label, was: earlier, now: value }) }
  }

  found
}

fn of_building(details: BuildingDetails) -> Values {
  [("Name", details.name), ("Client", details.client), ("Address", details.address)]
}

fn of_wall(details: WallDetails) -> Values {
  [("Name", details.name), ("Construction", details.construction)]
}

fn of_design(details: DesignDetails) -> Values {
  [("Name", details.name), ("Access points", "{details.access_points}"), ("Note", details.note)]
}

fn point_name(past: PastPoint?) -> Text {
  point = past else return ""
  if point.day is some(day) { "{day.date}" } else { "entry {point.entry}" }
}

fn of_reading(reading: Reading) -> Values {
  [
    ("Band", "{reading.band.label}"),
    ("Near", "{reading.near} dBm"),
    ("Far", "{reading.far} dBm"),
    ("Loss", "{reading.loss()} dB"),
    ("Where", reading.place),
    ("Note", reading.note),
  ]
}
