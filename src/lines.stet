// Entries, put into words for people to read.
import ../share/readings { Reading }
import ./entry { Adoption, BuildingDetails, Entry, PairId, Stamp, WallId }
import ./register { Register }

pub type Kind = figure | reading | wall_type | building

// A value that an entry set. `was` is none if it had no earlier one.
pub data Difference { key label: Text, was: Text?, now: Text }

// `deed` follows the author's name to make a sentence.
pub data Line {
  stamp: Stamp,
  kind: Kind,
  deed: Text,
  differences: List<Difference> = [],
  reason: Text = "",
}

// Returns a line for each entry that `is_wanted`, oldest first. That's given the register as it
// stood before the entry.
pub fn of(entries: [Entry], is_wanted: fn(Register, Entry) -> Bool) -> List<Line> {
  var before = Register {}, found = List<Line>()
  for next in entries {
    if is_wanted(before, next) { found.push(describe(before, next)) }
    before.apply(next)
  }

  found
}

fn describe(before: Register, next: Entry) -> Line {
  stamp = next.stamp
  match next.change {
    :building_added(details) => Line {
      stamp,
      kind: :building,
      deed: "added the building",
      differences: differences([], building_values(details)),
    }
    :wall_added(details) => Line {
      stamp,
      kind: :wall_type,
      deed: "added the wall type “{details.name}”",
      differences: differences([], [("Construction", details.construction)]),
    }
    :wall_split(split) => Line {
      stamp,
      kind: :wall_type,
      deed: "split “{split.details.name}” off from {quoted_name(before, split.source)}",
      differences: differences(
        [],
        [
          ("Construction", split.details.construction),
          ("Pairs", split.pairs.map(id => "#{id}").join(", ")),
        ],
      ),
      reason: split.reason,
    }
    :pair_added(wall, reading) => Line {
      stamp,
      kind: :reading,
      deed: "added pair #{before.next_pair_id()} to {quoted_name(before, wall)}",
      differences: differences([], reading_values(reading)),
    }
    :pair_corrected(id, reading, reason) => Line {
      stamp,
      kind: :reading,
      deed: "corrected {pair_name(before, id)}",
      differences: differences(reading_values(before.pair(id).reading), reading_values(reading)),
      reason,
    }
    :pair_set_aside(id, reason) => Line {
      stamp,
      kind: :reading,
      deed: "set aside {pair_name(before, id)}",
      reason,
    }
    :pair_counted_again(id, reason) => Line {
      stamp,
      kind: :reading,
      deed: "counted {pair_name(before, id)} again",
      reason,
    }
    :pair_moved(id, to, reason) => Line {
      stamp,
      kind: :reading,
      deed: "moved {pair_name(before, id)} to {quoted_name(before, to)}",
      reason,
    }
    :figure_adopted(adoption) => Line {
      stamp,
      kind: :figure,
      deed: adopted(before, adoption),
      reason: adoption.reason,
    }
  }
}

fn quoted_name(before: Register, wall: WallId) -> Text { "“{before.wall(wall).details.name}”" }

fn pair_name(before: Register, id: PairId) -> Text {
  "pair #{id} of {quoted_name(before, before.pair(id).wall)}"
}

fn adopted(before: Register, adoption: Adoption) -> Text {
  Adoption { wall, band, loss, basis, .. } = adoption
  subject = "{quoted_name(before, wall)} at {band.label}"
  grounds = if basis.is_empty() {
    "as an estimate"
  } else {
    "on {basis.size.with_noun("pair", "pairs")}"
  }

  match before.figure(wall, band)?.adoption.loss {
    none => "adopted {loss} dB for {subject}, {grounds}"
    some(was) if was == loss => "confirmed {loss} dB for {subject}, {grounds}"
    some(was) => "changed {subject} from {was} to {loss} dB, {grounds}"
  }
}

// ## Earlier and later values

// Each value has its label.
type Values = List<(Text, Text)>

// `was` has the same labels as `now`, or is empty for something new.
fn differences(was: Values, now: Values) -> List<Difference> {
  var found = List<Difference>()
  for i, (label, value) in now {
    earlier = was.get(i).map(it => it.1)
    if (earlier else "") != value { found.push(Difference { label, was: earlier, now: value }) }
  }

  found
}

fn building_values(details: BuildingDetails) -> Values {
  [("Name", details.name), ("Client", details.client), ("Address", details.address)]
}

fn reading_values(reading: Reading) -> Values {
  [
    ("Band", "{reading.band.label}"),
    ("Near", "{reading.near} dBm"),
    ("Far", "{reading.far} dBm"),
    ("Loss", "{reading.loss()} dB"),
    ("Where", reading.place),
    ("Note", reading.note),
  ]
}
