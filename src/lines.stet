// Entries, put into words for people to read.
import ./differences { Difference }
import ./entry { Adoption, Change, DesignId, Entry, PairId, Stamp, WallId }
import ./register { Register }

pub type Kind = figure | reading | wall_type | building | design

// `deed` follows the author's name to make a sentence.
pub data Line { stamp: Stamp, kind: Kind, deed: Text, differences: List<Difference>, reason: Text }

// Returns a line for each entry that `is_wanted`, oldest first. That's given the register as it
// stood before the entry.
pub fn of(entries: [Entry], is_wanted: fn(Register, Entry) -> Bool) -> List<Line> {
  withdrawn =
    Set.of(entries.filter_map(it => if it.change is :design_withdrawn(id, _) { id } else { none }))
  var before = Register(), found = List<Line>()
  for next in entries {
    if is_wanted(before, next) {
      var line = describe(before, next)
      if design_set_by(before, next.change) is some(id) and withdrawn.has(id) {
        line.deed.add(" (since withdrawn)")
      }

      found.push(line)
    }

    before.apply(next)
  }

  found
}

fn design_set_by(before: Register, change: Change) -> DesignId? {
  match change {
    :design_recorded(_) => before.next_design_id()
    :design_corrected(id, _, _) => id
    else => none
  }
}

pub fn describe(before: Register, next: Entry) -> Line {
  claim result.stamp == next.stamp

  Line {
    stamp: next.stamp,
    kind: kind_of(next.change),
    deed: deed_of(before, next.change),
    differences: differences.made_by(before, next.change),
    reason: next.change.reason() else "",
  }
}

fn kind_of(change: Change) -> Kind {
  match change {
    :building_added(_) | :building_edited(_, _) => :building
    :wall_added(_) | :wall_edited(_, _, _) | :wall_split(_) => :wall_type
    :pair_added(_, _) | :pair_corrected(_, _, _) | :pair_moved(_, _, _) => :reading
    :pair_set_aside(_, _) | :pair_counted_again(_, _) => :reading
    :figure_adopted(_) => :figure
    :design_recorded(_) | :design_corrected(_, _, _) | :design_withdrawn(_, _) => :design
  }
}

fn deed_of(before: Register, change: Change) -> Text {
  match change {
    :building_added(_) => "added the building"
    :building_edited(_, _) => "edited the building's details"
    :wall_added(details) => "added the wall type “{details.name}”"
    :wall_edited(id, _, _) => "edited the wall type {wall_name(before, id)}"
    :wall_split(split) => "split “{split.details.name}” off from {wall_name(before, split.source)}"
    :pair_added(wall, _) => "added pair #{before.next_pair_id()} to {wall_name(before, wall)}"
    :pair_corrected(id, _, _) => "corrected {pair_name(before, id)}"
    :pair_set_aside(id, _) => "set aside {pair_name(before, id)}"
    :pair_counted_again(id, _) => "counted {pair_name(before, id)} again"
    :pair_moved(id, to, _) => "moved {pair_name(before, id)} to {wall_name(before, to)}"
    :figure_adopted(adoption) => adopted(before, adoption)
    :design_recorded(recording) => "recorded the design “{recording.details.name}”"
    :design_corrected(id, _, _) => "corrected the design “{before.design(id).details.name}”"
    :design_withdrawn(id, _) => "withdrew the design “{before.design(id).details.name}”"
  }
}

fn wall_name(before: Register, wall: WallId) -> Text { "“{before.wall(wall).details.name}”" }

fn pair_name(before: Register, id: PairId) -> Text {
  "pair #{id} of {wall_name(before, before.pair(id).wall)}"
}

fn adopted(before: Register, adoption: Adoption) -> Text {
  Adoption { wall, band, loss, basis, .. } = adoption
  subject = "{wall_name(before, wall)} at {band.label}"
  grounds = if basis.is_empty() {
    "as an estimate"
  } else {
    "on {basis.size.with_noun("pair", "pairs")}"
  }

  match before.figure(wall, band)?.adoption.loss {
    none => "adopted {loss} dB for {subject}, {grounds}"
    some(was) if was == loss => "confirmed {loss} dB for {subject}, {grounds}"
    some(was) => "changed {subject} from {was} to {loss} dB, {grounds}"
  }
}
