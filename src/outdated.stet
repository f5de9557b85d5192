// Refusing an edit that was made from an outdated view. This goes by the entries since that view,
// and not by values, so it notices a change even if another has undone it.
part proofs/outdated

import calls
import ./as_seen {
  has_same_figures, is_as_seen, is_same_band, is_same_design, is_same_pair, is_same_wall,
}
import ./entry { Change, Entry }
import ./lines { Line }
import ./name_history { Names }
import ./register { Register, stage }
import ./subjects { Intent, Subject, intent_of }

pub spec fn are_numbered(entries: [Entry]) -> Bool {
  every i, next in entries { next.stamp.number == i + 1 }
}

// Whether the entry at this position stops a form whose view is of `version`.
spec fn stops(entries: [Entry], at: Int, version: Int, intent: Intent) -> Bool {
  require 0 <= at < entries.size

  entries[at].stamp.number > version
    and stage(entries, at) is some(before)
    and known_to_outdate(before, entries[at].change, intent) != false
}

// The entries after number `version` that outdate a form for this intent, oldest first.
pub fn newer_lines(entries: [Entry], version: Int, intent: Intent) -> List<Line> {
  claim result.map(line => line.stamp)
    == range_list(0, entries.size)
      .filter(i => stops(entries, i, version, intent))
      .map(i => entries[i].stamp)
  claim every count in 0..=entries.size { stage(entries, count) is not none }

  relied_on = Set.of(subjects.relied_on_by(intent))
  var before = Register(), found = List<Line>()
  for at, next in entries {
    invariant stage(entries, at) == before
    invariant every count in 0..=at { stage(entries, count) is not none }
    invariant found.map(line => line.stamp)
      == range_list(0, at)
        .filter(i => stops(entries, i, version, intent))
        .map(i => entries[i].stamp)

    if next.stamp.number > version and subjects.outdates(before, next.change, relied_on) {
      found.push(lines.describe(before, next))
    }

    before.apply(next)
  }

  found
}

spec fn is_accepted(entries: [Entry], version: Int, change: Change) -> Bool {
  1 <= version <= entries.size
    and every i in 0..entries.size { not stops(entries, i, version, intent_of(change)) }
}

// What the change relies on has been just as its author saw it, after every entry since.
pub spec fn has_stayed_as_seen(entries: [Entry], version: Int, change: Change) -> Bool {
  1 <= version <= entries.size
    and stage(entries, version) is some(seen)
    and every count in version..=entries.size {
      stage(entries, count) is some(later) and is_as_seen(change, seen, later)
    }
}

pub const mismatch = "This page doesn't match the register. Reload it, and try again."

// Once a backup has been restored, another entry can bear the number of one that a page has seen.
// Their times tell them apart.
pub fn check_same_history(entries: [Entry], version: Int, at: Moment) {
  if not entries.any(it => it.stamp.number == version and it.stamp.at == at) {
    fail calls.invalid(mismatch)
  }
}

pub fn check_view(entries: [Entry], version: Int, change: Change, corrected: Names = Names()) {
  claim succeeds == is_accepted(entries, version, change)

  // Nobody acts on something that has changed unseen, and a view that's up to date is never
  // refused.
  claim if succeeds and are_numbered(entries) { has_stayed_as_seen(entries, version, change) }
  claim if are_numbered(entries) and version == entries.size > 0 { succeeds }

  if not (1 <= version <= entries.size) { fail calls.invalid(mismatch) }

  newer = newer_lines(entries, version, intent_of(change))
  if newer.last() is some(newest) {
    author = name_history.name_of(newest.stamp.author, corrected)
    fail calls.invalid("Not saved. Since you opened this, {author} has {newest.deed}.")
      .with_code("outdated_view")
  }

  prove if are_numbered(entries) { has_stayed_as_seen(entries, version, change) } by {
    view_stays(entries, version, change)
  }
}

spec fn can_send(form: Intent, change: Change) -> Bool {
  match (form, change) {
    (:move_pair(pair, offered), :pair_moved(id, to, _)) => pair == id and offered.has(to)
    else => form == intent_of(change)
  }
}

// Nobody is left without a way on. If a form shows no newer change, or its view has moved up to the
// last that it shows, its save isn't refused as outdated.
pub proof fn reading_is_enough(entries: [Entry], version: Int, change: Change, form: Intent) {
  require are_numbered(entries) and 1 <= version <= entries.size
  require can_send(form, change)

  claim if newer_lines(entries, version, form) returns shown {
    is_accepted(entries, shown.last()?.stamp.number else version, change)
  }

  if newer_lines(entries, version, form) returns shown {
    last_read = shown.last()?.stamp.number else version
    last_is_newest(entries, version, form, shown)
    prove every i in 0..entries.size { not stops(entries, i, last_read, intent_of(change)) } by {
      if stage(entries, i) is some(before) { form_covers(before, entries[i].change, change, form) }
    }
  }
}
