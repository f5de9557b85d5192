// The steps from "no newer entry touched a subject" to "it's still as it was seen".
part of outdated

// To a proof, each of these two is none if its call panics.
fn known_to_touch(before: Register, change: Change) -> List<Subject>? {
  subjects.touched_by(before, change)
}

fn known_to_rely_on(intent: Intent) -> List<Subject>? { subjects.relied_on_by(intent) }

spec fn known_to_outdate(before: Register, change: Change, intent: Intent) -> Bool? {
  relied_on = try known_to_rely_on(intent)
  (try known_to_touch(before, change)).any(it => relied_on.has(it))
}

spec fn is_same(subject: Subject, seen: Register, now: Register) -> Bool {
  match subject {
    :building => now.details == seen.details
    :wall(id) => is_same_wall(id, seen, now)
    :figure(wall, band) => is_same_band(wall, band, seen, now)
    :pair(id) => is_same_pair(id, seen, now)
    :design(id) => is_same_design(id, seen, now)
    :all_walls => now.walls == seen.walls
    :all_figures(band) => has_same_figures(band, seen, now)
  }
}

proof fn untouched_stays(before: Register, next: Entry, later: Register, subject: Subject) {
  require before.followed_by(next) == later

  claim if subjects.touched_by(before, next.change) returns touched {
    touched.has(subject) or is_same(subject, before, later)
  }
}

proof fn view_outlasts(before: Register, next: Entry, later: Register, change: Change) {
  require before.followed_by(next) == later
  require known_to_outdate(before, next.change, intent_of(change)) == false

  claim is_as_seen(change, before, later)

  prove every subject in subjects.relied_on_by(intent_of(change)) {
    is_same(subject, before, later)
  } by {
    untouched_stays(before, next, later, subject)
  }
}

proof fn views_chain(change: Change, first: Register, second: Register, third: Register) {
  require is_as_seen(change, first, second) and is_as_seen(change, second, third)

  claim is_as_seen(change, first, third)
}

proof fn view_lasts(entries: [Entry], version: Int, count: Int, change: Change) {
  require 0 <= version <= count <= entries.size and are_numbered(entries)
  require stage(entries, count) is not none
  require every i in 0..entries.size { not stops(entries, i, version, intent_of(change)) }

  claim if stage(entries, version) is some(seen) and stage(entries, count) is some(later) {
    is_as_seen(change, seen, later)
  }

  if count > version
      and stage(entries, version) is some(seen)
      and stage(entries, count - 1) is some(before)
      and stage(entries, count) is some(later) {
    view_lasts(entries, version, count - 1, change)
    view_outlasts(before, entries[count - 1], later, change)
    views_chain(change, seen, before, later)
  }
}

proof fn view_stays(entries: [Entry], version: Int, change: Change) {
  require 1 <= version <= entries.size and are_numbered(entries)
  require every i in 0..entries.size { not stops(entries, i, version, intent_of(change)) }
  require every count in 0..=entries.size { stage(entries, count) is not none }

  claim has_stayed_as_seen(entries, version, change)

  prove every count in version..=entries.size {
    stage(entries, version) is some(seen)
      and stage(entries, count) is some(later)
      and is_as_seen(change, seen, later)
  } by {
    view_lasts(entries, version, count, change)
  }
}

proof fn last_is_newest(entries: [Entry], version: Int, form: Intent, shown: [Line]) {
  require are_numbered(entries) and version <= entries.size
  require shown.map(line => line.stamp)
    == range_list(0, entries.size)
      .filter(i => stops(entries, i, version, form))
      .map(i => entries[i].stamp)

  spec last_read = shown.last()?.stamp.number else version
  claim version <= last_read <= entries.size
  claim every i in 0..entries.size { not stops(entries, i, last_read, form) }
}

proof fn form_covers(before: Register, theirs: Change, change: Change, form: Intent) {
  require can_send(form, change)

  claim if known_to_outdate(before, theirs, form) returns some(false) {
    known_to_outdate(before, theirs, intent_of(change)) == false
  }
}
