// Choosing a point in a register's past.
import calls
import ./entry { Day, Entry }
import ./register { Register }

// The page turns a date into the moment when it ends, since only the page knows the reader's zone.
pub type AsOf = now | before(moment: Moment) | after_entry(number: Int)

// The entries that had been made by then.
pub fn entries_by(entries: [Entry], point: AsOf) -> [Entry] {
  from entries

  claim result.is_prefix_of(entries) and if point is :now { result == entries }

  match point {
    :now => entries
    :before(moment) => entries[..count_before(entries, moment)]
    :after_entry(number) => entries[..number.clamp(0, entries.size)]
  }
}

// When the register stood like that. This is none for the present.
pub fn moment_of(entries: [Entry], point: AsOf) -> Moment? {
  match point {
    :now => none
    :before(moment) => moment
    :after_entry(_) => entries_by(entries, point).last()?.stamp.at else Moment.epoch()
  }
}

// This stops at the first entry that's too late, and doesn't pick out the rest by their times. So
// even if the server's clock was once set back, the result is a register that really existed.
fn count_before(entries: [Entry], moment: Moment) -> Int {
  claim 0 <= result <= entries.size
  claim every i in 0..result { entries[i].stamp.at < moment }
  claim if result < entries.size { entries[result].stamp.at >= moment }

  entries.find_where(it => it.stamp.at >= moment) else entries.size
}

// Whether an entry that's left out is dated before the moment. Either it or an earlier one then has
// the wrong time, and nothing says which, so the reader is warned.
pub fn is_in_doubt(entries: [Entry], point: AsOf) -> Bool {
  // With no warning, a moment has every entry that's dated before it, and no other.
  claim result != match point {
    :before(moment) => every i, next in entries {
      (i < entries_by(entries, point).size) == (next.stamp.at < moment)
    }
    :now | :after_entry(_) => true
  }

  :before(moment) = point else return false
  entries[count_before(entries, moment)..].any(it => it.stamp.at < moment)
}

// A design can only use a date whose register is certain, and has stopped changing.
pub fn check_settled(entries: [Entry], day: Day, now: Moment) {
  claim if succeeds {
    day.end <= now and not is_in_doubt(entries, :before(day.end))
  }

  // Time zones run from 14 hours ahead of UTC to 12 behind.
  if not (10h <= day.end - day.date.start_of_day() <= 36h) {
    fail calls.invalid("That date doesn't end then in any time zone.", field: "date")
  }

  if day.end > now {
    fail calls.invalid("Choose a date that has ended.", field: "date")
  }

  if is_in_doubt(entries, :before(day.end)) {
    fail calls.invalid(
      "The server's clock has been wrong, so that date is in doubt. Choose an entry instead.",
      field: "date",
    )
  }
}

// ## The past doesn't change
// In each of these, `entries[..made]` is an earlier state of the history, and the rest came later.

// Nothing that's recorded from some moment on alters the register as it stood before that moment.
// Nor does any later entry alter the register as it stood after an earlier one.
pub proof fn the_past_stays(entries: [Entry], made: Size, point: AsOf) {
  require made <= entries.size
  require match point {
    :now => false
    :before(moment) => every i in made..entries.size { entries[i].stamp.at >= moment }
    :after_entry(number) => number <= made
  }

  claim entries_by(entries, point) == entries_by(entries[..made], point)
  claim if Register.after(entries_by(entries[..made], point)) returns stood {
    if Register.after(entries_by(entries, point)) returns shown { shown == stood }
  }
}

// Once an entry has been made since a moment, that's so even if the server's clock is set back.
pub proof fn the_past_is_sealed(entries: [Entry], made: Size, moment: Moment) {
  require made <= entries.size and any i in 0..made { entries[i].stamp.at >= moment }

  claim entries_by(entries, :before(moment)) == entries_by(entries[..made], :before(moment))
}

// What's shown for a past moment is just what was shown as the present then.
pub proof fn the_past_was_the_present(entries: [Entry], made: Size, moment: Moment) {
  require made <= entries.size
  require every i, next in entries { (next.stamp.at < moment) == (i < made) }

  claim entries_by(entries, :before(moment)) == entries_by(entries[..made], :now)
  claim entries_by(entries, :after_entry(made)) == entries_by(entries[..made], :now)
}
