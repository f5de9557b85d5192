// Choosing a point in a register's past.
import ./entry { Entry }

// The page turns a date into the moment when it ends, since only the page knows the reader's zone.
pub type AsOf = now | before(moment: Moment) | after_entry(number: Int)

// The entries that had been made by then.
pub fn entries_by(entries: [Entry], point: AsOf) -> [Entry] {
  from entries

  match point {
    :now => entries
    :before(moment) => entries[..count_before(entries, moment)]
    :after_entry(number) => entries[..number.clamp(0, entries.size)]
  }
}

// This stops at the first entry that's too late, and doesn't pick out the rest by their times. So
// even if the server's clock was once set back, the result is a register that really existed.
fn count_before(entries: [Entry], moment: Moment) -> Int {
  claim 0 <= result <= entries.size
  claim every i in 0..result { entries[i].stamp.at < moment }
  claim if result < entries.size { entries[result].stamp.at >= moment }

  entries.find_where(it => it.stamp.at >= moment) else entries.size
}
