// Corrections of people's names. A saved entry keeps the name that its author had, and is given
// the corrected one as it's read.
import calls
import ./entry { Author, Entry, Reason, Stamp }
import ./outdated

// Each person's corrections are numbered from 1. The stamp's author is the lead who made it.
pub data NameCorrection { stamp: Stamp, was: Text, now: Text, reason: Reason }

// ## Reading

// The name that someone's corrections had given them before `end`, or by now if that's none. Like
// a past date's entries, this stops at the first that's too late.
pub fn corrected_name(corrections: [NameCorrection], end: Moment?) -> Text? {
  count = corrections.find_where(it => end is some(moment) and it.stamp.at >= moment) else corrections.size
  corrections[..count].last()?.now
}

// The names that have been corrected, by user id. The samples' made-up people have no account, so
// they're never here.
pub type Names = Map<Text, Text>

pub fn name_of(author: Author, names: Names) -> Text { names.get(author.id) else author.name }

pub fn renamed(take entries: List<Entry>, names: Names) -> List<Entry> {
  if names.is_empty() { return entries }
  for edit next in entries {
    rename(edit next.stamp, names)
    if edit next.change is :figure_adopted(adoption) {
      for edit evidence in adoption.basis {
        rename(edit evidence.taken, names)
        if edit evidence.corrected is some(stamp) { rename(edit stamp, names) }
      }
    }
  }

  entries
}

fn rename(edit stamp: Stamp, names: Names) {
  if names.get(stamp.author.id) is some(name) { stamp.author.name = name }
}

// ## Correcting

// A correction as Team shows it. `lead` is the present name of whoever made it.
pub data ListedCorrection {
  key number: Int,
  lead: Text,
  at: Moment,
  was: Text,
  now: Text,
  reason: Text,
}

// The person whom a lead was looking at, and the number and time of the last correction that they
// were shown. The number is 0 if there was none.
pub data ViewedName { person: Text, version: Int = 0, at: Moment = Moment.epoch() }

pub fn ViewedName.new(person: Str, shown: [ListedCorrection]) -> ViewedName {
  last = shown.last() else return ViewedName { person }
  ViewedName { person, version: last.number, at: last.at }
}

// This goes by the corrections since the view, so it notices one even if another has undone it.
pub fn check_view(corrections: [ListedCorrection], viewed: ViewedName) {
  if viewed.version != 0
      and not corrections.any(it => it.number == viewed.version and it.at == viewed.at) {
    fail calls.invalid(outdated.mismatch)
  }

  if corrections.last() is some(newest) and newest.number != viewed.version {
    deed = "corrected “{newest.was}” to “{newest.now}”"
    fail calls.invalid("Not saved. Since you opened this, {newest.lead} has {deed}.")
      .with_code("outdated_view")
  }
}
