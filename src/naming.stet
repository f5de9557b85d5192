// Corrections of people's names.
import calls
import ./entry { Reason, Stamp }
import ./outdated

// Each person's corrections are numbered from 1. The stamp's author is the lead who made it.
pub data NameCorrection { stamp: Stamp, was: Text, now: Text, reason: Reason }

// A correction as Team shows it. `lead` is the present name of whoever made it.
pub data ListedCorrection {
  key number: Int,
  lead: Text,
  at: Moment,
  was: Text,
  now: Text,
  reason: Text,
}

// The person whom a lead was looking at, and the number and time of the last correction that they
// were shown. The number is 0 if there was none.
pub data ViewedName { person: Text, version: Int = 0, at: Moment = Moment.epoch() }

pub fn ViewedName.new(person: Str, shown: [ListedCorrection]) -> ViewedName {
  last = shown.last() else return ViewedName { person }
  ViewedName { person, version: last.number, at: last.at }
}

// This goes by the corrections since the view, so it notices one even if another has undone it.
pub fn check_view(corrections: [ListedCorrection], viewed: ViewedName) {
  if viewed.version != 0
      and not corrections.any(it => it.number == viewed.version and it.at == viewed.at) {
    fail calls.invalid(outdated.mismatch)
  }

  if corrections.last() is some(newest) and newest.number != viewed.version {
    deed = "corrected “{newest.was}” to “{newest.now}”"
    fail calls.invalid("Not saved. Since you opened this, {newest.lead} has {deed}.")
      .with_code("outdated_view")
  }
}
