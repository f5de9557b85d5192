// Corrections of people's names. A saved entry keeps the name that its author had, and is given
// the corrected one as it's read.
import calls
import json { Json }
import ../share/viewed_name { ViewedName }
import ./entry { Adoption, Author, Entry, Evidence, Reason, Stamp }
import ./outdated

// Each person's corrections are numbered from 1. The stamp's author is the lead who made it.
pub data NameCorrection { stamp: Stamp, was: Text, now: Text, reason: Reason }

// Team shows leads the whole of each, so a field that's added above is sent to them too.
pub NameCorrection is Json

// ## Reading

// The name that someone's corrections had given them before `end`, or by now if that's none. Like
// a past date's entries, this stops at the first that's too late.
pub fn corrected_name(corrections: [NameCorrection], end: Moment?) -> Text? {
  // If they were all made in time, it's the last one's.
  claim if every it in corrections {
    if end is some(moment) { it.stamp.at < moment }
  } {
    result == corrections.last()?.now
  }

  count = corrections.find_where(it => end is some(moment) and it.stamp.at >= moment)
    else corrections.size
  corrections[..count].last()?.now
}

// No correction that's dated from some moment on alters the name that's shown before that moment.
pub proof fn past_names_stay(corrections: [NameCorrection], made: Size, moment: Moment) {
  require made <= corrections.size
  require every i in made..corrections.size { corrections[i].stamp.at >= moment }

  claim corrected_name(corrections, moment) == corrected_name(corrections[..made], moment)
}

// The names that have been corrected, by user id. The samples' made-up people have no account, so
// they're never here.
pub type Names = Map<Text, Text>

pub fn name_of(author: Author, names: Names) -> Text { names.get(author.id) else author.name }

spec fn is_restamped(was: Stamp, now: Stamp, names: Names) -> Bool {
  now == Stamp {
    ..was,
    author: Author { ..was.author, name: names.get(was.author.id) else was.author.name },
  }
}

// The two differ in nothing but the names that have been corrected.
spec fn is_renamed(was: Entry, now: Entry, names: Names) -> Bool {
  is_restamped(was.stamp, now.stamp, names) and match (was.change, now.change) {
    (:figure_adopted(saved), :figure_adopted(shown)) => shown
        == Adoption { ..saved, basis: shown.basis }
      and shown.basis.size == saved.basis.size
      and every i, pair in saved.basis { is_same_evidence(pair, shown.basis[i], names) }
    else => now.change == was.change
  }
}

spec fn is_same_evidence(was: Evidence, now: Evidence, names: Names) -> Bool {
  now.pair == was.pair
    and now.reading == was.reading
    and is_restamped(was.taken, now.taken, names)
    and match (was.corrected, now.corrected) {
      (some(saved), some(shown)) => is_restamped(saved, shown, names)
      else => now.corrected == was.corrected
    }
}

pub fn renamed(take entries: List<Entry>, names: Names) -> List<Entry> {
  // Every figure, reading, number and time is as it was saved, and so is whose each entry is.
  claim result.size == (old entries).size
  claim every i, was in old entries { is_renamed(was, result[i], names) }

  if names.is_empty() { return entries }
  for edit next in entries { rename_entry(edit next, names) }
  entries
}

fn rename_entry(edit next: Entry, names: Names) {
  claim is_renamed(old next, next, names)

  rename(edit next.stamp, names)
  if edit next.change is :figure_adopted(adoption) { rename_basis(edit adoption.basis, names) }
}

fn rename_basis(edit basis: List<Evidence>, names: Names) {
  claim basis.size == (old basis).size
  claim every i, was in old basis { is_same_evidence(was, basis[i], names) }

  for edit evidence in basis {
    rename(edit evidence.taken, names)
    if edit evidence.corrected is some(stamp) { rename(edit stamp, names) }
  }
}

fn rename(edit stamp: Stamp, names: Names) {
  if names.get(stamp.author.id) is some(name) { stamp.author.name = name }
}

// ## Correcting

pub fn view_of(person: Str, shown: [NameCorrection]) -> ViewedName {
  last = shown.last() else return ViewedName { person }
  ViewedName { person, version: last.stamp.number, at: last.stamp.at }
}

// This goes by the corrections since the view, so it notices one even if another has undone it.
pub fn check_view(corrections: [NameCorrection], viewed: ViewedName) {
  // A view passes just if it's of the last correction, or there's none and it saw none.
  claim succeeds
    == (viewed.version == corrections.size
      and if corrections.last() is some(last) { viewed.at == last.stamp.at })

  unseen_count = viewed.unseen_count(corrections.map(it => it.stamp.at))
    else fail calls.invalid(outdated.mismatch)

  if unseen_count > 0 and corrections.last() is some(newest) {
    deed = "corrected “{newest.was}” to “{newest.now}”"
    fail calls.invalid("Not saved. Since you opened this, {newest.stamp.author.name} has {deed}.")
      .with_code("outdated_view")
  }
}
