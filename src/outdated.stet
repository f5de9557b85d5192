// Refusing an edit that was made from an outdated view. This goes by the entries since that view,
// and not by values, so it notices a change even if another has undone it.
import calls
import ./entry { Change, Entry }
import ./lines { Line }
import ./subjects { Intent }

// The entries after number `version` that outdate a form for this intent, oldest first.
pub fn newer_lines(entries: [Entry], version: Int, intent: Intent) -> List<Line> {
  lines.of(entries, (before, next) => {
    next.stamp.number > version and subjects.outdates(before, next.change, intent)
  })
}

pub fn check_view(entries: [Entry], version: Int, change: Change) {
  // A page can be ahead of the register if a backup has been restored.
  if not (1 <= version <= entries.size) {
    fail calls.invalid("This page doesn't match the register. Reload it, and try again.")
  }

  newer = newer_lines(entries, version, subjects.intent_of(change))
  newest = newer.last() else return
  fail calls.invalid(
    "Not saved. Since you opened this, {newest.stamp.author.name} has {newest.deed}."
  ).with_code("outdated_view")
}
