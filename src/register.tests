// These tests make up histories, and look for the harms that the register is there to prevent.
import ./checks
import ./entry { Author, Change, Split }
import ./outdated
import ./survey { reading }

// The ids are few, so that steps often meet.
type Few = Int where 1 <= it <= 3

type Step =
  | add(wall: Few, band: Band)
  | correct(pair: Few, band: Band)
  | set_aside(pair: Few)
  | count_again(pair: Few)
  | move(pair: Few, to: Few)
  | split(pair: Few)
  | rename(wall: Few)
  | adopt(wall: Few, band: Band)

fn change_for(current: Register, step: Step) -> Change {
  details = WallDetails { name: "Wall {current.version}" }
  far = readings.Db(-41 - current.version % 50)
  match step {
    :add(wall, band) => :pair_added(WallId(wall), reading(far, band: band))
    :correct(pair, band) => :pair_corrected(PairId(pair), reading(far, band: band), "Why")
    :set_aside(pair) => :pair_set_aside(PairId(pair), "Why")
    :count_again(pair) => :pair_counted_again(PairId(pair), "Why")
    :move(pair, to) => :pair_moved(PairId(pair), WallId(to), "Why")
    :split(pair) => {
      source = current.pair(PairId(pair)).wall
      :wall_split(Split { source, details, pairs: [PairId(pair)], reason: "Why" })
    }
    :rename(wall) => :wall_edited(WallId(wall), details, "Why")
    :adopt(wall, band) => {
      basis = current.counted(WallId(wall), band)
      :figure_adopted(Adoption { wall: WallId(wall), band, loss: 5, basis, reason: "Why" })
    }
  }
}

fn append(edit entries: List<Entry>, change: Change) {
  author = Author { id: "", name: "Author {entries.size}" }
  entries.push(Entry {
    stamp: Stamp { number: entries.size + 1, author, at: Moment.epoch() },
    change,
  })
}

// This begins with two walls and three pairs, and skips any step that the server would refuse.
fn history_of(steps: [Step]) -> List<Entry> {
  var entries = List<Entry>()
  for name in ["A", "B"] { append(edit entries, :wall_added(WallDetails { name })) }
  opening: List<Step> = [:add(1, :ghz_5), :add(1, :ghz_2_4), :add(2, :ghz_5)]
  for step in opening + steps {
    current = Register.after(entries)
    change = change_for(current, step)
    checks.check_fits(current, change) catch _ { continue }
    append(edit entries, change)
  }

  entries
}

test "no edit is accepted if what its author saw of its subject is no longer so" (
  earlier: List<Step>,
  unseen: Step,
) {
  (seen, entries) = (Register.after(history_of(earlier)), history_of(earlier + [unseen]))
  current = Register.after(entries)
  for id in 1..=3 {
    if is_accepted(entries, seen, :correct(id, :ghz_6)) {
      expect seen.pair(PairId(id)) == current.pair(PairId(id))
    }
  }

  for id in 1..=2 {
    wall = WallId(id)
    if is_accepted(entries, seen, :rename(id)) { expect seen.wall(wall) == current.wall(wall) }
    for band in Band.all {
      if not is_accepted(entries, seen, :adopt(id, band)) { continue }
      expect seen.wall(wall) == current.wall(wall)
      expect seen.counted(wall, band) == current.counted(wall, band)
      expect seen.figure(wall, band) == current.figure(wall, band)
    }
  }
}

test "whatever is done to a pair stops every other edit of it from the view before" (
  earlier: List<Step>,
  unseen: Step,
  id: Few,
) {
  (seen, entries) = (Register.after(history_of(earlier)), history_of(earlier + [unseen]))
  if seen.pair(PairId(id)) == Register.after(entries).pair(PairId(id)) { return }
  edits: List<Step> = [:set_aside(id), :count_again(id), :move(id, 1), :split(id)]
  expect not edits.any(step => is_accepted(entries, seen, step))
}

test "a view that's up to date is never refused" (steps: List<Step>, next: Step) {
  entries = history_of(steps)
  expect is_accepted(entries, Register.after(entries), next)
}

fn is_accepted(entries: [Entry], seen: Register, step: Step) -> Bool {
  outdated.check_view(entries, seen.version, change_for(seen, step)) catch _ { return false }
  true
}

test "each pair counts in exactly one place, unless it's set aside" (steps: List<Step>) {
  current = Register.after(history_of(steps))
  counted =
    current.walls.flat_map(wall => Band.all.flat_map(band => current.counted(wall.id, band)))
  for pair in current.pairs {
    expected = if pair.aside_reason is none { 1 } else { 0 }
    expect counted.count(it => it.pair == pair.id) == expected
  }
}
