// These tests make up histories, and look for the harms that the register is there to prevent.
import ./checks
import ./entry { Author, Change, Split }
import ./outdated
import ./shifts
import ./subjects
import ./testing/mills { reading }

// The ids are few, so that steps often meet.
pub type Few = Int where 1 <= it <= 3

type Step =
  | add(wall: Few, band: Band)
  | correct(pair: Few, band: Band)
  | set_aside(pair: Few)
  | count_again(pair: Few)
  | move(pair: Few, to: Few)
  | split(pair: Few)
  | rename(wall: Few)
  | adopt(wall: Few, band: Band)
  | add_wall
  | edit_building
  | record_design(band: Band, is_past: Bool)
  | correct_design(design: Few)
  | withdraw_design(design: Few)

fn change_for(current: Register, step: Step) -> Change {
  details = WallDetails { name: "Wall {current.version}" }
  far = readings.Db(-41 - current.version % 50)
  match step {
    :add(wall, band) => :pair_added(WallId(wall), reading(far, band: band))
    :correct(pair, band) => :pair_corrected(PairId(pair), reading(far, band: band), "Why")
    :set_aside(pair) => :pair_set_aside(PairId(pair), "Why")
    :count_again(pair) => :pair_counted_again(PairId(pair), "Why")
    :move(pair, to) => :pair_moved(PairId(pair), WallId(to), "Why")
    :split(pair) => {
      source = current.pair(PairId(pair)).wall
      :wall_split(Split { source, details, pairs: [PairId(pair)], reason: "Why" })
    }
    :rename(wall) => :wall_edited(WallId(wall), details, "Why")
    :adopt(wall, band) => {
      basis = current.counted(WallId(wall), band)
      :figure_adopted(Adoption { wall: WallId(wall), band, loss: -far, basis, reason: "Why" })
    }
    :add_wall => :wall_added(details)
    :edit_building => :building_edited(BuildingDetails { name: details.name }, "Why")
    :record_design(band, is_past) => :design_recorded(Recording {
      details: DesignDetails { name: details.name, access_points: 9 },
      bands: [band],
      past: if is_past { PastPoint { entry: current.version - 1 } } else { none },
    })
    :correct_design(id) =>
      :design_corrected(DesignId(id), DesignDetails { name: details.name, access_points: 9 }, "Why")
    :withdraw_design(id) => :design_withdrawn(DesignId(id), "Why")
  }
}

fn append(edit entries: List<Entry>, change: Change) {
  author = Author { id: "", name: "Author {entries.size}" }
  entries.push(Entry {
    stamp: Stamp { number: entries.size + 1, author, at: Moment.epoch() },
    change,
  })
}

// This begins with two walls and three pairs, and skips any step that the server would refuse.
fn history_of(steps: [Step]) -> List<Entry> {
  var entries = List<Entry>()
  for name in ["A", "B"] { append(edit entries, :wall_added(WallDetails { name })) }
  opening: List<Step> = [:add(1, :ghz_5), :add(1, :ghz_2_4), :add(2, :ghz_5)]
  for step in opening + steps {
    current = Register.after(entries)
    change = change_for(current, step)
    checks.check_fits(current, change) catch _ { continue }
    append(edit entries, change)
  }

  entries
}

test "no edit is accepted if what its author saw of its subject is no longer so" (
  earlier: List<Step>,
  unseen: List<Step>,
) {
  (seen, entries) = (Register.after(history_of(earlier)), history_of(earlier + unseen))
  current = Register.after(entries)
  for id in 1..=3 {
    if is_accepted(entries, seen, :correct(id, :ghz_6)) {
      expect seen.pair(PairId(id)) == current.pair(PairId(id))
    }
  }

  for id in 1..=2 {
    wall = WallId(id)
    if is_accepted(entries, seen, :rename(id)) { expect seen.wall(wall) == current.wall(wall) }
    for band in Band.all {
      if not is_accepted(entries, seen, :adopt(id, band)) { continue }
      expect seen.wall(wall) == current.wall(wall)
      expect seen.counted(wall, band) == current.counted(wall, band)
      expect seen.figure(wall, band) == current.figure(wall, band)
    }
  }
}

test "whatever is done to a pair stops every other edit of it from the view before" (
  earlier: List<Step>,
  unseen: List<Step>,
  id: Few,
) {
  (seen, entries) = (Register.after(history_of(earlier)), history_of(earlier + unseen))
  if seen.pair(PairId(id)) == Register.after(entries).pair(PairId(id)) { return }
  edits: List<Step> = [:set_aside(id), :count_again(id), :move(id, 1), :split(id)]
  expect not edits.any(step => is_accepted(entries, seen, step))
}

// The parts of a register that someone goes by when they make a change.
data Sight {
  details: BuildingDetails? = none,
  wall: (Wall?, Int) = (none, 0),
  walls: List<Wall> = [],
  pairs: List<Pair> = [],
  figures: List<Figure> = [],
  design: Design? = none,
}

fn Sight.new(shown: Register, change: Change) -> Sight {
  match change {
    :building_added(_) | :wall_added(_) => Sight {}
    :building_edited(_, _) => Sight { details: shown.details }
    :wall_edited(id, _, _) | :pair_added(id, _) => Sight { wall: with_split_count(shown, id) }
    :wall_split(split) => Sight {
      wall: with_split_count(shown, split.source),
      pairs: shown.pairs.filter(it => it.wall == split.source),
      figures: shown.figures.filter(it => it.adoption.wall == split.source),
    }
    :pair_corrected(id, _, _) | :pair_set_aside(id, _) | :pair_counted_again(id, _) => Sight {
      pairs: [shown.pair(id)],
    }
    :pair_moved(id, to, _) => Sight { pairs: [shown.pair(id)], wall: with_split_count(shown, to) }
    :figure_adopted(Adoption { wall, band, .. }) => Sight {
      wall: with_split_count(shown, wall),
      pairs: shown.pairs.filter(it => it.wall == wall and it.reading.band == band),
      figures: shown.figures.filter(it => it.adoption.wall == wall and it.adoption.band == band),
    }
    :design_recorded(recording) if recording.past is not none => Sight {}
    :design_recorded(recording) => Sight {
      walls: shown.walls,
      figures: shown.figures.filter(it => recording.bands.has(it.adoption.band)),
    }
    :design_corrected(id, _, _) | :design_withdrawn(id, _) => Sight {
      design: shown.designs.first_where(it => it.id == id),
    }
  }
}

fn with_split_count(shown: Register, id: WallId) -> (Wall?, Int) {
  (shown.walls.first_where(it => it.id == id), shown.walls.count(it => it.split_from == id))
}

fn every_step() -> List<Step> {
  var steps: List<Step> = [:add_wall, :edit_building]
  few: List<Few> = [1, 2, 3]
  for id in few {
    steps += [:set_aside(id), :count_again(id), :split(id), :rename(id)]
    steps += [:correct_design(id), :withdraw_design(id)]
    for to in few { steps.push(:move(id, to)) }
    for band in Band.all {
      steps += [:add(id, band), :correct(id, band), :adopt(id, band)]
    }
  }

  for band in Band.all {
    steps += [:record_design(band, false), :record_design(band, true)]
  }

  steps
}

type Steps = List<Step> where it.size <= 12

test "each edit is stopped by, and is shown, just the entries that altered what it goes by" (
  earlier: Steps,
  unseen: Steps,
) {
  (seen, entries) = (Register.after(history_of(earlier)), history_of(earlier + unseen))
  stages = List.filled_by(entries.size + 1, count => Register.after(entries[..count]))
  for step in every_step() {
    change = change_for(seen, step)
    var altering = List<Int>()
    for number in seen.version + 1..=entries.size {
      if Sight(stages[number], change) != Sight(stages[number - 1], change) {
        altering.push(number)
      }
    }

    shown = outdated.newer_lines(entries, seen.version, subjects.intent_of(change))
    expect shown.map(line => line.stamp.number) == altering
    expect is_accepted(entries, seen, step) == altering.is_empty()
  }
}

test "a view that's up to date is never refused" (steps: List<Step>, next: Step) {
  entries = history_of(steps)
  expect is_accepted(entries, Register.after(entries), next)
}

fn is_accepted(entries: [Entry], seen: Register, step: Step) -> Bool {
  outdated.check_view(entries, seen.version, change_for(seen, step)) catch _ { return false }
  true
}

test "each pair counts in exactly one place, unless it's set aside" (steps: List<Step>) {
  current = Register.after(history_of(steps))
  counted =
    current.walls.flat_map(wall => Band.all.flat_map(band => current.counted(wall.id, band)))
  for pair in current.pairs {
    expected = if pair.aside_reason is none { 1 } else { 0 }
    expect counted.count(it => it.pair == pair.id) == expected
  }
}

test "each figure that has changed is listed, under a name that leads to its earlier value" (
  earlier: Steps,
  later: Steps,
) {
  (then, now) = (Register.after(history_of(earlier)), Register.after(history_of(earlier + later)))
  found = shifts.adopted_between(then, now)
  expect found.changed.all(it => it.was != it.now) and found.unchanged.all(it => it.was == it.now)
  listed = found.changed + found.unchanged
  for wall in now.walls {
    for band in Band.all {
      has_changed = now.figure(wall.id, band) != then.figure(wall.id, band)
      expect listed.count(it => it.wall == wall.id and it.band == band)
        == if has_changed { 1 } else { 0 }
    }
  }

  for shift in listed {
    name = shift.origin?.name else shift.wall_name
    row = then.walls.first_where(it => it.details.name == name)
    expect shift.was
      == if row is some(wall) { then.figure(wall.id, shift.band)?.adoption.loss } else { none }
    expect shift.now == now.figure(shift.wall, shift.band)?.adoption.loss
  }
}

pub table Gap | text: Str {
  space       | " "
  two_spaces  | "  "
  no_break    | "\u{a0}"
  new_line    | "\n"
  braille     | "\u{2800}"
}

pub table Unseen | text: Str {
  nothing        | ""
  zero_width     | "\u{200b}"
  soft_hyphen    | "\u{ad}"
  direction      | "\u{200e}"
  control        | "\u{1}"
  delete         | "\u{7f}"
}

// One way to type or paste a word.
pub data Typed { word: Few, is_upper: Bool, unseen: Unseen, gap: Gap }

pub type TypedName = List<Typed> where 1 <= it.size <= 3

pub fn spelled(name: TypedName) -> WallDetails {
  words = name.map(it => {
    "{if it.is_upper { "W" } else { "w" }}{it.unseen.text}{it.word}{it.gap.text}{it.unseen.text}"
  })

  WallDetails { name: words.join("") }
}

test "a name is refused just if it reads as another's does, however each was typed" (
  first: TypedName,
  second: TypedName,
) {
  var entries = history_of([])
  append(edit entries, :wall_added(spelled(first)))
  details = spelled(second)
  changes: List<Change> = [
    :wall_added(details),
    :wall_edited(1, details, "Why"),
    :wall_split(Split { source: 1, details, pairs: [1], reason: "Why" }),
  ]

  for change in changes {
    expect fits(entries, change) == (first.map(it => it.word) != second.map(it => it.word))
  }
}

test "so is a design's, unless the other has been withdrawn" (
  first: TypedName,
  second: TypedName,
  is_withdrawn: Bool,
) {
  var entries = history_of([:adopt(1, :ghz_5), :record_design(:ghz_5, false)])
  (taken, details) = (design_named(first), design_named(second))
  append(edit entries, :design_recorded(Recording { details: taken, bands: [:ghz_5] }))
  if is_withdrawn { append(edit entries, :design_withdrawn(2, "Why")) }
  is_free = is_withdrawn or first.map(it => it.word) != second.map(it => it.word)
  expect fits(entries, :design_recorded(Recording { details, bands: [:ghz_5] })) == is_free
  expect fits(entries, :design_corrected(1, details, "Why")) == is_free
}

fn design_named(name: TypedName) -> DesignDetails {
  DesignDetails { name: spelled(name).name, access_points: 9 }
}

test "a direction control is refused in a wall type's or a design's name, and nowhere else" {
  entries = history_of([:adopt(1, :ghz_5), :record_design(:ghz_5, false)])
  (start, end) = each(("", "Stone"), ("St", "one"), ("Stone", ""))
  for c in "\u{202a}\u{202b}\u{202c}\u{202d}\u{202e}\u{2066}\u{2067}\u{2068}\u{2069}".chars {
    name: Text = "{start}{c}{end}"
    (wall, plan) = (WallDetails { name }, DesignDetails { name, access_points: 9 })
    namings: List<Change> = [
      :wall_added(wall),
      :wall_edited(1, wall, "Why"),
      :wall_split(Split { source: 1, details: wall, pairs: [1], reason: "Why" }),
      :design_recorded(Recording { details: plan, bands: [:ghz_5] }),
      :design_corrected(1, plan, "Why"),
    ]

    expect not namings.any(change => fits(entries, change))
    expect fits(entries, :building_edited(BuildingDetails { name, client: name }, name))
    expect fits(entries, :pair_added(1, Reading { ..reading(-70), place: name, note: name }))
    expect fits(entries, :wall_added(WallDetails { name: "Stone", construction: name }))
  }
}

test "a wall type's name has something to see" (gap: Gap, unseen: Unseen) {
  details = WallDetails { name: "\u{200b}{gap.text}{unseen.text}" }
  expect not fits(history_of([]), :wall_added(details))
}

type Piece = gap(Gap) | unseen(Unseen) | letter | ideograph | emoji
type Pieces = List<Piece> where it.size <= 4

// This gets past the types, which only refuse spaces.
fn text_of(pieces: Pieces) -> Text {
  "\u{2060}"
    + pieces
      .map(piece => Text(match piece {
        :gap(gap) => gap.text
        :unseen(unseen) => unseen.text
        :letter => "x"
        :ideograph => "壁"
        :emoji => "👍"
      }))
      .join("")
}

test "a reason is refused just if it has nothing to read" (pieces: Pieces) {
  (entries, reason) =
    (history_of([:set_aside(2), :adopt(1, :ghz_5), :record_design(:ghz_5, false)]), text_of(pieces))
  details = WallDetails { name: "Stone" }
  changes: List<Change> = [
    :building_edited(BuildingDetails { name: "Shed" }, reason),
    :wall_edited(1, details, reason),
    :wall_split(Split { source: 1, details, pairs: [1], reason }),
    :pair_corrected(1, reading(-70), reason),
    :pair_set_aside(1, reason),
    :pair_counted_again(2, reason),
    :pair_moved(1, 2, reason),
    :figure_adopted(Adoption { wall: 1, band: :ghz_6, loss: 9, basis: [], reason }),
    :design_corrected(1, DesignDetails { name: "Plan", access_points: 9 }, reason),
    :design_withdrawn(1, reason),
  ]

  for change in changes {
    expect fits(entries, change) == pieces.any(it => it is :letter | :ideograph | :emoji)
  }
}

test "a place or a building's name is refused just if a wall type's name would be" (
  pieces: Pieces,
) {
  (entries, text) = (history_of([]), text_of(pieces))
  (details, placed) = (BuildingDetails { name: text }, Reading { ..reading(-70), place: text })
  is_a_name = fits(entries, :wall_added(WallDetails { name: text }))
  expect is_a_name == pieces.any(it => it is not :gap(_) | :unseen(_))
  expect fits([], :building_added(details)) == is_a_name
  expect fits(entries, :building_edited(details, "Why")) == is_a_name
  expect fits(entries, :pair_added(1, placed)) == is_a_name
  expect fits(entries, :pair_corrected(1, placed, "Why")) == is_a_name
}

test "an optional field may have nothing to see" (pieces: Pieces) {
  (entries, text) = (history_of([]), text_of(pieces))
  expect fits([], :building_added(BuildingDetails { name: "Shed", client: text, address: text }))
  expect fits(entries, :wall_added(WallDetails { name: "Stone", construction: text }))
  expect fits(entries, :pair_added(1, Reading { ..reading(-70), note: text }))
}

fn fits(entries: [Entry], change: Change) -> Bool {
  checks.check_fits(Register.after(entries), change) catch _ { return false }
  true
}
