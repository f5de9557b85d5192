import ../share/readings { Reading }
import ./checks
import ./entry {
  Adoption, BuildingDetails, Change, DesignDetails, Entry, Recording, Split, WallDetails,
}
import ./register { Register }
import ./testing/histories { append, history_of }
import ./testing/mills { reading }
import ./testing/spellings { Gap, TypedName, Unseen, spelled }

// ## Characters
// The proofs take `key_of` and `has_direction_control` on trust, so these go through the characters
// one by one. The later planes have no space or control character.

fn characters() -> List<Char> {
  List.filled_by(0x10000, code => code).filter_map(code => Char.of(code))
}

test "each character counts as a space, as nothing, or as something to see" {
  set_time_limit(2m)
  for c in characters() {
    (code, within, alone) = (Int(c), key_of("1{c}2"), key_of("{c}"))
    if c.is_space() or code == 0x2800 {
      expect (within, alone) == ("1 2", "")
    } else if code < 0x20 or 0x7f <= code <= 0x9f or unicode.is_default_ignorable(c) {
      expect (within, alone) == ("12", "")
    } else {
      expect within != "1 2" and within != "12" and alone != ""
    }
  }
}

test "just nine characters are direction controls" {
  expect characters().filter(c => has_direction_control("a{c}b")).map(c => Int(c))
    == [0x202a, 0x202b, 0x202c, 0x202d, 0x202e, 0x2066, 0x2067, 0x2068, 0x2069]
}

// ## The text in an entry

test "a wall type's name is refused just if it reads as another's does, however each was typed" (
  first: TypedName,
  second: TypedName,
) {
  var entries = history_of([])
  append(edit entries, :wall_added(spelled(first)))
  details = spelled(second)
  changes: List<Change> = [
    :wall_added(details),
    :wall_edited(1, details, "Why"),
    :wall_split(Split { source: 1, details, pairs: [1], reason: "Why" }),
  ]

  for change in changes {
    expect fits(entries, change) == (first.map(it => it.word) != second.map(it => it.word))
  }
}

test "a design's name is refused just if it reads as that of another that isn't withdrawn" (
  first: TypedName,
  second: TypedName,
  is_withdrawn: Bool,
) {
  var entries = history_of([:adopt(1, :ghz_5), :record_design(:ghz_5, false)])
  (taken, details) = (design_named(first), design_named(second))
  append(edit entries, :design_recorded(Recording { details: taken, bands: [:ghz_5] }))
  if is_withdrawn { append(edit entries, :design_withdrawn(2, "Why")) }
  is_free = is_withdrawn or first.map(it => it.word) != second.map(it => it.word)
  expect fits(entries, :design_recorded(Recording { details, bands: [:ghz_5] })) == is_free
  expect fits(entries, :design_corrected(1, details, "Why")) == is_free
}

fn design_named(name: TypedName) -> DesignDetails {
  DesignDetails { name: spelled(name).name, access_points: 9 }
}

test "a direction control is refused in a wall type's or a design's name, and nowhere else" {
  entries = history_of([:adopt(1, :ghz_5), :record_design(:ghz_5, false)])
  (start, end) = each(("", "Stone"), ("St", "one"), ("Stone", ""))
  for c in "\u{202a}\u{202b}\u{202c}\u{202d}\u{202e}\u{2066}\u{2067}\u{2068}\u{2069}".chars {
    name: Text = "{start}{c}{end}"
    (wall, plan) = (WallDetails { name }, DesignDetails { name, access_points: 9 })
    namings: List<Change> = [
      :wall_added(wall),
      :wall_edited(1, wall, "Why"),
      :wall_split(Split { source: 1, details: wall, pairs: [1], reason: "Why" }),
      :design_recorded(Recording { details: plan, bands: [:ghz_5] }),
      :design_corrected(1, plan, "Why"),
    ]

    expect not namings.any(change => fits(entries, change))
    expect fits(entries, :building_edited(BuildingDetails { name, client: name }, name))
    expect fits(entries, :pair_added(1, Reading { ..reading(-70), place: name, note: name }))
    expect fits(entries, :wall_added(WallDetails { name: "Stone", construction: name }))
  }
}

test "a wall type's name has something to see" (gap: Gap, unseen: Unseen) {
  details = WallDetails { name: "\u{200b}{gap.text}{unseen.text}" }
  expect not fits(history_of([]), :wall_added(details))
}

type Piece = gap(Gap) | unseen(Unseen) | letter | ideograph | emoji
type Pieces = List<Piece> where it.size <= 4

// This gets past the types, which only refuse spaces.
fn text_of(pieces: Pieces) -> Text {
  "\u{2060}"
    + pieces
      .map(piece => Text(match piece {
        :gap(gap) => gap.text
        :unseen(unseen) => unseen.text
        :letter => "x"
        :ideograph => "壁"
        :emoji => "👍"
      }))
      .join("")
}

test "a reason is refused just if it has nothing to read" (pieces: Pieces) {
  (entries, reason) =
    (history_of([:set_aside(2), :adopt(1, :ghz_5), :record_design(:ghz_5, false)]), text_of(pieces))
  details = WallDetails { name: "Stone" }
  changes: List<Change> = [
    :building_edited(BuildingDetails { name: "Shed" }, reason),
    :wall_edited(1, details, reason),
    :wall_split(Split { source: 1, details, pairs: [1], reason }),
    :pair_corrected(1, reading(-70), reason),
    :pair_set_aside(1, reason),
    :pair_counted_again(2, reason),
    :pair_moved(1, 2, reason),
    :figure_adopted(Adoption { wall: 1, band: :ghz_6, loss: 9, basis: [], reason }),
    :design_corrected(1, DesignDetails { name: "Plan", access_points: 9 }, reason),
    :design_withdrawn(1, reason),
  ]

  for change in changes {
    expect fits(entries, change) == pieces.any(it => it is :letter | :ideograph | :emoji)
  }
}

test "a place or a building's name is refused just if a wall type's name would be" (
  pieces: Pieces,
) {
  (entries, text) = (history_of([]), text_of(pieces))
  (details, placed) = (BuildingDetails { name: text }, Reading { ..reading(-70), place: text })
  is_a_name = fits(entries, :wall_added(WallDetails { name: text }))
  expect is_a_name == pieces.any(it => it is not :gap(_) | :unseen(_))
  expect fits([], :building_added(details)) == is_a_name
  expect fits(entries, :building_edited(details, "Why")) == is_a_name
  expect fits(entries, :pair_added(1, placed)) == is_a_name
  expect fits(entries, :pair_corrected(1, placed, "Why")) == is_a_name
}

test "an optional field may have nothing to see" (pieces: Pieces) {
  (entries, text) = (history_of([]), text_of(pieces))
  expect fits([], :building_added(BuildingDetails { name: "Shed", client: text, address: text }))
  expect fits(entries, :wall_added(WallDetails { name: "Stone", construction: text }))
  expect fits(entries, :pair_added(1, Reading { ..reading(-70), note: text }))
}

fn fits(entries: [Entry], change: Change) -> Bool {
  checks.check_fits(Register.after(entries), change) catch _ { return false }
  true
}
