// These tests break each rule in `State.rules` on purpose. The mutations never do, so nothing else
// would notice if a rule were weakened or removed.
import server/scenarios
import ./entry { Adoption, DesignDetails, Evidence, PairId, Recording, Split, WallDetails }
import ./testing/mills { brick, reading }
import ./testing/spellings { TypedName, spelled }

const mill_house = BuildingDetails { name: "Mill House" }

// Lena is the lead, and Sam is a surveyor.
fn sample_state() -> State {
  var sample = State {}
  for name in ["lena", "sam"] { sample.names.put(name, name) }
  sample.buildings.put("mill", Building { is_sample: false })
  sample.buildings.put("sample", Building { is_sample: true })
  force(edit sample, "lena", :building_added(mill_house))
  force(edit sample, "sam", :wall_added(WallDetails { name: "Brick" }))
  force(edit sample, "sam", :pair_added(brick, reading(-50)))
  force(edit sample, "lena", :pair_added(brick, reading(-52)))
  sample
}

// Adds an entry without any of the checks in access.stet.
fn force(edit db: State, name: Str, change: Change, at: Moment = Moment.epoch()) {
  number = db.entries.count_under("mill") + 1
  stamp = Stamp { number, author: Author { id: name, name }, at }
  db.entries.put(("mill", number), Entry { stamp, change })
}

// Returns the name of the rule that this person would break by this edit, if any.
fn broken_rule(name: Str, make_edit: fn(edit State)) -> Text? {
  role: Role = if name == "lena" { :lead } else { :surveyor }
  rule_broken_in(saved_state.fake_tx(name, Moment.epoch(), role.rank()), sample_state(), make_edit)
}

fn rule_broken_in(tx: Tx, before: State, make_edit: fn(edit State)) -> Text? {
  var after = copy before, checked = copy tx
  make_edit(edit after)
  saved_state.run_rules(before, after, edit checked)
  checked.broken_rule.map(rule => "{rule.text()}")
}

test "only a lead names people" {
  expect broken_rule("lena", db => db.names.put("cy", "Cy")) is none
  expect broken_rule("sam", db => db.names.put("sam", "lena")) == "only a lead names people"
}

test "nobody is given another's name" {
  rule = "nobody is given another's name"
  expect broken_rule("lena", db => db.names.put("cy", " SAM\u{200b}")) == rule
  expect broken_rule("lena", db => db.names.put("lena", "Sam")) == rule
  expect broken_rule("lena", db => db.names.put("cy", "Sam B.")) is none
}

test "a person's name is another's just if it reads the same, however each was typed" (
  first: TypedName,
  second: TypedName,
) {
  tx = saved_state.fake_tx("lena", Moment.epoch(), Role.lead.rank())
  var before = sample_state()
  before.names.put("ann", spelled(first).name)
  is_alike = first.map(it => it.word) == second.map(it => it.word)
  expect rule_broken_in(tx, before, db => db.names.put("cy", spelled(second).name))
    == if is_alike { "nobody is given another's name" } else { none }
}

test "a new name can be seen, and has no direction control" {
  name: UserName = each("\u{ad}", "\u{2800}", "\u{1}", "\u{202e}maS")
  expect broken_rule("lena", db => db.names.put("cy", name))
    == "a new name can be seen, and has no direction control"
}

// Corrects a name without any of the checks in people.stet.
fn force_name(edit db: State, lead: Str, id: Str, name: UserName) {
  number = db.name_corrections.count_under(id) + 1
  stamp = Stamp { number, author: Author { id: lead, name: db.name_of(lead) }, at: Moment.epoch() }
  correction = NameCorrection { stamp, was: db.name_of(id), now: name, reason: "Why" }
  db.name_corrections.put((id, number), correction)
  db.names.put(id, name)
}

test "only a lead corrects a name" {
  expect broken_rule("lena", db => force_name(edit db, "lena", "sam", "Sam B.")) is none
  expect broken_rule("sam", db => force_name(edit db, "sam", "sam", "sam"))
    == "only a lead corrects a name"
}

test "correcting a name adds no entry" {
  expect "correcting a name adds no entry" == broken_rule("lena", db => {
    force_name(edit db, "lena", "sam", "Sam B.")
    force(edit db, "lena", :pair_added(brick, reading(-50)))
  })
}

test "a name that someone has had goes to nobody else" {
  tx = saved_state.fake_tx("lena", Moment.epoch(), Role.lead.rank())
  rule = "nobody is given another's name"
  var before = sample_state()
  force_name(edit before, "lena", "sam", "Sam B.")
  expect rule_broken_in(tx, before, db => db.names.put("cy", " SAM")) == rule
  expect rule_broken_in(tx, before, db => force_name(edit db, "lena", "lena", "Sam")) == rule
  expect rule_broken_in(tx, before, db => force_name(edit db, "lena", "sam", "Sam")) is none
}

test "a correction can't misstate a name, its author, its time or its number" {
  var corrected = sample_state()
  force_name(edit corrected, "lena", "sam", "Sam B.")
  var forged = corrected.name_corrections.get(("sam", 1)) else never
  match each(0..5) {
    0 => forged.was = "Sammy"
    1 => forged.now = "Sammy"
    2 => forged.stamp.author.id = "sam"
    3 => forged.stamp.at = Moment.epoch() - 24h
    else => forged.stamp.number = 2
  }

  expect "a correction bears both names, and its real author and time"
    == broken_rule("lena", db => {
      db.names.put("sam", "Sam B.")
      db.name_corrections.put(("sam", forged.stamp.number), forged)
    })
}

test "once someone has joined, only a correction changes their name, and that stays"
    with scenarios {
  var tx = saved_state.fake_tx("lena", Moment.epoch(), Role.lead.rank())
  (waiting, joined) = (add_member(edit tx, "max", :lead), add_joined(edit tx, "mia", :lead))
  var before = sample_state()
  before.names.put(waiting, "Max")
  force_name(edit before, "lena", joined, "Mia")

  expect rule_broken_in(tx, before, db => db.names.put(waiting, "Ann")) is none
  expect rule_broken_in(tx, before, db => force_name(edit db, "lena", joined, "Ann")) is none
  expect rule_broken_in(tx, before, db => db.names.put(joined, "Ann"))
    == "once someone has joined, only a correction changes their name"
  expect rule_broken_in(tx, before, db => db.name_corrections.remove((joined, 1)))
    == "no correction of a name is edited or erased"
}

test "an invitation bears its sender, who stays once it's accepted" with scenarios {
  rule = "an invitation bears its sender, who stays once it's accepted"
  var tx = saved_state.fake_tx("lena", Moment.epoch(), Role.lead.rank())
  (waiting, joined) = (add_member(edit tx, "max", :lead), add_joined(edit tx, "mia", :lead))
  (lena, lou) = (add_joined(edit tx, "lena", :lead), add_joined(edit tx, "lou", :lead))
  saved_state.act_as(edit tx, lena)
  var before = State {}
  for id in [waiting, joined] { before.inviters.put(id, lou) }

  expect rule_broken_in(tx, before, db => db.inviters.put(waiting, lena)) is none
  expect rule_broken_in(tx, before, db => db.inviters.put(waiting, joined)) == rule
  expect rule_broken_in(tx, before, db => db.inviters.put(joined, lena)) == rule
  for id in [waiting, joined] {
    expect rule_broken_in(tx, before, db => db.inviters.remove(id)) == rule
  }
}

test "an invitation only lasts while its sender is a lead" with scenarios {
  (role, is_disabled, has_joined) = (each(Role.all), each(false, true), each(false, true))
  var tx = saved_state.fake_tx("lena", Moment.epoch(), Role.lead.rank())
  lou = add_joined(edit tx, "lou", role)
  if is_disabled {
    members.disable(edit tx, lou, members.allowed_by_app(), database)
  }

  id = if has_joined {
    add_joined(edit tx, "max", :lead)
  } else {
    add_member(edit tx, "max", :lead)
  }

  var before = State {}
  before.inviters.put(id, lou)

  is_sound = has_joined or (role is :lead and not is_disabled)
  expect rule_broken_in(tx, before, _ => {})
    == if is_sound { none } else { "an invitation only lasts while its sender is a lead" }
}

fn add_member(edit tx: Tx, name: Str, role: Role) -> Text {
  id = members.add_account(edit tx, "{name}@example.com", members.no_password(), database).id
  members.set_role(edit tx, id, role.rank(), members.allowed_by_app(), database)
  id
}

fn add_joined(edit tx: Tx, name: Str, role: Role) -> Text {
  id = add_member(edit tx, name, role)
  with saved_state.Store = database.open() {
    password = members.hash_password("a-password", database)
    members.set_password(edit tx, id, password, members.allowed_by_app(), database)
  }

  id
}

test "not even the lead can edit or erase what's recorded" {
  rule = "no building or entry is edited or erased"
  expect broken_rule("lena", db => db.entries.remove(("mill", 1))) == rule
  expect broken_rule("lena", db => db.buildings.put("mill", Building { is_sample: true })) == rule
  expect rule == broken_rule("lena", db => {
    _ = db.entries.update(("mill", 1), it => {
      it.change = :building_added(BuildingDetails { name: "Shed" })
    })
  })
}

fn counted() -> List<Evidence> {
  sample_state().register_before(("mill", 5)).counted(brick, :ghz_5)
}

fn adoption_on(basis: [Evidence]) -> Change {
  :figure_adopted(Adoption { wall: brick, band: :ghz_5, loss: 11, basis, reason: "The median" })
}

test "only a lead decides" {
  expect broken_rule("lena", db => force(edit db, "lena", adoption_on(counted()))) is none
  expect broken_rule("sam", db => force(edit db, "sam", adoption_on(counted())))
    == "only a lead decides"
  expect broken_rule("sam", db => force(edit db, "sam", :pair_added(brick, reading(-50)))) is none
  expect broken_rule("sam", db => force(edit db, "sam", :building_added(mill_house)))
    == "only a lead decides"
}

test "a surveyor can't edit, split, set aside or move anything, or touch a design" {
  details = WallDetails { name: "Stone" }
  plan = DesignDetails { name: "Plan", access_points: 9 }
  changes: List<Change> = [
    :building_edited(mill_house, "Why"),
    :wall_edited(brick, details, "Why"),
    :wall_split(Split { source: brick, details, pairs: [1], reason: "Why" }),
    :pair_set_aside(1, "Why"),
    :pair_counted_again(1, "Why"),
    :pair_moved(1, brick, "Why"),
    :design_recorded(Recording { details: plan, bands: [:ghz_5] }),
    :design_corrected(1, plan, "Why"),
    :design_withdrawn(1, "Why"),
  ]

  for change in changes {
    expect broken_rule("lena", db => force(edit db, "lena", change)) is none
    expect broken_rule("sam", db => force(edit db, "sam", change)) == "only a lead decides"
  }
}

test "nobody can sign for someone else, or backdate an entry" {
  (rule, change) = ("each entry bears its real author and time", Change.building_added(mill_house))
  expect broken_rule("lena", db => force(edit db, "lena", change)) is none
  expect broken_rule("lena", db => force(edit db, "sam", change)) == rule
  expect broken_rule("lena", db => force(edit db, "lena", change, at: Moment.epoch() - 24h)) == rule
}

test "a figure's basis can't leave out a pair, or alter one" {
  var altered = counted()
  altered[0].reading.far = -51
  for basis in [altered, counted().filter(it => it.pair != 1)] {
    expect broken_rule("lena", db => force(edit db, "lena", adoption_on(basis)))
      == "a figure rests on exactly the pairs that count"
  }
}

test "a surveyor corrects only their own pairs" {
  (sams, lenas) = (PairId(1), PairId(2))
  expect broken_rule(
    "sam",
    db => force(edit db, "sam", :pair_corrected(sams, reading(-51), "Typo")),
  ) is none
  expect broken_rule(
    "sam",
    db => force(edit db, "sam", :pair_corrected(lenas, reading(-51), "Typo")),
  ) == "a surveyor corrects only their own pairs"
}

test "only a sample building comes with a made-up history, and only as it's added" {
  var old_entry = sample_state().entries.get(("mill", 1)) else never
  old_entry.stamp.author.name = "Someone else"
  for is_sample in [true, false] {
    broken = broken_rule("lena", db => {
      db.buildings.put("new", Building { is_sample })
      db.entries.put(("new", 1), old_entry)
    })

    expect (broken is none) == is_sample
  }

  expect broken_rule("lena", db => db.entries.put(("sample", 1), old_entry))
    == "each entry bears its real author and time"
}

test "an entry can't be slipped in before the others, or leave room for one that is" {
  var slipped = sample_state().entries.get(("mill", 4)) else never
  slipped.stamp.number = each(0, 6)
  expect broken_rule("lena", db => db.entries.put(("mill", slipped.stamp.number), slipped))
    == "entries are numbered in order"
}
