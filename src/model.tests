// Compares the real server with a plain model of NOTES.md, while three people work from views of
// various ages. The model keeps a whole copy of each version, and shares no code with the server.
import server/scenarios { TestClient, kill, start, wait }
import ../share/readings { Band, Db }
import ./as_of { AsOf }
import ./buildings
import ./comparison { ListedDesign }
import ./designs { Source }
import ./entry { BuildingDetails, DesignDetails, DesignId, PairId, WallDetails, WallId }
import ./extract { Extract }
import ./figures
import ./history
import ./main { play }
import ./pairs
import ./register { Pair }
import ./revisions { Revision, Support }
import ./shifts { Shift }
import ./state { Viewed }
import ./summary { WallSummary }
import ./testing/mills { Survey, reading }
import ./testing/team { correct_name, joined }
import ./walls

table Person | title: Str {
  lena       | "Lena"
  sam        | "Sam"
  cy         | "Cy"
}

// A number picks one of the walls, pairs or designs in the person's view, counting round.
type Pick = Int where 0 <= it <= 3

type Deed =
  | edit_building
  | add_wall
  | rename(wall: Pick)
  | split(pair: Pick)
  | add_pair(wall: Pick, band: Band)
  | correct(pair: Pick, band: Band)
  | set_aside(pair: Pick)
  | count_again(pair: Pick)
  | move(pair: Pick, to: Pick)
  | adopt(wall: Pick, band: Band)
  | record(bands: Bands, entries_ago: Pick?)
  | correct_design(design: Pick)
  | withdraw(design: Pick)

// A lead's correction of someone's name, which isn't an entry. It's made after this many attempts.
data Renaming { whose: Person, after: AttemptCount }

type AttemptCount = Int where 0 <= it <= 8
type Renamings = List<Renaming> where it.size <= 4

type Bands = List<Band> where it.size <= 2

// `lag` is how many entries behind their view is.
data Attempt { who: Person, lag: Pick, deed: Deed }

type Attempts = List<Attempt> where it.size <= 20

// ## The model
// Walls, pairs and designs go by their positions here.

data PlainWall { name: Text, split_count: Int = 0, source: Int? = none }
data PlainPair { wall: Int, band: Band, loss: Db, taker: Person, is_aside: Bool = false }
data PlainFigure { wall: Int, band: Band, loss: Db, basis: List<Db>, version: Int }
data PlainDesign { name: Text, bands: List<Band>, version: Int, is_withdrawn: Bool = false }

data Model {
  name: Text,
  walls: List<PlainWall>,
  pairs: List<PlainPair>,
  figures: List<PlainFigure> = [],
  designs: List<PlainDesign> = [],
  version: Int = first_version,
}

// This is what `Survey()` leaves, which takes six entries.
fn surveyed() -> Model {
  losses: List<Db> = [10, 11.5, 19]
  Model {
    name: "Mill House",
    walls: [PlainWall { name: "Brick" }, PlainWall { name: "Drywall" }],
    pairs: losses.map(loss => PlainPair { wall: 0, band: :ghz_5, loss, taker: :sam }),
  }
}

const first_version = 6

fn Model.losses(self, wall: Int, band: Band, is_aside: Bool = false) -> List<Db> {
  @pairs
    .filter(it => it.wall == wall and it.band == band and it.is_aside == is_aside)
    .map(it => it.loss)
}

// An attempt's deed, with what it picked from its view, and a name and a loss that are new.
data Filled { deed: Deed, wall: Int, pair: Int, design: Int, past: Int?, name: Text, loss: Db }

fn Filled.new(deed: Deed, seen: Model, serial: Int) -> Filled {
  var design = 0
  if deed is :correct_design(pick) | :withdraw(pick) {
    if seen.designs.is_empty() { return Filled(:record([:ghz_5], none), seen, serial) }
    design = pick % seen.designs.size
  }

  past = if deed is :record(_, some(ago)) { seen.version - ago } else { none }
  pair = match deed {
    :split(pick) | :correct(pick, _) | :set_aside(pick) | :count_again(pick) | :move(pick, _) =>
      pick % seen.pairs.size
    else => 0
  }

  wall = match deed {
    :rename(pick) | :add_pair(pick, _) | :move(_, pick) | :adopt(pick, _) => pick % seen.walls.size
    else => seen.pairs[pair].wall
  }

  Filled { deed, wall, pair, design, past, name: "Name {serial}", loss: Db(20 + serial) }
}

fn Model.apply(edit self, who: Person, form: Filled) {
  Filled { deed, wall, pair, design, past, name, loss } = form
  @version += 1
  match deed {
    :edit_building => @name = name
    :add_wall => @walls.push(PlainWall { name })
    :rename(_) => @walls[wall].name = name
    :split(_) => {
      @pairs[pair].wall = @walls.size
      @walls[wall].split_count += 1
      @walls.push(PlainWall { name, source: wall })
    }
    :add_pair(_, band) => @pairs.push(PlainPair { wall, band, loss, taker: who })
    :correct(_, band) => (@pairs[pair].band, @pairs[pair].loss) = (band, loss)
    :set_aside(_) => @pairs[pair].is_aside = true
    :count_again(_) => @pairs[pair].is_aside = false
    :move(_, _) => @pairs[pair].wall = wall
    :adopt(_, band) =>
      @figures.push(PlainFigure { wall, band, loss, basis: @losses(wall, band), version: @version })
    :record(bands, _) => @designs.push(PlainDesign { name, bands, version: past else @version })
    :correct_design(_) => @designs[design].name = name
    :withdraw(_) => @designs[design].is_withdrawn = true
  }
}

fn Model.in_band(self, wall: Int, band: Band) -> (List<PlainPair>, List<PlainFigure>) {
  (
    @pairs.filter(it => it.wall == wall and it.band == band),
    @figures.filter(it => it.wall == wall and it.band == band),
  )
}

fn looks_the_same(form: Filled, seen: Model, later: Model) -> Bool {
  Filled { deed, wall, pair, .. } = form
  same_wall = seen.walls[wall] == later.walls[wall]
  same_pair = seen.pairs[pair] == later.pairs[pair]
  same_bands = Band.all.filter(band => seen.in_band(wall, band) == later.in_band(wall, band))
  match deed {
    :edit_building => seen.name == later.name
    :add_wall => true
    :rename(_) | :add_pair(_, _) => same_wall
    :split(_) => same_wall and same_bands == Band.all
    :correct(_, _) | :set_aside(_) | :count_again(_) => same_pair
    :move(_, _) => same_pair and same_wall
    :adopt(_, band) => same_wall and same_bands.has(band)
    :record(_, some(_)) => true
    :record(bands, none) => seen.walls == later.walls
      and later.figures[seen.figures.size..].all(it => not bands.has(it.band))
    :correct_design(_) | :withdraw(_) => seen.designs[form.design] == later.designs[form.design]
  }
}

type Refusal = forbidden | outdated | pointless

// Every cause for refusing a form. `since` runs from the version that was seen to the latest.
fn causes(who: Person, form: Filled, since: [Model]) -> List<Refusal> {
  latest = since[since.size - 1]
  pair = latest.pairs[form.pair]
  Refusal.all.filter(refusal => match refusal {
    :forbidden => who is not :lena and match form.deed {
      :add_wall | :add_pair(_, _) => false
      :correct(_, _) => pair.taker != who
      else => true
    }
    :outdated => since.any(later => not looks_the_same(form, since[0], later))
    :pointless => match form.deed {
      :set_aside(_) => pair.is_aside
      :count_again(_) => not pair.is_aside
      :move(_, _) => pair.wall == form.wall
      :record(bands, _) => bands.is_empty() or bands.any(band => {
        not latest.figures.any(it => it.band == band and it.version <= (form.past else it.version))
      })
      :correct_design(_) | :withdraw(_) => latest.designs[form.design].is_withdrawn
      else => false
    }
  })
}

fn Model.loss(self, wall: Int, band: Band) -> Db? { @in_band(wall, band).1.last()?.loss }

// A figure that's changed, or was adopted again, and the losses that were adopted on the way.
data PlainShift { wall: Int, band: Band, was: Db?, now: Db?, steps: List<Db> }

// Returns the figures that have changed, in order, and then those that are unchanged.
fn Model.since(self, earlier: Model, bands: [Band]) -> (List<PlainShift>, List<PlainShift>) {
  var moved = List<PlainShift>(), one_sided = List<PlainShift>(), unchanged = List<PlainShift>()
  for wall in 0..@walls.size {
    var old_wall: Int? = wall
    while old_wall is some(at) and at >= earlier.walls.size { old_wall = @walls[at].source }
    for band in Band.all.filter(it => bands.has(it)) {
      was = if old_wall is some(at) { earlier.loss(at, band) } else { none }
      steps = @in_band(wall, band).1.filter(it => it.version > earlier.version).map(it => it.loss)
      shift = PlainShift { wall, band, was, now: @loss(wall, band), steps }
      if was == shift.now {
        if not steps.is_empty() { unchanged.push(shift) }
      } else if was is none or shift.now is none {
        one_sided.push(shift)
      } else {
        moved.push(shift)
      }
    }
  }

  (moved.sorted_by(it => -((it.now else never) - (it.was else never)).abs()) + one_sided, unchanged)
}

// The designs' positions, in the order of their points and then as they were recorded.
fn Model.design_order(self) -> List<Int> {
  List.filled_by(@designs.size, i => i).sorted_by(i => @designs[i].version)
}

// ## The server

fn send(client: TestClient, viewed: Viewed, form: Filled) {
  (wall, pair) = (WallId(form.wall + 1), PairId(form.pair + 1))
  (details, far) = (WallDetails { name: form.name }, -40 - form.loss)
  (design, plan) = (DesignId(form.design + 1), DesignDetails { name: form.name, access_points: 9 })
  source: Source = if form.past is some(number) { :entry(number) } else { :today }
  match form.deed {
    :edit_building =>
      client.send(Server.buildings.update(viewed, BuildingDetails { name: form.name }, "Why"))
    :add_wall => client.send(Server.walls.add(viewed, details))
    :rename(_) => client.send(Server.walls.update(viewed, wall, details, "Why"))
    :split(_) => _ = client.send(Server.walls.split(viewed, wall, details, [pair], "Why"))
    :add_pair(_, band) => client.send(Server.pairs.add(viewed, wall, reading(far, band: band)))
    :correct(_, band) =>
      client.send(Server.pairs.correct(viewed, pair, reading(far, band: band), "Why"))
    :set_aside(_) => client.send(Server.pairs.set_aside(viewed, pair, "Why"))
    :count_again(_) => client.send(Server.pairs.count_again(viewed, pair, "Why"))
    :move(_, _) => client.send(Server.pairs.move(viewed, pair, wall, "Why"))
    :adopt(_, band) => client.send(Server.figures.adopt(viewed, wall, band, form.loss, "Why"))
    :record(bands, _) => client.send(Server.designs.record(viewed, plan, bands, source))
    :correct_design(_) => client.send(Server.designs.correct(viewed, design, plan, "Why"))
    :withdraw(_) => client.send(Server.designs.withdraw(viewed, design, "Why"))
  }
}

fn refusal_of(client: TestClient, viewed: Viewed, form: Filled) -> Refusal? {
  send(client, viewed, form) catch e {
    if e.kind is :forbidden { return :forbidden }
    expect e.kind is :invalid
    return if e.code == "outdated_view" { :outdated } else { :pointless }
  }

  none
}

// What the register, the walls' screens and the extract say at one point.
data Screens {
  name: Text,
  walls: List<WallSummary>,
  pairs: List<Pair>,
  revisions: List<List<Revision>>,
  extract: Extract,
  designs: List<ListedDesign>,
}

fn Screens.new(mill: Survey, point: AsOf) -> Screens {
  overview = mill.sam.send(Server.buildings.overview(mill.building, point))
  sheets =
    overview.walls.map(it => mill.sam.send(Server.walls.sheet(mill.building, it.wall.id, point)))
  expect sheets.map(it => WallSummary { wall: it.wall, bands: it.bands }) == overview.walls
  Screens {
    name: overview.details.name,
    walls: overview.walls,
    pairs: sheets.flat_map(sheet => sheet.pairs.map(it => it.pair)).sorted_by(it => it.id),
    revisions: sheets.map(it => it.revisions),
    extract: mill.sam.send(Server.extract.grounds(mill.building, point)),
    designs: overview.designs,
  }
}

// `names` has what each Person now goes by.
fn expect_to_match(shown: Screens, model: Model, names: [Text]) {
  expect shown.name == model.name
  expect shown.walls.map(it => Text(it.wall.details.name)) == model.walls.map(it => it.name)
  takers = model.pairs.map(it => names[Int(it.taker)])
  expect shown.pairs.map(it => it.taken.author.name) == takers
  for revision in shown.revisions.flat_map(it => it) {
    expect revision.adopted.stamp.author.name == names[Int(Person.lena)]
    for Support { evidence, .. } in revision.basis {
      expect evidence.taken.author.name == takers[Int(evidence.pair) - 1]
      expect evidence.corrected.map(it => names.has(it.author.name)) != false
    }
  }

  for wall, summary in shown.walls {
    for band in Band.all {
      (cell, adopted) = (summary.bands[Int(band)], model.in_band(wall, band).1)
      expect cell.losses == model.losses(wall, band)
      expect cell.aside_losses == model.losses(wall, band, is_aside: true)
      expect cell.adopted?.loss == adopted.last()?.loss
      expect (cell.status is :readings_changed)
        == (adopted.last() is some(it) and it.basis != cell.losses)
      listed = shown.revisions[wall].filter(it => it.band == band)
      expect listed.map(it => (it.adopted.loss, it.basis.map(pair => pair.evidence.reading.loss())))
        == adopted.map(it => (it.loss, it.basis))
    }
  }
}

fn expect_designs_listed(shown: Screens, models: [Model]) {
  latest = models[models.size - 1]
  expected = latest.design_order().map(i => {
    design = latest.designs[i]
    (changed, _) = latest.since(models[design.version - first_version], design.bands)
    (design.name, design.is_withdrawn, not changed.is_empty())
  })

  expect expected == shown.designs.map(it => {
    (Text(it.design.details.name), it.design.withdrawal is not none, it.is_out_of_date)
  })
}

// Each design has the figures and readings of its point, and compares with all that follow it.
fn expect_designs_to_stand(mill: Survey, models: [Model]) {
  latest = models[models.size - 1]
  order = latest.design_order()
  for place, i in order {
    (design, id) = (latest.designs[i], DesignId(i + 1))
    used = models[design.version - first_version]
    sheet = mill.sam.send(Server.designs.sheet(mill.building, id))
    expect sheet.walls.map(it => Text(it.wall.details.name)) == used.walls.map(it => it.name)
    for wall, grounds in sheet.walls {
      bands = Band.all.filter(it => design.bands.has(it))
      expect grounds.in_force.map(
        it => (it.adopted.loss, it.basis.map(pair => pair.evidence.reading.loss()))
      )
        == bands.filter_map(
          band => used.in_band(wall, band).1.last().map(it => (it.loss, it.basis))
        )
    }

    expect compared(mill, id, none) == latest.since(used, design.bands)
    for j in order[place + 1..] {
      other = latest.designs[j]
      shared = design.bands.filter(it => other.bands.has(it))
      expected = models[other.version - first_version].since(used, shared)
      expect compared(mill, id, DesignId(j + 1)) == expected
      expect compared(mill, DesignId(j + 1), id) == expected
    }
  }
}

fn compared(
  mill: Survey,
  design: DesignId,
  other: DesignId?,
) -> (List<PlainShift>, List<PlainShift>) {
  found = mill.sam.send(Server.designs.compare(mill.building, design, other)).comparison.shifts
  (found.changed.map(plain_shift), found.unchanged.map(plain_shift))
}

fn plain_shift(shift: Shift) -> PlainShift {
  Shift { wall, band, was, now, steps, .. } = shift
  PlainShift { wall: Int(wall) - 1, band, was, now, steps: steps.map(it => it.loss) }
}

// Returns how each attempt was refused, if it was.
fn compare(attempts: [Attempt], renamings: [Renaming] = []) -> List<Refusal?> {
  mill = Survey()
  clients = [copy mill.lena, copy mill.sam, joined("Cy")]
  var models: List<Model> = [surveyed()], shown: List<Screens> = [Screens(mill, :now)]
  var authors = List<Person>(), refusals = List<Refusal?>()
  var names = Person.all.map(it => Text(it.title)), latest = copy shown[0]
  for serial, Attempt { who, lag, deed } in attempts {
    wait(1s)
    for Renaming { whose, .. } in renamings.filter(it => it.after == serial) {
      name: Text = "{names[Int(whose)]} II"
      correct_name(mill.lena, names[Int(whose)], name)
      names[Int(whose)] = name
      latest = Screens(mill, :now)
      expect_to_match(latest, models[models.size - 1], names)
    }

    seen = max(0, models.size - 1 - lag)
    form = Filled(deed, models[seen], serial)
    expected = causes(who, form, models[seen..])
    last_seen = shown[seen].extract.last_entry else never
    viewed = Viewed { building: mill.building, version: first_version + seen, at: last_seen.at }
    refusal = refusal_of(clients[Int(who)], viewed, form)
    refusals.push(refusal)
    now = Screens(mill, :now)
    if refusal is some(cause) {
      expect expected.has(cause) and now == latest
      continue
    }

    expect expected == []
    var next = copy models[models.size - 1]
    next.apply(who, form)
    expect_to_match(now, next, names)
    models.push(next)
    expect_designs_listed(now, models)
    shown.push(now)
    latest = now
    authors.push(who)
  }

  kill()
  start([])
  expect_the_past_to_stand(mill, shown, authors.map(it => names[Int(it)]))
  expect_designs_to_stand(mill, models)
  refusals
}

// Each version still looks as it did when it was made, and is followed by all the later entries,
// under their authors' present names.
fn expect_the_past_to_stand(mill: Survey, shown: [Screens], authors: [Text]) {
  for i, then in shown {
    last_entry = then.extract.last_entry else never
    for point in [AsOf.after_entry(first_version + i), :before(last_entry.at + 1ms)] {
      expect Screens(mill, point) == then
      since = mill.sam.send(Server.history.since(mill.building, point))
      expect since.lines.map(it => it.stamp.author.name) == authors[i..]
    }
  }
}

test "the server accepts, refuses and shows what the model does" (
  attempts: Attempts,
  renamings: Renamings,
) with scenarios {
  set_time_limit(5m)
  play(() => { _ = compare(attempts, renamings) })
}

type Deeds = List<Deed> where it.size <= 12

// Few of those attempts leave two designs, so here the lead does everything, between two.
test "designs show and compare as the model's do" (earlier: Deeds, later: Deeds) with scenarios {
  set_time_limit(5m)
  opening: List<Deed> = [:adopt(0, :ghz_5), :adopt(1, :ghz_2_4), :record([:ghz_5, :ghz_2_4], none)]
  deeds = opening + earlier + [Deed.record([:ghz_5], none)] + later
  play(() => {
    _ = compare(deeds.map(deed => Attempt { who: :lena, lag: 0, deed }))
  })
}

test "a design is outdated by an adoption or by another's edit of it, unless it's on the past"
    with scenarios {
  attempts = [
    Attempt { who: :lena, lag: 0, deed: :adopt(0, :ghz_5) },
    Attempt { who: :lena, lag: 0, deed: :adopt(1, :ghz_5) },
    Attempt { who: :lena, lag: 1, deed: :record([:ghz_5], none) },
    Attempt { who: :lena, lag: 1, deed: :record([:ghz_5], 0) },
    Attempt { who: :lena, lag: 0, deed: :correct_design(0) },
    Attempt { who: :lena, lag: 1, deed: :withdraw(0) },
    Attempt { who: :sam, lag: 0, deed: :withdraw(0) },
  ]

  play(() => {
    expect compare(attempts)
      == [none, none, some(:outdated), none, none, some(:outdated), some(:forbidden)]
  })
}

// Generated attempts might all be refused, or none, so this makes sure of both.
test "each edit is accepted from the latest view, and is then outdated from the one before"
    with scenarios {
  deeds: List<Deed> = [
    :edit_building, :rename(0), :adopt(0, :ghz_5), :set_aside(1), :correct(1, :ghz_6),
    :count_again(1), :move(1, 1), :split(2),
  ]

  play(() => {
    twice = deeds.flat_map(deed => [
      Attempt { who: :lena, lag: 0, deed },
      Attempt { who: :lena, lag: 1, deed },
    ])
    expect compare(twice) == deeds.flat_map(_ => [none, some(Refusal.outdated)])
  })
}

test "a new pair is outdated by a split of its wall, and not by another pair" with scenarios {
  attempts = [
    Attempt { who: :lena, lag: 0, deed: :split(2) },
    Attempt { who: :sam, lag: 1, deed: :add_pair(0, :ghz_5) },
    Attempt { who: :sam, lag: 0, deed: :add_pair(0, :ghz_5) },
    Attempt { who: :cy, lag: 1, deed: :add_pair(0, :ghz_5) },
  ]

  play(() => {
    expect compare(attempts) == [none, some(:outdated), none, none]
  })
}

test "correcting everyone's name outdates no view, and leaves each pair with its taker"
    with scenarios {
  attempts = [
    Attempt { who: :sam, lag: 0, deed: :correct(0, :ghz_5) },
    Attempt { who: :lena, lag: 0, deed: :adopt(0, :ghz_5) },
    Attempt { who: :sam, lag: 1, deed: :correct(1, :ghz_5) },
    Attempt { who: :cy, lag: 0, deed: :correct(1, :ghz_5) },
    Attempt { who: :lena, lag: 0, deed: :adopt(0, :ghz_5) },
  ]

  play(() => {
    renamings = Person.all.flat_map(whose => [1, 2, 4].map(after => Renaming { whose, after }))
    expect compare(attempts, renamings) == [none, none, none, some(:forbidden), none]
  })
}
