// These tests make up histories, and look for the harms that the register is there to prevent.
import ./entry { Change }
import ./outdated
import ./shifts
import ./subjects
import ./testing/histories { Few, Step, change_for, history_of }

// The parts of a register that someone goes by when they make a change.
data Sight {
  details: BuildingDetails? = none,
  wall: (Wall?, Int) = (none, 0),
  walls: List<Wall> = [],
  pairs: List<Pair> = [],
  figures: List<Figure> = [],
  design: Design? = none,
}

fn Sight.new(shown: Register, change: Change) -> Sight {
  match change {
    :building_added(_) | :wall_added(_) => Sight {}
    :building_edited(_, _) => Sight { details: shown.details }
    :wall_edited(id, _, _) | :pair_added(id, _) => Sight { wall: with_split_count(shown, id) }
    :wall_split(split) => Sight {
      wall: with_split_count(shown, split.source),
      pairs: shown.pairs.filter(it => it.wall == split.source),
      figures: shown.figures.filter(it => it.adoption.wall == split.source),
    }
    :pair_corrected(id, _, _) | :pair_set_aside(id, _) | :pair_counted_again(id, _) => Sight {
      pairs: [shown.pair(id)],
    }
    :pair_moved(id, to, _) => Sight { pairs: [shown.pair(id)], wall: with_split_count(shown, to) }
    :figure_adopted(Adoption { wall, band, .. }) => Sight {
      wall: with_split_count(shown, wall),
      pairs: shown.pairs.filter(it => it.wall == wall and it.reading.band == band),
      figures: shown.figures.filter(it => it.adoption.wall == wall and it.adoption.band == band),
    }
    :design_recorded(recording) if recording.past is not none => Sight {}
    :design_recorded(recording) => Sight {
      walls: shown.walls,
      figures: shown.figures.filter(it => recording.bands.has(it.adoption.band)),
    }
    :design_corrected(id, _, _) | :design_withdrawn(id, _) => Sight {
      design: shown.designs.first_where(it => it.id == id),
    }
  }
}

fn with_split_count(shown: Register, id: WallId) -> (Wall?, Int) {
  (shown.walls.first_where(it => it.id == id), shown.walls.count(it => it.split_from == id))
}

fn every_step() -> List<Step> {
  var steps: List<Step> = [:add_wall, :edit_building]
  few: List<Few> = [1, 2, 3]
  for id in few {
    steps += [:set_aside(id), :count_again(id), :split(id), :rename(id)]
    steps += [:correct_design(id), :withdraw_design(id)]
    for to in few { steps.push(:move(id, to)) }
    for band in Band.all {
      steps += [:add(id, band), :correct(id, band), :adopt(id, band)]
    }
  }

  for band in Band.all {
    steps += [:record_design(band, false), :record_design(band, true)]
  }

  steps
}

type Steps = List<Step> where it.size <= 12

test "each edit is stopped by, and is shown, just the entries that altered what it goes by" (
  earlier: Steps,
  unseen: Steps,
) {
  try_every_edit(earlier, unseen)
}

// Long histories are slow, so fewer of these are tried.
test "in a long history too, each edit is stopped by just what it goes by" (
  earlier: List<Step>,
  unseen: List<Step>,
) {
  set_time_limit(5m)
  try_every_edit(earlier, unseen)
}

fn try_every_edit(earlier: [Step], unseen: [Step]) {
  (seen, entries) = (Register.after(history_of(earlier)), history_of(earlier + unseen))
  stages = List.filled_by(entries.size + 1, count => Register.after(entries[..count]))
  for step in every_step() {
    change = change_for(seen, step)
    var altering = List<Int>()
    for number in seen.version + 1..=entries.size {
      if Sight(stages[number], change) != Sight(stages[number - 1], change) {
        altering.push(number)
      }
    }

    shown = outdated.newer_lines(entries, seen.version, subjects.intent_of(change))
    expect shown.map(line => line.stamp.number) == altering
    expect is_accepted(entries, seen, step) == altering.is_empty()
  }
}

test "a view that's up to date is never refused" (steps: List<Step>, next: Step) {
  entries = history_of(steps)
  expect is_accepted(entries, Register.after(entries), next)
}

fn is_accepted(entries: [Entry], seen: Register, step: Step) -> Bool {
  outdated.check_view(entries, seen.version, change_for(seen, step)) catch _ { return false }
  true
}

test "each pair counts in exactly one place, unless it's set aside" (steps: List<Step>) {
  current = Register.after(history_of(steps))
  counted =
    current.walls.flat_map(wall => Band.all.flat_map(band => current.counted(wall.id, band)))
  for pair in current.pairs {
    expected = if pair.aside_reason is none { 1 } else { 0 }
    expect counted.count(it => it.pair == pair.id) == expected
  }
}

test "each figure that has changed is listed, under a name that leads to its earlier value" (
  earlier: Steps,
  later: Steps,
) {
  (then, now) = (Register.after(history_of(earlier)), Register.after(history_of(earlier + later)))
  found = shifts.adopted_between(then, now)
  expect found.changed.all(it => it.was != it.now) and found.unchanged.all(it => it.was == it.now)
  listed = found.changed + found.unchanged
  for wall in now.walls {
    for band in Band.all {
      has_changed = now.figure(wall.id, band) != then.figure(wall.id, band)
      expect listed.count(it => it.wall == wall.id and it.band == band)
        == if has_changed { 1 } else { 0 }
    }
  }

  for shift in listed {
    name = shift.origin?.name else shift.wall_name
    row = then.walls.first_where(it => it.details.name == name)
    expect shift.was
      == if row is some(wall) { then.figure(wall.id, shift.band)?.adoption.loss } else { none }
    expect shift.now == now.figure(shift.wall, shift.band)?.adoption.loss
  }
}
