// Who may see and do what. Queries get their entries from these functions, and mutations add theirs
// through them.
part of state

// ## Reading
// The whole team may read everything. Only someone who is signed in has a User to pass.

pub fn State.building_ids(self, _reader: User) -> List<Text> { @buildings.all().keys() }

pub fn State.is_sample(self, building: Str) -> Bool { @buildings.get(building)?.is_sample == true }

// All of a building's entries, in which people have the names that they had at `named_at`. A view
// of the past has to give its point, or a later correction would alter it.
pub fn State.entries_of(self, _reader: User, building: Str, named_at: AsOf = :now) -> List<Entry> {
  entries = @history(building)
  corrected = @corrected_names(entries, named_at)
  name_history.renamed(entries, corrected)
}

// The entries with the names that they were saved with, for copying into a new one.
pub fn State.saved_entries_of(self, _reader: User, building: Str) -> List<Entry> {
  @history(building)
}

fn State.corrected_names(self, entries: [Entry], point: AsOf) -> Names {
  end = as_of.moment_of(entries, point)
  var found = Names()
  for id in Set.of(entries.map(it => it.stamp.author.id[..])) {
    if name_history.corrected_name(@corrections_of(id), end) is some(name) { found[id] = name }
  }

  found
}

fn State.history(self, building: Str) -> List<Entry> {
  // No entry is left out, however many there are.
  claim if succeeds { result.size == @entries.count_under(building) }

  if not @buildings.has(building) { fail calls.not_found("There's no such building.") }
  @entries.all().under(building).values()
}

// ## Writing

// The building that someone was looking at, and the number and time of the last entry that they
// were shown.
pub data Viewed { building: Text, version: Int, at: Moment }

pub fn Viewed.new(building: Str, shown: Register) -> Viewed {
  Viewed { building, version: shown.version, at: shown.changed_at }
}

// Every change to an existing building is made here.
pub fn State.record(edit self, tx: Tx, viewed: Viewed, change: Change) {
  // It saves just this change, and only if what that relies on has stayed as it was viewed.
  claim State.append.calls.size == if succeeds { 1 } else { 0 }
  claim before State.append(_, _, building, saved) {
    building == viewed.building
      and saved == change
      and any State.history(_, read_from) returned entries {
        read_from == building
          and any seen in entries {
            seen.stamp.number == viewed.version and seen.stamp.at == viewed.at
          }
          and if are_numbered(entries) { has_stayed_as_seen(entries, viewed.version, change) }
      }
  }

  // The change has passed its checks, against the register as it stands.
  claim before State.append(_, _, _, _) {
    any State.history(_, read_from) returned entries {
      read_from == viewed.building and any checks.check_fits(checked, fitted) returned _ {
        fitted == change and stage(entries, entries.size) == checked
      }
    }
  }

  // A design's date has ended, and carries no warning about the clock.
  claim before State.append(_, _, _, _) {
    if change is :design_recorded(recording) and recording.past?.day is some(day) {
      any State.history(_, _) returned entries {
        day.end <= tx.now and not as_of.is_in_doubt(entries, :before(day.end))
      }
    }
  }

  check_role(tx.role, change)
  entries = @history(viewed.building)
  corrected = @corrected_names(entries, :now)
  outdated.check_same_history(entries, viewed.version, viewed.at)
  outdated.check_view(entries, viewed.version, change, corrected)
  if change is :design_recorded(recording) and recording.past?.day is some(day) {
    as_of.check_settled(entries, day, tx.now)
  }

  current = Register.after(entries)
  checks.check_fits(current, change)
  if change is :pair_corrected(id, _, _) { check_corrector(tx, current.pair(id), corrected) }
  @append(tx, viewed.building, change)
}

// Returns the new building's id.
pub fn State.add_building(edit self, edit tx: Tx, details: BuildingDetails) -> Text {
  // This is no way round `record`.
  claim before State.append(_, _, building, saved) {
    saved == :building_added(details) and not (old @buildings).has(building)
  }

  check_role(tx.role, :building_added(details))
  checks.check_fits(Register(), :building_added(details))
  id = tx.new_id()
  @buildings.insert(id, Building { is_sample: false })
  @append(tx, id, :building_added(details))
  id
}

// Each entry that isn't as it was in `earlier` belongs to a sample building that's new.
spec fn State.has_only_gained_samples(self, earlier: State) -> Bool {
  every key: (Text, Int) {
    @entries.row(key) == earlier.entries.row(key)
      or (@buildings.row(key.0)?.is_sample == true and earlier.buildings.row(key.0) is none)
  }
}

pub fn State.add_samples(edit self, edit tx: Tx, histories: [List<Entry>]) {
  // With this, the proof that entries bear their real authors needn't look into the samples.
  claim @has_only_gained_samples(old self)

  if not is_lead(tx.role) { fail calls.forbidden("Only a lead can load the samples.") }
  if @buildings.all().values().any(it => it.is_sample) {
    fail calls.invalid("The samples have already been loaded.")
  }

  for history in histories {
    invariant @has_only_gained_samples(old self)
    invariant every known: Text {
      if (old @buildings).row(known) is not none { @buildings.row(known) is not none }
    }

    id = tx.new_id()
    @buildings.insert(id, Building { is_sample: true })
    for next in history {
      invariant @has_only_gained_samples(old self)

      @entries.insert((id, next.stamp.number), next)
    }
  }
}

fn State.append(edit self, tx: Tx, building: Str, change: Change) {
  proved require checks.is_filled_in(change)

  number = @entries.count_under(building) + 1
  author = Author { id: tx.user_id, name: @name_of(tx.user_id) }
  @entries.insert((building, number), Entry { stamp: Stamp { number, author, at: tx.now }, change })
}

// ## Permissions

// What a screen offers. The past can't be changed, so it offers nothing.
pub data May { add: Bool, decide: Bool }

pub fn May.new(user: User, point: AsOf) -> May {
  May { add: point is :now, decide: point is :now and is_lead(user.role) }
}

fn check_role(rank: Int, change: Change) {
  if leads_job(change) is some(job) and not is_lead(rank) {
    fail calls.forbidden("Only a lead can {job}.")
  }
}

// This is none for what a surveyor may do too.
table leads_job(change: Change) -> Literal? {
  :wall_added(_)             => none
  :pair_added(_, _)          => none
  :pair_corrected(_, _, _)   => none
  :pair_set_aside(_, _)      => "set a pair aside"
  :pair_counted_again(_, _)  => "count a pair again"
  :pair_moved(_, _, _)       => "move a pair"
  :wall_split(_)             => "split off a wall"
  :wall_edited(_, _, _)      => "edit a wall type"
  :building_edited(_, _)     => "edit a building"
  :building_added(_)         => "add a building"
  :figure_adopted(_)         => "adopt a figure"
  :design_recorded(_)        => "record a design"
  :design_corrected(_, _, _) => "correct a design"
  :design_withdrawn(_, _)    => "withdraw a design"
}

pub fn may_correct(user_id: Str, rank: Int, pair: Pair) -> Bool {
  is_lead(rank) or pair.taken.author.id == user_id
}

fn check_corrector(tx: Tx, pair: Pair, corrected: Names) {
  if not may_correct(tx.user_id, tx.role, pair) {
    taker = name_history.name_of(pair.taken.author, corrected)
    fail calls.forbidden("Only {taker} or a lead can correct this pair.")
  }
}
