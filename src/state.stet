// What the server saves, and the rules that every change has to follow. Rows are held in memory,
// and each change is synced to the disk before its reply is sent.
part access

import calls
import server/backend { User }
import server/members
import server/saved_state { Tx }
import server/store
import ./as_of { AsOf }
import ./checks
import ./entry { Author, BuildingDetails, Change, Entry, Stamp }
import ./name_history { NameCorrection, Names }
import ./outdated { are_numbered, has_stayed_as_seen }
import ./register { Pair, Register, stage }
import ./roles { Role, is_lead }
import ./text_rules { has_direction_control, key_of }

pub type UserName = Text
  where not it.is_blank() and it.char_count() <= 100, "Enter a name of up to 100 characters."

// Whatever can change about a building, such as its name, is in its entries.
pub data Building { is_sample: Bool }

// The buildings and their entries are private, so other modules go through access.stet.
pub type State {
  pub names: store.Table<Text, UserName> = store.Table(),    // by user id
  pub inviters: store.Table<Text, Text> = store.Table(),     // by user id, who invited them last
  buildings: store.Table<Text, Building> = store.Table(),    // by id
  entries: store.Table<(Text, Int), Entry> = store.Table(),  // by building and number

  // by user id and number
  pub name_corrections: store.Table<(Text, Int), NameCorrection> = store.Table(),
}

pub State is store.Tables

pub const database = saved_state.Database<State>.new()

// Users sign in with an email address that they've shown is theirs. Their session is in a cookie.
pub const store_options: saved_state.Options = saved_state.Options {
  members: members.Options {
    token_transport: :cookie,
    names: :confirmed_emails,
    top_role: Role.lead.rank(),  // so that a lead who leaves can be removed by another
  },
}

pub State is saved_state.Stored {
  keeps_members = true
  keeps_jobs = true
  staff_role = Role.lead.rank()

  // This runs after every change, whichever mutation made it. If a rule is broken, nothing is
  // saved. Each `proved require` also shows that no mutation can break its rule, and it has to be
  // in this function for that. What each rule tests is further down, under the same headings.
  fn rules(before: State, after: State, edit tx: Tx) {
    // A new table won't compile until it's listed here, so that its rules aren't forgotten.
    State { names: _, name_corrections: _, inviters: _, buildings: _, entries: _ } = after

    // ## Names
    tx.guard_rule("only a lead names people", lead_names(before, after, tx))
    tx.guard_rule("nobody is given another's name", names_differ(before, after, tx))
    tx.guard_rule("a new name can be seen, and has no direction control", names_show(before, after))

    // ## Corrections of names
    kept_to_lead = tx.keeps_rule("only a lead corrects a name", lead_corrects(before, after, tx))
    proved require kept_to_lead

    kept_apart = tx.keeps_rule("correcting a name adds no entry", stands_alone(before, after))
    proved require kept_apart

    tx.guard_rule(
      "a correction bears both names, and its real author and time",
      is_true_record(before, after, tx),
    )
    tx.guard_rule(
      "once someone has joined, only a correction changes their name",
      renaming_is_recorded(before, after, tx),
    )

    kept_corrections =
      tx.keeps_rule("no correction of a name is edited or erased", corrections_stay(before, after))
    proved require kept_corrections

    // ## Invitations
    tx.guard_rule(
      "an invitation bears its sender, who stays once it's accepted",
      has_real_sender(before, after, tx),
    )
    tx.guard_rule("an invitation only lasts while its sender is a lead", senders_lead(after, tx))

    // ## Entries
    kept_history =
      tx.keeps_rule("no building or entry is edited or erased", entries_stay(before, after))
    proved require kept_history

    tx.guard_rule("entries are numbered in order", has_no_gaps(before, after))

    kept_decisions = tx.keeps_rule("only a lead decides", lead_decides(before, after, tx))
    proved require kept_decisions

    kept_signed =
      tx.keeps_rule("each entry bears its real author and time", is_signed(before, after, tx))
    proved require kept_signed

    tx.guard_rule("a surveyor corrects only their own pairs", corrects_own(before, after, tx))
    tx.guard_rule("a figure rests on exactly the pairs that count", has_exact_basis(before, after))
  }
}

// ## Names

fn lead_names(before: State, after: State, tx: Tx) -> Bool {
  after.names.all_changes(before.names, (_, _, _) => is_lead(tx.role))
}

// The settings can add a lead, in a change of that lead's own. That's how a team gets back in, so a
// name mustn't stop it.
fn names_differ(before: State, after: State, tx: Tx) -> Bool {
  after.names.all_changes(before.names, (id, was, given) => {
    name = given else return true
    if was is none and id == tx.user_id { return true }
    not after.is_anothers_name(id, name) and not before.was_anothers_name(id, name)
  })
}

fn names_show(before: State, after: State) -> Bool {
  after.names.all_changes(before.names, (_, _, given) => {
    name = given else return true
    not key_of(name).is_empty() and not has_direction_control(name)
  })
}

// ## Corrections of names

fn lead_corrects(before: State, after: State, tx: Tx) -> Bool {
  after.name_corrections.all_changes(before.name_corrections, (_, _, _) => is_lead(tx.role))
}

fn stands_alone(before: State, after: State) -> Bool {
  after.name_corrections.all_changes(before.name_corrections, (_, _, _) => false)
    or after.entries.all_changes(before.entries, (_, _, _) => false)
}

fn is_true_record(before: State, after: State, tx: Tx) -> Bool {
  after.name_corrections.all_changes(before.name_corrections, (key, _, added) => {
    correction = added else return true
    (id, number) = key
    correction.stamp == Stamp { number, author: signer(before, tx), at: tx.now }
      and number == before.name_corrections.count_under(id) + 1
      and (correction.was, correction.now) == (before.name_of(id), after.name_of(id))
  })
}

// Until someone has joined, inviting them again can give them another name.
fn renaming_is_recorded(before: State, after: State, tx: Tx) -> Bool {
  after.names.all_changes(before.names, (id, was, _) => {
    was is none
      or tx.members.get(id)?.invited != false
      or after.name_corrections.count_under(id) > before.name_corrections.count_under(id)
  })
}

fn corrections_stay(before: State, after: State) -> Bool {
  after.name_corrections.all_old_rows(before.name_corrections, _ => false)
}

// ## Invitations

// A row only goes along with its account, so nobody can hide who brought them in.
fn has_real_sender(before: State, after: State, tx: Tx) -> Bool {
  after.inviters.all_changes(before.inviters, (id, _, sender) => {
    match tx.members.get(id) {
      some(member) => member.invited and is_lead(tx.role) and sender == tx.user_id
      none => sender is none
    }
  })
}

// Nothing lists the accounts that a change has edited, so this goes through them all.
fn senders_lead(after: State, tx: Tx) -> Bool {
  tx.members.list().items.filter(it => it.invited).all(invitee => {
    id = after.inviters.get(invitee.id) else return true
    tx.members.get(id) is some(sender) and is_lead(sender.role) and not sender.disabled
  })
}

// ## Entries

fn entries_stay(before: State, after: State) -> Bool {
  after.entries.all_old_rows(before.entries, _ => false)
    and after.buildings.all_old_rows(before.buildings, _ => false)
}

// With nothing erased, this leaves the end as the only place for a new entry.
fn has_no_gaps(before: State, after: State) -> Bool {
  after.entries.all_changes(before.entries, (key, _, added) => {
    (building, number) = key
    added?.stamp.number == number and (number == 1 or after.entries.has((building, number - 1)))
  })
}

fn lead_decides(before: State, after: State, tx: Tx) -> Bool {
  after.entries.all_changes(before.entries, (_, _, added) => {
    change = added?.change else return true
    is_lead(tx.role) or change is :wall_added(_) | :pair_added(_, _) | :pair_corrected(_, _, _)
  })
}

fn is_signed(before: State, after: State, tx: Tx) -> Bool {
  after.entries.all_changes(before.entries, (key, _, added) => {
    stamp = added?.stamp else return true
    comes_with_sample = after.is_sample(key.0) and not before.buildings.has(key.0)
    comes_with_sample or (stamp.author == signer(before, tx) and stamp.at == tx.now)
  })
}

fn corrects_own(before: State, after: State, tx: Tx) -> Bool {
  after.entries.all_changes(before.entries, (key, _, added) => {
    some(:pair_corrected(id, _, _)) = added?.change else return true
    is_lead(tx.role) or after.register_before(key).pair(id).taken.author.id == tx.user_id
  })
}

fn has_exact_basis(before: State, after: State) -> Bool {
  after.entries.all_changes(before.entries, (key, _, added) => {
    some(:figure_adopted(adoption)) = added?.change else return true
    adoption.basis == after.register_before(key).counted(adoption.wall, adoption.band)
  })
}

// Only the rules use this, so a slip in the code that stamps an entry can't hide in both.
fn signer(before: State, tx: Tx) -> Author {
  Author { id: tx.user_id, name: before.name_of(tx.user_id) }
}

fn State.register_before(self, key: (Text, Int)) -> Register {
  Register.after(@entries.all().under(key.0).before(key).values())
}

// ## Whose a name is

pub fn State.name_of(self, user_id: Str) -> Text { @names.get(user_id) else "" }

// The oldest comes first.
pub fn State.corrections_of(self, user_id: Str) -> List<NameCorrection> {
  @name_corrections.all().under(user_id).values()
}

// The history shows authors by name alone, so this includes those who have left.
pub fn State.is_anothers_name(self, user_id: Str, name: Str) -> Bool {
  wanted = key_of(name)
  @names.all().keys().any(id => id != user_id and key_of(@name_of(id)) == wanted)
}

// Old extracts and past dates still bear a name that's been corrected, so it stays with those who
// have had it. Two people can have had one name, if the settings added a lead under it, or if an
// earlier release saved two names that now count as the same.
pub fn State.was_anothers_name(self, user_id: Str, name: Str) -> Bool {
  wanted = key_of(name)
  if key_of(@name_of(user_id)) == wanted { return false }
  var is_anothers = false
  for row in @name_corrections.all() {
    if key_of(row.value().was) != wanted { continue }
    if row.key().0 == user_id { return false }
    is_anothers = true
  }

  is_anothers
}
