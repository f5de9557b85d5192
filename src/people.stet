// What a lead does to other people's accounts. Leads can demote or disable each other, but nobody
// can do either to their own account, so a lead is always left.
//
// Nothing here sets a password or an address, since whoever can do that can make entries in
// anyone's name. People choose their own passwords, by a link that's mailed to them.
import calls
import settings
import server/backend { After, Staff, Tx }
import server/config
import server/members
import server/password_reset
import ../share/viewed_name { ViewedName }
import ./account_mail
import ./entry { Author, Reason, Stamp }
import ./name_history { NameCorrection }
import ./roles { Role }
import ./state { database, State, UserName }
import ./text_rules

// If the role went to whoever came first, a stranger could take over a new server. If no lead can
// sign in, a new ADMIN_EMAIL adds another, who can then disable the old ones.
pub fn add_first_lead() {
  name = UserName.of("{settings.text("ADMIN_NAME") else "Lead surveyor"}")
    else fail config.invalid("ADMIN_NAME", "set it to a name of up to 100 characters")

  members.add_admin_from_env_with(
    "ADMIN_EMAIL",
    "ADMIN_PASSWORD",
    database,
    Role.lead.rank(),
    (draft, lead) => {
      // This is only checked here, so that a name that's already saved doesn't stop a start.
      text_rules.check_name(name) catch _ {
        fail config.invalid("ADMIN_NAME", "set it to a visible name with no direction control")
      }

      draft.state.names.insert(lead.id, name)
    },
  )
}

pub data Contact { name: Text, email: Text }

// `inviter` is none for a lead whom the settings added, and for an account from before inviters
// were recorded.
pub data Person {
  key id: Text,
  name: Text,
  email: Text,
  role: Role,
  inviter: Contact?,
  is_invited: Bool,
  is_disabled: Bool,
  may_change: Bool,
  corrections: List<NameCorrection>,
  viewed: ViewedName,
}

export query list(staff: Staff) -> List<Person> {
  database.members().list().items.map(member => {
    corrections = listed_corrections(database.state(), member.id)
    Person {
      id: member.id,
      name: database.state().name_of(member.id),
      email: member.name,
      role: roles.with_rank(member.role),
      inviter: inviter_of(member.id),
      is_invited: member.invited,
      is_disabled: member.disabled,
      may_change: member.id != staff.id,
      corrections,
      viewed: name_history.view_of(member.id, corrections),
    }
  })
}

// Each bears the present name of the lead who made it.
fn listed_corrections(db: State, id: Str) -> List<NameCorrection> {
  var corrections = db.corrections_of(id)
  for edit it in corrections { it.stamp.author.name = db.name_of(it.stamp.author.id) }
  corrections
}

fn inviter_of(id: Str) -> Contact? {
  sender = try database.members().get(try database.state().inviters.get(id))
  Contact { name: database.state().name_of(sender.id), email: sender.name }
}

// Adds a member, and mails them a link. Until they've used it, inviting them again sends a new one.
// Checking the mail settings needs a port, which a transaction can't use. So this returns `After`,
// and Invitation's `save` is the transaction.
export mutation invite(_: Staff, name: UserName, email: Text, role: Role) -> After<Invitation, ()> {
  account_mail.check_can_send()
  After(Invitation { name, email, role })
}

data Invitation { name: UserName, email: Text, role: Role }

Invitation is backend.Change {
  fn save(self, staff: Staff, edit db: State, edit tx: Tx) {
    member = password_reset.invite(edit tx, @email, members.as_staff(staff), database)
    check_may_be_named(db, member.id, @name)
    db.names.put(member.id, @name)
    db.inviters.put(member.id, tx.user_id)
    give_role(staff, db, edit tx, member.id, @role)
  }
}

fn check_may_be_named(db: State, id: Str, name: Str) {
  text_rules.check_name(name)
  if db.is_anothers_name(id, name) {
    fail calls.invalid("Someone else has that name. Add a surname or an initial.", field: "name")
  }

  if db.was_anothers_name(id, name) {
    fail calls.invalid(
      "Someone else has had that name. Add a surname or an initial.",
      field: "name",
    )
  }
}

export mutation correct_name(
  _: Staff,
  edit db: State,
  edit tx: Tx,
  viewed: ViewedName,
  name: UserName,
  reason: Reason,
) {
  // Nobody else's name changes, and nobody else goes by the new one.
  claim if succeeds {
    db.names.row(viewed.person) == name and every other: Text {
      other == viewed.person
        or (db.names.row(other) == (old db).names.row(other)
          and if db.names.row(other) is some(theirs) {
            text_rules.key_of(theirs) != text_rules.key_of(name)
          })
    }
  }

  id = viewed.person
  member = tx.members.get(id) else fail calls.not_found("There's no such person.")
  if member.invited {
    fail calls.invalid("They haven't joined. Invite them again instead.")
  }

  name_history.check_view(listed_corrections(db, id), viewed)
  was = db.name_of(id)
  if name == was {
    fail calls.invalid("That's already their name.", field: "name")
  }

  check_may_be_named(db, id, name)
  text_rules.check_reason(reason)

  number = db.name_corrections.count_under(id) + 1
  stamp = Stamp {
    number,
    author: Author { id: tx.user_id, name: db.name_of(tx.user_id) },
    at: tx.now,
  }

  db.name_corrections.insert((id, number), NameCorrection { stamp, was, now: name, reason })
  db.names.put(id, name)
}

export mutation withdraw(staff: Staff, edit db: State, edit tx: Tx, id: Text) {
  remove_invitee(staff, edit db, edit tx, id)
}

// Returns those whose invitations this withdrew.
export mutation set_role(
  staff: Staff,
  edit db: State,
  edit tx: Tx,
  id: Text,
  role: Role,
) -> List<Contact> {
  withdrawn = if role is :lead { [] } else { withdraw_sent_by(staff, edit db, edit tx, id) }
  give_role(staff, db, edit tx, id, role)
  withdrawn
}

// An invitation ends when its sender is removed. If anyone else could raise its role, their say
// would outlast them.
pub fn give_role(staff: Staff, db: State, edit tx: Tx, id: Str, role: Role) {
  claim before members.set_role(_, whose, rank, _, _) {
    if (old tx).members.get(whose)?.invited == true and rank > Role.surveyor.rank() {
      db.inviters.row(whose) == (old tx).user_id
    }
  }

  is_invited = tx.members.get(id)?.invited == true
  if is_invited and role is :lead and db.inviters.get(id) != tx.user_id {
    fail calls.forbidden(
      "Only an invitation's sender can make its invitee a lead. Invite them again as a lead instead."
    )
  }

  members.set_role(edit tx, id, role.rank(), members.as_staff(staff), database)
}

// For someone who has left. They're signed out and can't sign in, and their rows stay. Returns
// those whose invitations this withdrew.
export mutation set_disabled(
  staff: Staff,
  edit db: State,
  edit tx: Tx,
  id: Text,
  is_disabled: Bool,
) -> List<Contact> {
  if not is_disabled {
    members.enable(edit tx, id, members.as_staff(staff), database)
    return []
  }

  withdrawn = withdraw_sent_by(staff, edit db, edit tx, id)
  members.disable(edit tx, id, members.as_staff(staff), database)
  withdrawn
}

// Call this just before someone is demoted or disabled, while their role still says whether they
// could have invited anyone. An invitation with no recorded sender may be any lead's.
fn withdraw_sent_by(staff: Staff, edit db: State, edit tx: Tx, id: Str) -> List<Contact> {
  sender = tx.members.get(id) else return []
  if sender.invited or not roles.is_lead(sender.role) { return [] }
  var withdrawn = List<Contact>()
  for invitee in tx.members.list().items.filter(it => it.invited) {
    if db.inviters.get(invitee.id) is some(inviter) and inviter != id { continue }
    withdrawn.push(Contact { name: db.name_of(invitee.id), email: invitee.name })
    remove_invitee(staff, edit db, edit tx, invitee.id)
  }

  withdrawn
}

// Removes someone who hasn't accepted, which ends their links and frees their address and name.
fn remove_invitee(staff: Staff, edit db: State, edit tx: Tx, id: Str) {
  members.withdraw_invitation(edit tx, id, members.as_staff(staff), database)
  db.names.remove(id)
  db.inviters.remove(id)
}
