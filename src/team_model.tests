// Compares the real server with a plain model of NOTES.md, while leads invite, remove and restore
// one another and correct names, and the people whom they invite join or don't.
import server/scenarios { TestClient, anonymous, checkpoint, move_clock }
import ./main { play }
import ./people { Contact }
import ./reset
import ./roles { Role }
import ./testing/disks { maxs_code, mias_code, start_on_old_data }
import ./testing/team { correct_name, invite, link_works, listed, mailed_code, signed_in }

with scenarios

table Guest | title: Str {
  max       | "Max"
  mia       | "Mia"
  ned       | "Ned"
}

// A name that a correction gives. There are few, so that they often clash.
table Alias | title: Str {
  alex      | "Alex"
  loud_alex | "ALEX"
  sam       | "Sam"
  ned       | "ned"
  mia       | "Mia"
}

// A number picks one of the leads, or one of the other accounts, counting round.
type Pick = Int where 0 <= it <= 4

type Deed =
  | invite(guest: Guest, role: Role)
  | accept(guest: Guest)
  | ask_for_link(guest: Guest)
  | delete(guest: Guest)
  | set_role(whose: Pick, role: Role)
  | set_disabled(whose: Pick, is_disabled: Bool)
  | correct(whose: Pick, alias: Alias)

data Step { lead: Pick, deed: Deed }

type Steps = List<Step> where it.size <= 12

// `name` is the one that they were invited under, and `corrected` has those that they've been given
// since. `code` is the one link that should work for them.
data Account {
  name: Text,
  role: Role,
  sender: Text? = none,
  has_joined: Bool = false,
  is_disabled: Bool = false,
  code: Text? = none,
  corrected: List<Text> = [],
}

fn Account.goes_by(self) -> Text { @corrected.last() else @name }

fn Account.can_lead(self) -> Bool { @role is :lead and @has_joined and not @is_disabled }

// `codes` has every link that was ever mailed.
data Model { accounts: List<Account>, codes: List<Text> }

// This is what the old data has, in which nobody has a sender.
fn Model.new() -> Model {
  Model {
    accounts: [
      Account { name: "Lena", role: :lead, has_joined: true },
      Account { name: "Sam", role: :surveyor, has_joined: true },
      Account { name: "Liz", role: :lead, has_joined: true },
      Account { name: "Max", role: :lead, code: maxs_code },
      Account { name: "Mia", role: :surveyor, code: mias_code },
    ],
    codes: [maxs_code, mias_code],
  }
}

// Returns the position of the guest's account, if it has a link that should work.
fn Model.waiting(self, guest: Guest) -> Int? {
  @accounts.find_where(it => it.name == guest.title and it.code is not none)
}

// Whether anyone but `owner` has this name, or has had it.
fn Model.is_taken(self, name: Str, owner: Str) -> Bool {
  @accounts.any(account => {
    account.name != owner
      and (account.corrected + [account.name]).any(it => it.equals_no_case_ascii(name))
  })
}

fn Model.give_code(edit self, at: Int, code: Str) {
  @accounts[at].code = code
  @codes.push(code)
}

// Returns those whose invitations end when this account is demoted or disabled.
fn Model.end_say(edit self, was: Account) -> List<Contact> {
  if was.role is :surveyor or not was.has_joined { return [] }
  gone = @accounts.filter(it => not it.has_joined and (it.sender is none or it.sender == was.name))
  @accounts.retain(it => not gone.has(it))
  gone.map(it => Contact { name: it.name, email: "{it.name.lower_ascii()}@example.com" })
}

// Takes the step in both the server and the model, unless the page wouldn't offer it.
fn Model.take_step(edit self, lead_name: Str, lead: TestClient, deed: Deed) {
  others = List.filled_by(@accounts.size, at => at).filter(at => @accounts[at].name != lead_name)
  match deed {
    :invite(guest, role) => {
      name = guest.title
      if @is_taken(name, name) {
        expect invite(lead, name, role) fails e and e.field == "name"
        return
      }

      if not @accounts.any(it => it.name == name) { @accounts.push(Account { name, role }) }
      at = @accounts.find_where(it => it.name == name) else never
      if @accounts[at].has_joined or @accounts[at].is_disabled { return }
      @accounts[at] = Account { name, role, sender: lead_name }
      @give_code(at, invite(lead, name, role))
    }
    :accept(guest) => {
      at = @waiting(guest) else return
      expect link_works(@accounts[at].code else never)
      (@accounts[at].has_joined, @accounts[at].code) = (true, none)
    }
    :ask_for_link(guest) => {
      at = @waiting(guest) else return
      move_clock(1h)
      since = checkpoint()
      anonymous().send(Server.reset.send_link("{guest.name}@example.com"))
      @give_code(at, mailed_code(guest.title, since))
    }
    :delete(guest) => {
      at = @accounts.find_where(it => it.name == guest.title and not it.has_joined) else return
      lead.send(Server.people.withdraw(listed(lead, guest.title).id))
      _ = @accounts.remove(at)
    }
    :set_role(whose, role) => {
      at = others[whose % others.size]
      was = copy @accounts[at]
      setting = Server.people.set_role(listed(lead, was.goes_by()).id, role)
      if role is :lead and not was.has_joined and was.sender != lead_name {
        expect lead.send(setting) fails e and e.kind is :forbidden
        return
      }

      told = lead.send(setting)
      @accounts[at].role = role
      ended = if role is :surveyor { @end_say(was) } else { [] }
      expect told == ended
    }
    :set_disabled(whose, is_disabled) => {
      at = others[whose % others.size]
      was = copy @accounts[at]
      told = lead.send(Server.people.set_disabled(listed(lead, was.goes_by()).id, is_disabled))
      @accounts[at].is_disabled = is_disabled
      if is_disabled { @accounts[at].code = none }
      ended = if is_disabled { @end_say(was) } else { [] }
      expect told == ended
    }
    :correct(whose, alias) => {
      at = whose % @accounts.size
      (was, name) = (copy @accounts[at], Text(alias.title))
      if was.has_joined and name != was.goes_by() and not @is_taken(name, was.name) {
        correct_name(lead, was.goes_by(), name)
        @accounts[at].corrected.push(name)
      } else {
        expect correct_name(lead, was.goes_by(), name) fails e and e.kind is :invalid
      }
    }
  }
}

fn compare(steps: [Step]) {
  _ = start_on_old_data()
  var model = Model()
  for step in steps {
    leads = model.accounts.filter(it => it.can_lead()).map(it => it.name)
    name = leads[step.lead % leads.size]
    lead = signed_in(name)
    model.take_step(name, lead, step.deed)
    shown = lead.send(Server.people.list())
    expect shown.map(it => (it.name, it.role, it.inviter?.name, not it.is_invited, it.is_disabled))
      == model.accounts.map(it => {
        sender = model.accounts.first_where(other => other.name == it.sender)?.goes_by()
        (it.goes_by(), it.role, sender, it.has_joined, it.is_disabled)
      })

    expect shown.map(person => person.corrections.map(it => it.now))
      == model.accounts.map(it => it.corrected)
  }

  for code in model.codes {
    expect link_works(code) == model.accounts.any(it => it.code == code)
  }
}

test "Team and every link that was mailed agree with the model" (steps: Steps) {
  set_time_limit(5m)
  play(() => compare(steps))
}

// Generated steps might seldom remove a lead who has an invitation out, so this makes sure.
test "whatever is done to an invitation, or to a lead, each way of removing Liz follows the model" {
  set_time_limit(5m)
  (liz, ned) = (1, 4)  // as Lena picks them
  meanwhile: List<Deed> = [
    :invite(:ned, :surveyor), :invite(:max, :lead), :accept(:ned), :ask_for_link(:ned),
    :delete(:ned), :set_role(ned, :surveyor), :set_disabled(ned, true), :set_role(liz, :lead),
    :set_disabled(liz, false),
  ]

  play(() => {
    removal: Deed = each(:set_role(liz, :surveyor), :set_disabled(liz, true))
    lenas: List<Deed> = [each(meanwhile), removal, :set_role(liz, :lead), :set_disabled(liz, false)]
    lizs = Step { lead: 1, deed: :invite(:ned, :lead) }
    compare([lizs] + lenas.map(deed => Step { lead: 0, deed }))
  })
}

// Generated steps might seldom raise an invitation that has changed hands.
test "whoever has sent Mia's invitation, each lead's change to her role follows the model" {
  set_time_limit(5m)
  play(() => {
    senders: List<Pick> = each([], [0], [1], [0, 1])
    sent = senders.map(lead => Step { lead, deed: :invite(:mia, :surveyor) })
    changed = Step { lead: each(0, 1), deed: :set_role(3, each(Role.all)) }
    compare(sent + [changed, Step { lead: 0, deed: :accept(:mia) }])
  })
}

// Generated steps might seldom reach for a name that someone has given up.
test "once Sam has been Ned, each correction and invitation follows the model" {
  set_time_limit(5m)
  play(() => {
    deeds: List<Deed> = [
      :correct(1, :ned),
      :correct(1, :alex),
      :invite(:ned, :lead),
      :correct(each(0, 1, 4), each(Alias.all)),
    ]
    compare(deeds.map(deed => Step { lead: 0, deed }))
  })
}
