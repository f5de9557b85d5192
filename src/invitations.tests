// Whose an invitation is, and how long it lasts.
import sim
import test_tabs { css }
import server/scenarios { TestClient, anonymous, checkpoint, wait }
import ./account
import ./main { play }
import ./people { Contact }
import ./reset
import ./roles { Role }
import ./testing/disks { maxs_code, mias_code, start_on_old_data }
import ./testing/races { race }
import ./testing/team { invite, joined, link_works, listed, signed_in }

with scenarios

// Returns Lena, Lou, and the id of Lou's account.
fn two_leads() -> (TestClient, TestClient, Text) {
  (lena, lou) = (signed_in("Lena"), joined("Lou", :lead))
  id = listed(lena, "Lou").id
  (lena, lou, id)
}

// Everyone on Team, as "Ann", or as "Ann by Lena" if it shows who invited them.
fn team(lead: TestClient) -> List<Text> {
  lead.send(Server.people.list()).map(person => match person.inviter {
    some(inviter) => "{person.name} by {inviter.name}"
    none => person.name
  })
}

test "Team shows who invited each person last, before and after they join" with test_tabs {
  play(() => {
    (lena, lou) = (signed_in("Lena"), joined("Lou", :lead))
    _ = invite(lena, "Max", :lead)
    code = invite(lou, "Max", :lead)
    tab = lena.open_tab("/people")
    (by_lena, by_lou) = ("Invited by Lena (lena@example.com)", "Invited by Lou (lou@example.com)")
    expect tab.texts(css("li small")) == ["lead", "lead", by_lena, "lead, invited", by_lou]

    // Once he has joined, nobody can put their own name in Lou's place.
    expect link_works(code)
    expect invite(lena, "Max", :lead) fails e and e.code == "taken"
    tab.reload()
    expect tab.texts(css("li small")) == ["lead", "lead", by_lena, "lead", by_lou]
  })
}

test "accounts from before inviters were recorded show none, until they're invited again" {
  play(() => {
    lena = start_on_old_data().lena
    expect team(lena) == ["Lena", "Sam", "Liz", "Max", "Mia"]
    _ = invite(lena, "Mia")
    expect team(lena) == ["Lena", "Sam", "Liz", "Max", "Mia by Lena"]
  })
}

test "disabling a lead withdraws their invitations for good, and nobody else's" {
  play(() => {
    (lena, lou, lous_id) = two_leads()
    lous_codes = [invite(lou, "Max", :lead), invite(lou, "Mia")]
    neds_code = invite(lena, "Ned")
    for is_disabled in [true, false] {
      told = lena.send(Server.people.set_disabled(lous_id, is_disabled))
      expect told.map(it => it.name) == if is_disabled { ["Max", "Mia"] } else { [] }
      expect not lous_codes.any(code => link_works(code))
      expect team(lena) == ["Lena", "Lou by Lena", "Ned by Lena"]
    }

    expect link_works(neds_code)
    expect team(lena) == ["Lena", "Lou by Lena", "Ned by Lena"]
  })
}

test "making a lead a surveyor ends every link to their invitation, and frees its address and name" {
  play(() => {
    (lena, lou, lous_id) = two_leads()
    old_code = invite(lou, "Max", :lead)
    _ = lena.send(Server.people.set_role(lous_id, :surveyor))
    expect not link_works(old_code)

    since = checkpoint()
    for _ in 0..2 {
      anonymous().send(Server.reset.send_link("max@example.com"))
      wait(1h, jumps: 10)
    }

    expect since.outgoing_calls("MAIL").is_empty()
    new_code = invite(lena, "Max", :lead)
    expect not link_works(old_code) and link_works(new_code) and not link_works(old_code)
  })
}

test "an invitation belongs to the lead who sent it last" {
  play(() => {
    (lena, lou, lous_id) = two_leads()
    (role, is_lous) = (each(Role.all), each(false, true))
    senders = if is_lous { [copy lena, lou] } else { [lou, copy lena] }
    codes = senders.map(lead => invite(lead, "Max", role))
    _ = lena.send(Server.people.set_disabled(lous_id, true))
    expect codes.map(code => link_works(code)) == [false, not is_lous]
    expect team(lena)[2..] == if is_lous { [] } else { ["Max by Lena"] }
  })
}

test "an invitation with no recorded sender lasts until any lead is removed" {
  play(() => {
    lena = start_on_old_data().lena
    expect lena.send(Server.people.set_disabled(listed(lena, "Sam").id, true)) == []
    expect link_works(mias_code)
    expect lena.send(Server.people.set_role(listed(lena, "Liz").id, :surveyor))
      == [Contact { name: "Max", email: "max@example.com" }]
    expect not link_works(maxs_code)
    expect team(lena) == ["Lena", "Sam", "Liz", "Mia"]
    expect signed_in("Mia").send(Server.account.me()).name == "Mia"
  })
}

test "a lead who is refused a change to their own account keeps their invitations" {
  play(() => {
    (_, lou, lous_id) = two_leads()
    code = invite(lou, "Max")
    expect lou.send(Server.people.set_disabled(lous_id, true)) fails e and e.kind is :forbidden
    expect lou.send(Server.people.set_role(lous_id, :surveyor)) fails e and e.kind is :forbidden
    expect link_works(code)
  })
}

// ## Raising an invitation's role

const invite_again =
  "Only an invitation's sender can make its invitee a lead. Invite them again as a lead instead."

fn joins_as_lead(name: Str, code: Str) -> Bool {
  expect link_works(code)
  signed_in(name).send(Server.account.me()).is_lead
}

test "a lead can't make another's invitee a lead, so nobody joins on their say once they're removed"
    with test_tabs {
  play(() => {
    (lena, lou, lous_id) = two_leads()
    (code, tab) = (invite(lena, "Eve"), lou.open_tab("/people"))
    tab.click("Make eve@example.com lead")
    expect tab.screen().contains(invite_again)
    expect lou.send(Server.people.set_role(listed(lou, "Eve").id, :lead)) fails e
      and (e.kind, e.message) == (:forbidden, invite_again)
    expect lena.send(Server.people.set_disabled(lous_id, true)) == []
    expect not joins_as_lead("Eve", code)
  })
}

test "inviting someone again as a lead makes the invitation that lead's, and it goes with them" {
  play(() => {
    (lena, lou, lous_id) = two_leads()
    codes = [invite(lena, "Eve"), invite(lou, "Eve", :lead)]
    expect team(lena)[2..] == ["Eve by Lou"]
    expect lena.send(Server.people.set_disabled(lous_id, true))
      == [Contact { name: "Eve", email: "eve@example.com" }]
    expect not codes.any(code => link_works(code))
  })
}

test "an invitation's sender can raise it, and any lead can lower it or promote whoever joins" {
  play(() => {
    (lena, lou) = (signed_in("Lena"), joined("Lou", :lead))
    (code, is_lowered) = (invite(lena, "Eve"), each(false, true))
    id = listed(lena, "Eve").id
    _ = lena.send(Server.people.set_role(id, :lead))
    if is_lowered { _ = lou.send(Server.people.set_role(id, :surveyor)) }
    expect joins_as_lead("Eve", code) != is_lowered
    _ = lou.send(Server.people.set_role(id, :lead))
    expect signed_in("Eve").send(Server.account.me()).is_lead
  })
}

test "an invitee with no recorded sender is only made a lead by being invited again" {
  play(() => {
    lena = start_on_old_data().lena
    for lead in [copy lena, signed_in("Liz")] {
      expect lead.send(Server.people.set_role(listed(lead, "Mia").id, :lead)) fails e
        and e.message == invite_again
    }

    expect joins_as_lead("Mia", invite(lena, "Mia", :lead))
  })
}

// ## Telling the lead

test "the lead is told whose invitations were withdrawn, until they dismiss that" with test_tabs {
  play(() => {
    (lena, lou, liz) = (signed_in("Lena"), joined("Lou", :lead), joined("Liz", :lead))
    _ = [invite(lou, "Max", :lead), invite(lou, "Mia"), invite(lena, "Ned"), invite(liz, "Oz")]
    (tab, told) = (lena.open_tab("/people"), css("#withdrawn li"))
    tab.click("Disable lou@example.com")
    expect tab.texts(told) == ["Max (max@example.com)", "Mia (mia@example.com)"]
    expect tab.is_focused(css("#withdrawn")) and tab.count(css(".list > li")) == 5

    // It's still there after a removal that withdraws nothing, and while one is sent again.
    tab.click("Make lou@example.com surveyor")
    tab.click("Make liz@example.com surveyor")
    tab.type("Their name", "Mia")
    tab.type("Their email", "mia@example.com")
    tab.click("Invite")
    wait(1m)
    expect tab.texts(told)
      == ["Max (max@example.com)", "Mia (mia@example.com)", "Oz (oz@example.com)"]

    tab.click("Dismiss")
    tab.click("Disable ned@example.com")
    expect tab.count(css("#withdrawn")) == 0
  })
}

test "the lead is told of withdrawn invitations after a lost or late reply, and leaving Team"
    with test_tabs {
  play(() => {
    _ = invite(joined("Lou", :lead), "Max")
    tab = signed_in("Lena").open_tab("/people")
    tab.set_network(each(:lost_reply(1), :late_request(5s)), only: "/_calls/people/set_")
    tab.click(each("Disable lou@example.com", "Make lou@example.com surveyor"))
    tab.click("Buildings")
    wait(45s)
    tab.click("Team")
    expect tab.texts(css("#withdrawn li")) == ["Max (max@example.com)"]
  })
}

// ## At the same moment

test "someone who accepts as their sender is disabled has joined or is gone, even after a crash" {
  set_time_limit(5m)
  play(() => {
    (lena, lou, lous_id) = two_leads()
    code = invite(lou, "Max", :lead)
    disabling = Server.people.set_disabled(lous_id, true)
    (acceptance, removal) = race(
      anonymous().new_call(Server.reset.set_password(code, "a-password")),
      lena.new_call(disabling),
      faults: sim.FaultKind.all,
    )

    // Lou is disabled along with his invitation, or neither has happened.
    everyone = lena.send(Server.people.list())
    is_waiting = everyone.any(it => it.is_invited)
    if everyone[1].is_disabled { expect not is_waiting } else { expect everyone.size == 3 }
    if removal.end is :status(200) { expect everyone[1].is_disabled }

    has_joined = everyone.size == 3 and not is_waiting
    if acceptance.end is :status(200) { expect has_joined }
    if acceptance.end is :status(400) { expect not has_joined }

    _ = lena.send(disabling)
    expect not link_works(code)
    expect team(lena)[2..] == if has_joined { ["Max by Lou"] } else { [] }
    signing_in = anonymous().post_call(Server.account.sign_in("max@example.com", "a-password"))
    expect (signing_in.status() == 200) == has_joined
  })
}

test "an invitation that's sent as its sender is removed doesn't outlast them" {
  set_time_limit(5m)
  play(() => {
    (lena, lou, lous_id) = two_leads()
    (invitation, removal) = race(
      lou.new_call(Server.people.invite("Max", "max@example.com", :lead)),
      if each(false, true) {
        lena.new_call(Server.people.set_disabled(lous_id, true))
      } else {
        lena.new_call(Server.people.set_role(lous_id, :surveyor))
      },
    )

    expect invitation.status() is 200 | 401 | 403 and removal.status() == 200
    expect team(lena) == ["Lena", "Lou by Lena"]
  })
}

test "an invitation that's raised as another lead sends it again has the role that they gave it" {
  set_time_limit(5m)
  play(() => {
    (lena, lou) = (signed_in("Lena"), joined("Lou", :lead))
    _ = invite(lou, "Eve")
    (raising, resending) = race(
      lou.new_call(Server.people.set_role(listed(lou, "Eve").id, :lead)),
      lena.new_call(Server.people.invite("Eve", "eve@example.com", :surveyor)),
    )

    expect raising.status() is 200 | 403 and resending.status() == 200
    eve = copy lena.send(Server.people.list())[2]
    expect eve.inviter?.name == "Lena" and eve.role is :surveyor
  })
}
