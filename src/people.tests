import tasks
import test_tabs { open_tab }
import server/scenarios { TestClient, anonymous, checkpoint, kill, start }
import ./account { Me }
import ./main { play }
import ./people
import ./reset
import ./testing/races { race }
import ./testing/team { joined, listed, mailed_code, signed_in }

test "a lead invites another, demotes them, and disables them" with scenarios, test_tabs {
  play(() => {
    (office, since) = (signed_in("Lena").open_tab("/"), checkpoint())
    office.click("Team")
    office.type("Their name", "Ann")
    office.type("Their email", "ann@example.com")
    office.type("Their role", "lead")
    office.click("Invite")
    anonymous().send(Server.reset.set_password(mailed_code("Ann", since), "a-password"))

    ann = signed_in("Ann")
    expect ann.send(Server.people.list()).size == 2
    office.click("Make ann@example.com surveyor")
    expect ann.send(Server.people.list()) fails e and e.kind is :forbidden
    office.click("Disable ann@example.com")
    expect ann.send(Server.people.list()) fails e and e.kind is :signed_out
  })
}

test "a surveyor can't invite anyone, or make themselves a lead" with scenarios {
  play(() => {
    sam = joined("Sam")
    id = listed(signed_in("Lena"), "Sam").id
    inviting = Server.people.invite("Cy", "cy@example.com", :surveyor)
    expect sam.send(inviting) fails e and e.kind is :forbidden
    expect sam.send(Server.people.set_role(id, :lead)) fails e and e.kind is :forbidden
  })
}

test "a lead can disable another, even the first, but not themselves" with scenarios {
  play(() => {
    (ann, first) = (joined("Ann", :lead), signed_in("Lena"))
    ann_id = listed(ann, "Ann").id
    _ = ann.send(Server.people.set_disabled(listed(ann, "Lena").id, true))
    expect first.send(Server.people.list()) fails e and e.kind is :signed_out
    expect ann.send(Server.people.set_disabled(ann_id, true)) fails e and e.kind is :forbidden
  })
}

test "a lead can't rename or remove someone who has joined, by way of an invitation"
    with scenarios {
  play(() => {
    (sam, lena) = (joined("Sam"), signed_in("Lena"))
    expect lena.send(Server.people.invite("Max", "Sam@example.com", :lead)) fails e
      and e.code == "taken"
    expect lena.send(Server.people.withdraw(listed(lena, "Sam").id)) fails e and e.code == "in_use"
    expect sam.send(Server.account.me()) == Me { name: "Sam", is_lead: false }
  })
}

test "a lead can't invite an address of their own under a colleague's name" with scenarios {
  play(() => {
    max_lead = joined("Max", :lead)
    expect max_lead.send(Server.people.invite("Lena", "max2@example.com", :lead)) fails e
      and e.field == "name"
  })
}

test "a name doesn't stop a second invitation, or a lead whom the settings add" with scenarios {
  play(() => {
    lena = signed_in("Lena")
    for _ in 0..2 {
      lena.send(Server.people.invite("Ann", "ann@example.com", :surveyor))
    }

    expect lena.send(Server.people.invite("\u{ad}", "cy@example.com", :surveyor)) fails e
      and e.message == "Enter a name."

    kill()
    start(["ADMIN_EMAIL=rescue@example.com"])
    expect signed_in("Rescue").send(Server.account.me()) == Me { name: "Lena", is_lead: true }
  })
}

test "the settings add no lead under a name that's blank or reversed, and the server still starts"
    with scenarios {
  play(() => {
    name = each("\u{2800}", "\u{202e}aneL")
    for email in ["lena@example.com", "rescue@example.com"] {
      kill()
      start(["ADMIN_EMAIL={email}", "ADMIN_NAME={name}"])
      expect signed_in("Lena").send(Server.people.list()).map(it => it.name) == ["Lena"]
    }
  })
}

test "two leads who remove each other at the same moment leave one lead" with scenarios {
  play(() => {
    (max_lead, lena) = (joined("Max", :lead), signed_in("Lena"))
    _ = race(
      lena.new_call(Server.people.set_role(listed(lena, "Max").id, :surveyor)),
      max_lead.new_call(Server.people.set_disabled(listed(lena, "Lena").id, true)),
    )

    leads = [copy lena, copy max_lead]
    expect leads.count(it => it.post_call(Server.people.list()).status() == 200) == 1
  })
}
