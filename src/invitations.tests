// Whose an invitation is, and how long it lasts.
import test_tabs { css }
import server/scenarios { TestClient, anonymous, checkpoint, wait }
import ./account { mailed_code, signed_in }
import ./main { play }
import ./old_data { start_on_old_data }
import ./people { id_of, invited }
import ./reset
import ./roles { Role }

with scenarios

// Returns the code in their link.
pub fn invite(lead: TestClient, name: Str, role: Role = :surveyor) -> Text {
  since = checkpoint()
  lead.send(Server.people.invite(name, "{name.lower_ascii()}@example.com", role))
  mailed_code(name, since)
}

// Tries to choose a password by the link.
pub fn link_works(code: Str) -> Bool {
  anonymous().send(Server.reset.set_password(code, "a-password")) catch e {
    expect e.code == "bad-link"
    return false
  }

  true
}

// Everyone on Team, as "Ann", or as "Ann by Lena" if it shows who invited them.
fn team(lead: TestClient) -> List<Text> {
  lead.send(Server.people.list()).map(person => match person.inviter {
    some(inviter) => "{person.name} by {inviter.name}"
    none => person.name
  })
}

test "Team shows who invited each person last, before and after they join" with test_tabs {
  play(() => {
    (lena, lou) = (signed_in("Lena"), invited("Lou", :lead).0)
    _ = invite(lena, "Max", :lead)
    code = invite(lou, "Max", :lead)
    tab = lena.open_tab("/people")
    (by_lena, by_lou) = ("Invited by Lena (lena@example.com)", "Invited by Lou (lou@example.com)")
    expect tab.texts(css("li small")) == ["lead", "lead", by_lena, "lead, invited", by_lou]

    // Once he has joined, nobody can put their own name in Lou's place.
    expect link_works(code)
    expect invite(lena, "Max", :lead) fails e and e.code == "taken"
    tab.reload()
    expect tab.texts(css("li small")) == ["lead", "lead", by_lena, "lead", by_lou]
  })
}

test "accounts from before inviters were recorded show none, until they're invited again" {
  play(() => {
    lena = start_on_old_data().lena
    expect team(lena) == ["Lena", "Sam", "Liz", "Max", "Mia"]
    _ = invite(lena, "Mia")
    expect team(lena) == ["Lena", "Sam", "Liz", "Max", "Mia by Lena"]
  })
}

test "disabling a lead withdraws their invitations for good, and nobody else's" {
  play(() => {
    (lena, (lou, lous_id)) = (signed_in("Lena"), invited("Lou", :lead))
    lous_codes = [invite(lou, "Max", :lead), invite(lou, "Mia")]
    neds_code = invite(lena, "Ned")
    for is_disabled in [true, false] {
      lena.send(Server.people.set_disabled(lous_id, is_disabled))
      expect not lous_codes.any(code => link_works(code))
      expect team(lena) == ["Lena", "Lou by Lena", "Ned by Lena"]
    }

    expect link_works(neds_code)
    expect team(lena) == ["Lena", "Lou by Lena", "Ned by Lena"]
  })
}

test "making a lead a surveyor ends every link to their invitation, and frees its address and name" {
  play(() => {
    (lena, (lou, lous_id)) = (signed_in("Lena"), invited("Lou", :lead))
    old_code = invite(lou, "Max", :lead)
    lena.send(Server.people.set_role(lous_id, :surveyor))
    expect not link_works(old_code)

    since = checkpoint()
    for _ in 0..2 {
      anonymous().send(Server.reset.send_link("max@example.com"))
      wait(1h, jumps: 10)
    }

    expect since.outgoing_calls("MAIL").is_empty()
    new_code = invite(lena, "Max", :lead)
    expect not link_works(old_code) and link_works(new_code) and not link_works(old_code)
  })
}
