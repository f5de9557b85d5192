import tasks
import server/scenarios { TestClient, anonymous, checkpoint, kill, start }
import ./account
import ./main { play }
import ./people { Person }
import ./state { UserName }
import ./testing/mills { Survey, Team, redesigned_mill }
import ./testing/races { race }
import ./testing/team { correct_name, invite, joined, listed, signed_in }

with scenarios

fn everyone(lead: TestClient) -> List<Text> { lead.send(Server.people.list()).map(it => it.name) }

test "a lead corrects their own name, which the settings don't put back" {
  play(() => {
    lena = redesigned_mill().mill.lena
    correct_name(lena, "Lena", "Lena Ortiz")
    expect listed(lena, "Sue").inviter?.name == "Lena Ortiz"
    kill()
    start([])
    expect lena.send(Server.account.me()).name == "Lena Ortiz"
    [made] = listed(lena, "Lena Ortiz").corrections else panic("There should be one.")
    expect (made.was, made.now, made.stamp.author.name) == ("Lena", "Lena Ortiz", "Lena Ortiz")
  })
}

test "a name has to differ, if only in case or spacing, and follows an invitation's rules" {
  play(() => {
    lena = redesigned_mill().mill.lena
    _ = invite(lena, "Max")
    names: List<UserName> = [" sue ", "Sam Pirce", "\u{ad}", "Max"]
    for name in names {
      expect correct_name(lena, "Sam Pirce", name) fails e and e.field == "name"
    }

    expect correct_name(lena, "Sam Pirce", "Sam", reason: "\u{200b}") fails e
      and e.field == "reason"
    correct_name(lena, "Sam Pirce", "SAM PIRCE")
    correct_name(lena, "SAM PIRCE", "SAM  PIRCE")
    correct_name(lena, "SAM  PIRCE", "é".repeat(100))
    expect everyone(lena) == ["Lena", "Lou", "Sue", "é".repeat(100), "Max"]
  })
}

test "only a lead corrects a name, and only that of someone who has joined" {
  play(() => {
    Survey { lena, sam, .. } = redesigned_mill().mill
    for name in ["Sam Pirce", "Sue"] {
      correcting = Server.people.correct_name(listed(lena, name).viewed, "Alex", "Why")
      expect sam.send(correcting) fails e and e.kind is :forbidden
      expect anonymous().send(correcting) fails e and e.kind is :signed_out
    }

    _ = invite(lena, "Max")
    expect correct_name(lena, "Max", "Alex") fails e and e.kind is :invalid
    expect lena.send(
      Server.people.correct_name(ViewedName { person: "sample" }, "Alex", "Why")
    ) fails e and e.kind is :not_found
    expect everyone(lena) == ["Lena", "Lou", "Sue", "Sam Pirce", "Max"]
  })
}

test "a correction is outdated by another of that person's, even one that only changed its case" {
  play(() => {
    Team { mill, lou, .. } = redesigned_mill()
    (sam, sue) = (listed(lou, "Sam Pirce").viewed, listed(lou, "Sue").viewed)
    correct_name(mill.lena, "Sam Pirce", "SAM PIRCE")
    correct_name(mill.lena, "SAM PIRCE", "Sam Pirce")
    correct_name(mill.lena, "Lena", "Lee")
    expect lou.send(Server.people.correct_name(sam, "Sam Pierce", "Why")) fails e
      and e.code == "outdated_view"
      and e.message
        == "Not saved. Since you opened this, Lee has corrected “SAM PIRCE” to “Sam Pirce”."
    lou.send(Server.people.correct_name(sue, "Susan", "Why"))
  })
}

test "a disabled person's name is corrected, and the old one can only go back to them" {
  play(() => {
    lena = redesigned_mill().mill.lena
    _ = lena.send(Server.people.set_disabled(listed(lena, "Sam Pirce").id, true))
    correct_name(lena, "Sam Pirce", "Sam Price")
    expect listed(lena, "Sam Price").is_disabled

    taken = "Someone else has had that name. Add a surname or an initial."
    expect lena.send(Server.people.invite("sam pirce", "max@example.com", :surveyor)) fails e
      and (e.field, e.message) == (some("name"), taken)
    expect correct_name(lena, "Sue", "sam pirce") fails e
      and (e.field, e.message) == (some("name"), taken)

    correct_name(lena, "Sam Price", "Sam Pirce")
    expect listed(lena, "Sam Pirce").corrections.map(it => (it.was, it.now))
      == [("Sam Pirce", "Sam Price"), ("Sam Price", "Sam Pirce")]
    expect correct_name(lena, "Sue", "Sam Price") fails e and e.message == taken
  })
}

test "a name that the settings gave two leads goes back to either, but never to both" {
  play(() => {
    lena = redesigned_mill().mill.lena
    is_corrected_first = each(false, true)
    if is_corrected_first { correct_name(lena, "Lena", "Lena Ortiz") }
    kill()
    start(["ADMIN_EMAIL=rescue@example.com"])
    if not is_corrected_first {
      expect correct_name(lena, "Lena", "LENA") fails e and e.field == "name"
      correct_name(lena, "Lena", "Lena Ortiz")
    }

    expect correct_name(lena, "Lena Ortiz", "Lena") fails e and e.field == "name"
    correct_name(lena, "Lena", "LENA")
    correct_name(lena, "LENA", "Rescue")
    expect correct_name(lena, "Sue", "Lena") fails e and e.field == "name"
    correct_name(lena, "Lena Ortiz", "Lena")
    expect correct_name(lena, "Rescue", "Lena") fails e and e.field == "name"
    expect everyone(lena) == ["Lena", "Lou", "Sue", "Sam Pirce", "Rescue"]
  })
}

// ## At the same moment

test "of two leads who give out one name, or correct one person, exactly one succeeds" {
  set_time_limit(5m)
  play(() => {
    Team { mill, lou, .. } = redesigned_mill()
    (sam, sue) = (listed(lou, "Sam Pirce").viewed, listed(lou, "Sue").viewed)
    (lenas, lous) = race(
      mill.lena.new_call(Server.people.correct_name(sam, "Alex", "Why")),
      match each(0..3) {
        0 => lou.new_call(Server.people.correct_name(sue, "Alex", "Why"))
        1 => lou.new_call(Server.people.invite("Alex", "alex@example.com", :surveyor))
        else => lou.new_call(Server.people.correct_name(sam, "Alex", "Why"))
      },
    )

    expect (lenas.status(), lous.status()) is (200, 400) | (400, 200)
    expect everyone(lou).count(name => name == "Alex") == 1
  })
}

test "a lead who is demoted as they correct a name is either in time or refused" {
  set_time_limit(5m)
  play(() => {
    Team { mill, lou, .. } = redesigned_mill()
    (correction, demotion) = race(
      lou.new_call(Server.people.correct_name(listed(lou, "Sue").viewed, "Alex", "Why")),
      mill.lena.new_call(Server.people.set_role(listed(lou, "Lou").id, :surveyor)),
    )

    expect correction.status() is 200 | 403 and demotion.status() == 200
    expect everyone(mill.lena).has("Alex") == (correction.status() == 200)
  })
}

test "after a crash or a lost reply, a name and its correction are saved together or not at all" {
  set_time_limit(5m)
  play(() => {
    lena = signed_in("Lena")
    _ = joined("Sue")
    request = lena.new_call(Server.people.correct_name(listed(lena, "Sue").viewed, "Alex", "Why"))
    reply = simulate(() => request.send())
    sue = copy lena.send(Server.people.list())[1]
    expect (sue.name, sue.corrections.size) is ("Sue", 0) | ("Alex", 1)
    if reply.end is :status(200) { expect sue.name == "Alex" }
  })
}
