// Correcting a name on Team.
import test_tabs { BrowserTab, css }
import server/scenarios { TestClient, wait }
import ./main { play }
import ./people
import ./testing/disks { back_up, restore }
import ./testing/mills { Team, redesigned_mill }
import ./testing/team { correct_name, invite, listed }

with scenarios, test_tabs

fn filled_in(lead: TestClient, name: Str) -> BrowserTab {
  tab = lead.open_tab("/people")
  tab.click("Correct name of sam@example.com")
  tab.type("Name", name)
  tab.type("Reason", "Mistyped")
  tab
}

// Sam is the fourth on Team.
fn sams(part: Str) -> Text { css(".list > li:nth-child(4) .corrections {part}") }

test "Team lists a person's corrections under them, oldest first" {
  play(() => {
    Team { mill, lou, .. } = redesigned_mill()
    tab = filled_in(mill.lena, "Sam Price")
    tab.click("Save correction")
    expect tab.count(css("dialog")) == 0 and tab.screen().contains("Sam Price (sam@example.com)")
    wait(2m)
    correct_name(lou, "Sam Price", "Sam Pirce", reason: "It was right")
    wait(3s)
    expect tab.texts(sams("del")) == ["Sam Pirce", "Sam Price"]
    expect tab.texts(sams("ins")) == ["Sam Price", "Sam Pirce"]
    expect tab.texts(sams("q")) == ["Mistyped", "It was right"]
    expect tab.texts(sams("small"))
      == ["Corrected by Lena, Mar 1, 2027, 9:00 AM", "Corrected by Lou, Mar 1, 2027, 9:02 AM"]
    expect tab.count(css(".corrections")) == 1
  })
}

test "the form for a name is offered for everyone who has joined, and starts with their name" {
  play(() => {
    lena = redesigned_mill().mill.lena
    _ = invite(lena, "Max")
    _ = lena.send(Server.people.set_disabled(listed(lena, "Sue").id, true))
    tab = lena.open_tab("/people")
    expect not tab.is_visible("Correct name of max@example.com")
    for name in ["Lena", "Lou", "Sue"] {
      tab.click("Correct name of {name.lower_ascii()}@example.com")
      expect tab.value("Name") == name and tab.value("Reason") == ""
      tab.click("Cancel")
    }
  })
}

test "a name or a reason is refused at its field, and the rest of the typing stays" {
  play(() => {
    lena = redesigned_mill().mill.lena
    _ = invite(lena, "Max")
    tab = filled_in(lena, "Sam")
    taken = "Someone else has that name. Add a surname or an initial."
    refusals: List<(Text, Text)> = [
      (" sue ", taken),
      ("Sam Pirce", "That's already their name."),
      ("\u{200b}", "Enter a name of up to 100 characters."),
      ("x".repeat(101), "Enter a name of up to 100 characters."),
      ("Max", taken),
    ]

    for (name, message) in refusals {
      tab.type("Name", name)
      tab.click("Save correction")
      expect tab.texts(css(".field-error")) == [message] and tab.is_focused("Name")
      expect tab.value("Name") == name and tab.value("Reason") == "Mistyped"
    }

    tab.type("Name", "SAM PIRCE")
    tab.type("Reason", "\u{200b}")
    tab.click("Save correction")
    expect tab.texts(css(".field-error")) == ["Give a reason, in up to 500 characters."]
    expect tab.is_focused("Reason") and tab.value("Name") == "SAM PIRCE"

    tab.type("Reason", "As on his badge")
    tab.click("Save correction")
    expect tab.texts(sams("ins")) == ["SAM PIRCE"]
  })
}

test "an outdated form shows the newer correction and keeps its typing, even if it hadn't heard" {
  play(() => {
    Team { mill, lou, .. } = redesigned_mill()
    (lenas, lous) = (filled_in(mill.lena, "Sam Price"), filled_in(lou, "Sam Pierce"))
    if each(false, true) {
      // The request that's already waiting has to be used up.
      lous.set_network(:late_request(20s), only: "/_calls/live")
      mill.measure(-50)
      wait(3s)
    }

    lenas.click("Save correction")
    wait(3s)
    lous.click("Save correction")
    expect lous.is_visible(
      "Not saved. Since you opened this, Lena has corrected “Sam Pirce” to “Sam Price”."
    )
    expect lous.texts(css(".newer :is(del, ins, q)")) == ["Sam Pirce", "Sam Price", "Mistyped"]
    expect lous.value("Name") == "Sam Pierce" and lous.value("Reason") == "Mistyped"

    lous.click("I've read this")
    expect lous.count(css(".newer")) == 0
    lous.click("Save correction")
    wait(30s)
    expect lous.texts(sams("ins")) == ["Sam Price", "Sam Pierce"]
  })
}

test "a form that saw a correction which a restored backup has lost asks for a reload" {
  play(() => {
    lena = redesigned_mill().mill.lena
    backup = back_up()
    correct_name(lena, "Sam Pirce", "Sam Price")
    tab = filled_in(lena, "Sam Pierce")
    restore(backup)
    names = ["Sam Pirce", "Sammy", "Samuel"]
    for i in 0..each(0..3) { correct_name(lena, names[i], Text(names[i + 1])) }
    wait(30s)
    expect tab.count(css(".newer")) == 0
    tab.click("Save correction")
    expect tab.is_visible("This page doesn't match the register. Reload it, and try again.")
    expect tab.value("Name") == "Sam Pierce"
  })
}
