// When several things are wrong with a change, which one its author is told first.
import test_tabs { BrowserTab, css }
import server/scenarios
import ./entry { WallDetails }
import ./figures
import ./main { play }
import ./testing/mills { brick, week_at_mill }
import ./walls

with scenarios

const blank = "\u{2800}"

const hidden_characters =
  "This has hidden characters that change its direction. Type the name afresh."

const give_a_reason = "Give a reason, in up to 500 characters."

fn refusals_of(tab: BrowserTab, name: Str, reason: Str, save: Str) -> List<Text> {
  tab.type("Name", name)
  tab.type("Reason", reason)
  tab.click(save)
  tab.texts(css(".field-error, .form-error"))
}

test "a wall type's edit is refused for hidden characters, then its reason, then a name that's taken"
    with test_tabs {
  play(() => {
    mill = week_at_mill().mill
    mill.lena.send(Server.walls.add(mill.now(), WallDetails { name: "Glass" }))
    tab = mill.lena.open_tab(mill.page_of(2))
    tab.click("Edit")
    expect refusals_of(tab, "Brick\u{202e}", blank, "Save") == [hidden_characters]
    expect refusals_of(tab, "Brick", blank, "Save") == [give_a_reason]
    expect refusals_of(tab, "Brick", "Misnamed", "Save")
      == ["This building already has a wall type called “Brick”."]
  })
}

test "a person's new name is refused for hidden characters, then as taken, then for its reason"
    with test_tabs {
  play(() => {
    tab = week_at_mill().mill.lena.open_tab("/people")
    tab.click("Correct name of sam@example.com")
    expect refusals_of(tab, "Sue\u{202e}", blank, "Save correction") == [hidden_characters]
    expect refusals_of(tab, "Sue", blank, "Save correction")
      == ["Someone else has that name. Add a surname or an initial."]
    expect refusals_of(tab, "Sam Price", blank, "Save correction") == [give_a_reason]
  })
}

test "an adoption is refused for its sender's role, then as outdated, before its reason is read" {
  play(() => {
    mill = week_at_mill().mill
    adopting = Server.figures.adopt(mill.now(), brick, :ghz_5, 20, blank)
    mill.measure(-50)
    expect mill.lena.send(adopting) fails e
      and e.message == "Not saved. Since you opened this, Sam Pirce has added pair #3 to “Brick”."
    expect mill.sam.send(adopting) fails e and e.message == "Only a lead can adopt a figure."
  })
}
