// Text that's required has to have something in it to see.
import test_tabs { BrowserTab, css }
import server/scenarios
import ../share/readings { Reading }
import ./account
import ./buildings
import ./entry { BuildingDetails, PairId, WallDetails, WallId }
import ./main { play }
import ./pairs
import ./people
import ./testing/disks { nameless_building, start_on_old_data }
import ./testing/mills { Survey, brick, drywall, reading, redesigned_mill }
import ./testing/team { joined }
import ./walls

with scenarios

test "a figure isn't adopted with a reason that can't be seen" with test_tabs {
  play(() => {
    mill = Survey()
    mill.adopt(10)
    (before, tab) = (mill.now(), mill.lena.open_tab(mill.page_of(brick)))
    tab.click("Adopt a figure")
    tab.type("Loss, dB", "14")
    for reason in ["\u{200b}", " \u{2060}\u{ad}", "\u{3164}"] {
      tab.type("Reason", reason)
      tab.click("Adopt")
      expect mill.now() == before
      expect tab.texts(css(".field-error")) == ["Give a reason, in up to 500 characters."]
      expect tab.is_focused("Reason") and tab.value("Loss, dB") == "14"
    }

    tab.type("Reason", "壁")
    tab.click("Adopt")
    expect mill.shown().adopted is some(figure) and figure.loss == 14 and figure.reason == "壁"
    mill.adopt(14, reason: "Re\u{200b}tested")
    expect mill.shown().adopted?.reason == "Re\u{200b}tested"
  })
}

test "a new building whose name can't be seen is refused as one with a blank name is"
    with test_tabs {
  play(() => {
    lena = Survey().lena
    tab = lena.open_tab("/")
    tab.click("Add a building")
    tab.type("Name", each(" ", "\u{200b}"))
    tab.type("Client", "Acme")
    tab.click("Add building")
    expect tab.texts(css(".field-error")) == ["Enter a name of up to 80 characters."]
    expect tab.is_focused("Name") and tab.value("Client") == "Acme"
    expect lena.send(Server.buildings.list()).size == 1
  })
}

test "a note that can't be seen is saved as it was typed" {
  play(() => {
    (mill, noted) = (Survey(), Reading { ..reading(-52), note: "\u{200b}" })
    mill.sam.send(Server.pairs.add(mill.now(), brick, noted))
    expect mill.sam.send(Server.pairs.current(mill.building, PairId(4))).pair.reading == noted
  })
}

// ## Names that look like another's, or like none

const taken = "Someone else has that name. Add a surname or an initial."
const turned = "This has hidden characters that change its direction. Type the name afresh."

const refused_names: List<(Text, Text)> = [
  ("Lena\u{2800}", taken),
  ("Le\u{1}na", taken),
  ("\u{2800}", "Enter a name."),
  ("\u{1}", "Enter a name."),
  ("\u{202e}aneL\u{202c}", turned),
]

fn is_refused_at(tab: BrowserTab, label: Str, message: Str) -> Bool {
  tab.texts(css(".field-error")) == [message] and tab.is_focused(label)
}

test "a lead can't take a name that's drawn as a colleague's or as none, or invite one"
    with test_tabs {
  play(() => {
    lou = redesigned_mill().lou
    (before, tab) = (lou.send(Server.people.list()), lou.open_tab("/people"))
    tab.type("Their email", "max@example.com")
    for (name, message) in refused_names {
      tab.type("Their name", name)
      tab.click("Invite")
      expect is_refused_at(tab, "Their name", message)
      expect tab.value("Their name") == name and tab.value("Their email") == "max@example.com"
    }

    tab.type("Their name", "")
    tab.click("Correct name of lou@example.com")
    tab.type("Reason", "Mistyped")
    for (name, message) in refused_names {
      tab.type("Name", name)
      tab.click("Save correction")
      expect is_refused_at(tab, "Name", message)
      expect tab.value("Name") == name and tab.value("Reason") == "Mistyped"
    }

    expect lou.send(Server.people.list()) == before
  })
}

test "a wall type can't have a name that's drawn as another's" with test_tabs {
  play(() => {
    (name, message) = each(
      ("Brick\u{2800}", "This building already has a wall type called “Brick”."),
      ("\u{202e}kcirB", turned),
    )

    mill = Survey()
    (before, tab) = (mill.now(), mill.sam.open_tab("/buildings/{mill.building}"))
    tab.click("Add a wall type")
    tab.type("Name", name)
    tab.type("Construction", "215 mm")
    tab.click("Add wall type")
    expect is_refused_at(tab, "Name", message) and tab.value("Construction") == "215 mm"
    expect mill.now() == before
  })
}

test "a building's name or a place of blank braille is refused as empty" {
  play(() => {
    mill = Survey()
    expect mill.lena.send(Server.buildings.add(BuildingDetails { name: "\u{2800}" })) fails e
      and (e.field, e.message) == (some("name"), "Enter a name of up to 80 characters.")
    nowhere = Reading { ..reading(-52), place: "\u{2800}" }
    expect mill.sam.send(Server.pairs.add(mill.now(), brick, nowhere)) fails e
      and (e.field, e.message) == (some("place"), "Say where you measured, in up to 80 characters.")
  })
}

test "a name in any alphabet is saved as it was typed, even with a joiner or a look-alike letter" {
  play(() => {
    mill = Survey()
    names: List<Text> = ["דנה", "Zoë O'Neil", "علی\u{200c}رضا", "\u{405}am"]
    for i, name in names {
      expect joined(name, mailbox: "guest{i}").send(Server.account.me()).name == name
      mill.sam.send(Server.walls.add(mill.now(), WallDetails { name }))
    }

    walls = mill.sam.send(Server.buildings.overview(mill.building)).walls
    expect walls[2..].map(it => it.wall.details.name) == names
  })
}

// ## Text that an earlier release saved

test "a pair with no place to see can be adopted on, set aside and moved" {
  play(() => {
    (mill, pair) = (start_on_old_data(), PairId(4))
    mill.adopt(12)
    expect mill.shown().adopted is some(figure) and figure.loss == 12 and figure.pair_count == 4
    mill.lena.send(Server.pairs.set_aside(mill.now(), pair, "Odd"))
    mill.lena.send(Server.pairs.count_again(mill.now(), pair, "Fine"))
    mill.lena.send(Server.pairs.move(mill.now(), pair, drywall, "Wrong wall"))
    _ = mill.lena.send(
      Server.walls.split(mill.now(), drywall, WallDetails { name: "Flue" }, [pair], "Thicker")
    )
    expect mill.shown(wall: WallId(3)).losses == [12]
  })
}

test "a pair with no place to see has to be given one at its next correction" with test_tabs {
  play(() => {
    mill = start_on_old_data()
    (before, tab) = (mill.now(), mill.lena.open_tab(mill.page_of(brick)))
    tab.click("Actions for pair #4")
    tab.click("Correct")
    tab.type("Far side, dBm", "-53")
    tab.type("Reason", "Typo")
    tab.click("Save correction")
    expect tab.texts(css(".field-error")) == ["Say where you measured, in up to 80 characters."]
    expect tab.is_focused("Where") and mill.now() == before

    tab.type("Where", "Hall")
    tab.click("Save correction")
    expect mill.sam.send(Server.pairs.current(mill.building, PairId(4))).pair.reading
      == reading(-53)
  })
}

test "a building with no name to see can be added to, and its next edit has to name it"
    with test_tabs {
  play(() => {
    mill = Survey { ..start_on_old_data(), building: nameless_building }
    mill.sam.send(Server.walls.add(mill.now(), WallDetails { name: "Brick" }))
    tab = mill.lena.open_tab("/buildings/{mill.building}")
    tab.click("Edit")
    tab.type("Client", "Acme")
    tab.type("Reason", "They've signed")
    tab.click("Save")
    expect tab.texts(css(".field-error")) == ["Enter a name of up to 80 characters."]
    expect tab.is_focused("Name") and mill.now().version == 2

    tab.type("Name", "Shed")
    tab.click("Save")
    expect mill.sam.send(Server.buildings.overview(mill.building)).details
      == BuildingDetails { name: "Shed", client: "Acme" }
  })
}
