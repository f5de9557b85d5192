// Recording, correcting and withdrawing a design through the page.
import test_tabs { BrowserTab, css }
import server/scenarios { move_clock, wait }
import ./buildings
import ./designs
import ./entry { DesignDetails, PastPoint, WallDetails }
import ./figures
import ./main { play }
import ./register { Design }
import ./testing/mills { Survey, brick, day_of, designed_mill }
import ./testing/team { joined }
import ./walls

with scenarios

fn begin_design_b(mill: Survey) -> BrowserTab {
  tab = mill.lena.open_tab("/buildings/{mill.building}")
  tab.click("Record a design")
  tab.type("Name", "B")
  tab.type("Access points", "24")
  tab
}

fn saved_b(mill: Survey) -> Design? {
  listed = mill.sam.send(Server.buildings.overview(mill.building)).designs
  listed.map(it => it.design).first_where(it => it.details.name == "B")
}

test "the form for a design points out estimates and missing figures, which don't stop it"
    with test_tabs {
  play(() => {
    mill = designed_mill()
    mill.adopt(14)
    tab = begin_design_b(mill)
    expect tab.texts(css("dialog td"))
      == ["Brick", "14.0 dB", "Glass", "3.0 dB Estimate", "Door", "No figure"]
    tab.click("2.4 GHz")
    expect tab.texts(css("dialog td"))[..3] == ["Brick", "6.0 dB Estimate", "14.0 dB"]
    tab.type("Note", "For the tender")
    tab.click("Record design")
    expect tab.texts(css(".design-name")) == ["A", "B"]
    design = saved_b(mill) else never
    expect design.bands == [:ghz_2_4, :ghz_5] and design.details.note == "For the tender"
    expect not mill.sam.open_tab("/buildings/{mill.building}").is_visible("Record a design")
  })
}

test "a design on a past date shows that date's figures, once the date has ended" with test_tabs {
  play(() => {
    mill = designed_mill()
    move_clock(24h)
    mill.adopt(12)
    move_clock(72h)
    mill.adopt(14)
    move_clock(96h)
    tab = begin_design_b(mill)
    tab.type("Figures", "Of a past date")
    refusals = [
      ("2027-03-09", "Choose a date that has ended."),
      ("2027-02-28", "This building hadn't been added by then."),
    ]

    for (date, message) in refusals {
      tab.type("At the end of", date)
      tab.click("Record design")
      expect tab.texts(css(".field-error")) == [message] and tab.is_focused("At the end of")
    }

    tab.type("Figures", "Of a past entry")
    tab.type("Just after entry", "13")
    tab.click("Record design")
    expect tab.texts(css(".field-error")) == ["Enter a number from 1 to 12."]
    expect tab.is_focused("Just after entry")

    tab.type("Figures", "Of a past date")
    tab.type("At the end of", "2027-03-03")
    expect tab.texts(css("dialog td"))[..2] == ["Brick", "12.0 dB"]
    tab.click("Record design")
    expect saved_b(mill)?.past == PastPoint { entry: 11, day: day_of("2027-03-03") }
  })
}

type Meanwhile = pair_and_other_band | adoption | new_wall

test "an adoption in its bands or a new wall type stops a design, unless it's on a past entry"
    with test_tabs {
  play(() => {
    (mill, lou) = (designed_mill(), joined("Lou", :lead))
    (change, is_past) = (each(Meanwhile.all), each(false, true))
    tab = begin_design_b(mill)
    if is_past {
      tab.type("Figures", "Of a past entry")
      tab.type("Just after entry", "9")
    }

    newer: List<Text> = match change {
      :pair_and_other_band => {
        mill.measure(-50)
        lou.send(Server.figures.adopt(mill.now(), brick, :ghz_2_4, 7, "Why"))
        []
      }
      :adoption => {
        lou.send(Server.figures.adopt(mill.now(), brick, :ghz_5, 16, "Why"))
        ["Lou changed “Brick” at 5 GHz from 10.0 to 16.0 dB, on 2 pairs"]
      }
      :new_wall => {
        mill.sam.send(Server.walls.add(mill.now(), WallDetails { name: "Floor" }))
        ["Sam added the wall type “Floor”"]
      }
    }

    wait(3s)
    tab.click("Record design")
    if not is_past and not newer.is_empty() {
      expect saved_b(mill) is none and tab.texts(css(".newer .deed")) == newer
      expect tab.value("Name") == "B" and tab.value("Access points") == "24"
      tab.click("I've read this")
      tab.click("Record design")
    }

    design = saved_b(mill) else panic("B wasn't saved.")
    expect design.past?.entry == if is_past { 9 } else { none }
  })
}

const out_of_range = "Enter a whole number from 1 to 9,999."

test "a design's bad name or number is refused at its field, and the rest stays" with test_tabs {
  play(() => {
    mill = designed_mill()
    tab = begin_design_b(mill)
    mistakes = [
      ("Name", " a ", "This building already has a design called “A”."),
      ("Name", "\u{200b}", "Enter a name."),
      ("Access points", "0", out_of_range),
      ("Access points", "2.5", "Enter a whole number."),
      ("Access points", "10,000", out_of_range),
      ("Access points", "10000", out_of_range),
    ]

    for (label, text, message) in mistakes {
      earlier = tab.value(label)
      tab.type(label, text)
      tab.click("Record design")
      expect tab.texts(css(".field-error")) == [message] and tab.is_focused(label)
      tab.type(label, earlier)
      expect tab.value("Name") == "B" and tab.value("Access points") == "24"
    }

    expect mill.now().version == 10
  })
}

test "a design with no band, or one with no figure at all, is refused at the bands" with test_tabs {
  play(() => {
    mill = designed_mill()
    tab = begin_design_b(mill)
    (box, message) =
      each(("5 GHz", "Tick at least one band."), ("6 GHz", "There's no figure to use at 6 GHz."))
    tab.click(css("dialog label", text: box))
    tab.click("Record design")
    expect tab.texts(css("fieldset .field-error, fieldset + .field-error")) == [message]
    expect tab.value("Name") == "B" and tab.value("Access points") == "24"
    expect mill.now().version == 10
  })
}

// ## Correcting and withdrawing

test "a correction keeps the earlier number in the history and the past, and outdates another's form"
    with test_tabs {
  play(() => {
    mill = designed_mill()
    move_clock(24h)
    (tab, lous) =
      (mill.lena.open_tab(mill.design_page(1)), joined("Lou", :lead).open_tab(mill.design_page(1)))
    for (form, count) in [(lous, "21"), (tab, "19")] {
      form.click("Correct")
      form.type("Access points", count)
      form.type("Reason", "Miscounted")
    }

    tab.click("Save correction")
    expect tab.texts(css(".facts dd"))[0] == "19"
    wait(3s)
    lous.click("Save correction")
    expect lous.texts(css(".newer .deed")) == ["Lena corrected the design “A”"]
    expect lous.value("Access points") == "21" and lous.value("Reason") == "Miscounted"
    expect mill.now().version == 11

    tab.visit("/buildings/{mill.building}/history")
    expect tab.texts(css("tr:first-child .differences li, tr:first-child q"))
      == ["Access points 18 → 19", "Miscounted"]
    tab.visit("/buildings/{mill.building}?date=2027-03-01")
    expect tab.texts(css(".designs td:nth-child(2)")) == ["18"]
    tab.click("A")
    expect tab.texts(css(".facts dd"))[0] == "18" and not tab.is_visible("Correct")
  })
}

test "a withdrawn design is labelled, can't be edited, and frees its name" with test_tabs {
  play(() => {
    mill = designed_mill()
    tab = mill.lena.open_tab(mill.design_page(1))
    tab.click("Withdraw")
    tab.type("Reason", "Wrong floor plan")
    tab.click("Withdraw it")
    expect tab.texts(css("h1, .withdrawal strong, .withdrawal q"))
      == ["Design “A” (withdrawn) for Mill", "Withdrawn by Lena, Mar 1, 2027", "Wrong floor plan"]
    expect not tab.is_visible("Correct") and not tab.is_visible("Withdraw")

    details = DesignDetails { name: "A", access_points: 19 }
    expect mill.lena.send(Server.designs.correct(mill.now(), 1, details, "Why")) fails e
      and e.message == "This design has been withdrawn."
    expect mill.lena.send(Server.designs.withdraw(mill.now(), 1, "Why")) fails e
      and e.message == "This design has been withdrawn."

    mill.record("A", 20)
    tab.visit("/buildings/{mill.building}")
    expect tab.texts(css(".design-name, .designs .badge")) == ["A", "Withdrawn", "A"]
    tab.click("History")
    expect tab.texts(css(".deed"))[..3] == [
      "recorded the design “A”",
      "withdrew the design “A”",
      "recorded the design “A” (since withdrawn)",
    ]
  })
}

test "a surveyor can open a design, but can't correct or withdraw it" with test_tabs {
  play(() => {
    mill = designed_mill()
    tab = mill.sam.open_tab(mill.design_page(1))
    expect tab.is_visible("Print")
      and not tab.is_visible("Correct")
      and not tab.is_visible("Withdraw")
    details = DesignDetails { name: "A", access_points: 19 }
    expect mill.sam.send(Server.designs.correct(mill.now(), 1, details, "Why")) fails e
      and e.message == "Only a lead can correct a design."
    expect mill.sam.send(Server.designs.withdraw(mill.now(), 1, "Why")) fails e
      and e.message == "Only a lead can withdraw a design."
  })
}
