import test_tabs { BrowserTab, css, open_tab }
import server/scenarios { move_clock }
import ./buildings
import ./designs
import ./entry { DesignDetails, WallDetails }
import ./figures
import ./main { play }
import ./pairs
import ./testing/mills { Survey, brick, day_of, designed_mill, door, glass, reading }
import ./testing/team { joined }
import ./walls

with scenarios

fn compared(mill: Survey, design: Int, to: Int? = none) -> BrowserTab {
  query = if to is some(id) { "?to={id}" } else { "" }
  mill.sam.open_tab("{mill.design_page(design)}/compare{query}")
}

// Each row's wall type, what that was then, its two figures and their change.
fn changes(tab: BrowserTab, list: Str = ".shifts") -> List<Text> {
  cells = [
    "td:first-child a",
    "td:first-child small",
    "td:nth-child(3)",
    "td:nth-child(4)",
    "td strong",
  ]
  tab.texts(css(cells.map(cell => "{list} {cell}").join(", ")))
}

test "two designs give the change in access points and its cause, and nothing from later"
    with test_tabs {
  play(() => {
    mill = designed_mill()
    mill.sam.send(Server.pairs.correct(mill.now(), 1, reading(-55), "Typo"))
    mill.adopt(14, reason: "Damp")
    mill.record("B", 24)
    joined("Lou", :lead).send(Server.figures.adopt(mill.now(), brick, :ghz_5, 16, "Wetter"))
    mill.lena.send(Server.buildings.update(mill.now(), BuildingDetails { name: "Lofts" }, "Sold"))

    (first, second) = each((1, 2), (2, 1))
    tab = compared(mill, first, to: second)
    expect tab.texts(css("h1, .facts dd")) == ["From design “A” to “B”", "18 → 24", "+6"]
    expect changes(tab) == ["Brick", "10.0", "14.0", "+4.0"]
    expect tab.texts(css(".shifts td:last-child div > *"))
      == ["Damp", "14.0 dB, by Lena, Mar 1, 2027"]
    for is_printing in [false, true] {
      tab.set_printing(is_printing)
      expect tab.is_visible("Damp") and tab.is_visible("Print") != is_printing
      for later in ["16", "Lou", "Wetter", "Lofts"] { expect not tab.screen().contains(later) }
    }

    against_present = compared(mill, 2)
    expect changes(against_present) == ["Brick", "14.0", "16.0", "+2.0"]
    expect against_present.count(css(".facts")) == 0
  })
}

test "figures that end at the same value are listed apart, and other bands are left out"
    with test_tabs {
  play(() => {
    mill = designed_mill()
    mill.adopt(10)
    mill.adopt(8, reason: "A film", wall: glass)
    mill.adopt(3, reason: "No film", wall: glass)
    mill.adopt(7, band: :ghz_2_4)
    tab = compared(mill, 1)
    expect tab.is_visible("No figure has changed since then.")
    expect changes(tab, list: ".unchanged")
      == ["Brick", "10.0", "10.0", "None", "Glass", "3.0", "3.0", "None"]
    expect tab.texts(css(".unchanged q")) == ["The median", "A film", "No film"]
    expect tab.texts(css(".coverage"))
      == ["Compared at 5 GHz. Only the present covers 2.4 GHz, 6 GHz."]
  })
}

test "splits and renamings are followed, and a first or a missing figure comes last"
    with test_tabs {
  play(() => {
    mill = designed_mill()
    wet = mill.lena.send(
      Server.walls.split(mill.now(), brick, WallDetails { name: "Wet brick" }, [2], "Damp")
    )
    mill.lena.send(
      Server.walls.update(mill.now(), glass, WallDetails { name: "Film glass" }, "Why")
    )
    mill.adopt(9, wall: glass)
    mill.record("B", 20)
    mill.adopt(17, wall: wet)
    mill.record("C", 24)
    mill.lena.send(Server.walls.update(mill.now(), wet, WallDetails { name: "Cellar" }, "Why"))

    film: List<Text> = ["Film glass", "Then called Glass", "3.0", "9.0", "+6.0"]
    tabs = [compared(mill, 1, to: 2), compared(mill, 1, to: 3), compared(mill, 2, to: 3)]
    expect changes(tabs[0])
      == film + ["Wet brick", "Then part of Brick", "10.0", "No figure", "Missing"]
    expect changes(tabs[1]) == ["Wet brick", "Then part of Brick", "10.0", "17.0", "+7.0"] + film
    expect changes(tabs[2]) == ["Wet brick", "", "17.0", "New"]
    expect not tabs.any(tab => tab.screen().contains("Cellar"))
  })
}

test "a design on a past date is compared from its own point" with test_tabs {
  play(() => {
    mill = designed_mill()
    move_clock(24h)
    mill.adopt(12)
    move_clock(72h)
    mill.adopt(14)
    mill.record("B", 24)
    move_clock(96h)
    mill.adopt(2, wall: door)
    mill.record("Tender", 24, source: :day(day_of("2027-03-03")))
    tab = compared(mill, 2, to: 3)
    expect tab.texts(css("h1, .facts dd")) == ["From design “Tender” to “B”", "24 → 24", "None"]
    expect changes(tab) == ["Brick", "12.0", "14.0", "+2.0"]
    expect tab.is_visible("Recorded by Lena, Mar 9, 2027")
    expect changes(compared(mill, 1, to: 3)) == ["Brick", "10.0", "12.0", "+2.0"]
  })
}

test "only shared bands are compared, and the others are named" with test_tabs {
  play(() => {
    mill = designed_mill()
    mill.adopt(7, band: :ghz_2_4)
    mill.record("B", 20, bands: [:ghz_2_4, :ghz_5])
    mill.record("C", 12, bands: [:ghz_2_4])
    tab = compared(mill, 1, to: 2)
    expect tab.texts(css(".facts dd, .coverage"))
      == ["18 → 20", "+2", "Compared at 5 GHz. Only “B” covers 2.4 GHz."]
    expect tab.is_visible("No figure changed between the two.")
    expect compared(mill, 1, to: 3).texts(css(".facts dd, .coverage, table")) == [
      "18 → 12",
      "-6",
      "These designs share no band, so no figures are compared. Only “A” covers 5 GHz. Only “C” covers 2.4 GHz.",
    ]
  })
}

test "designs bear their corrected details, and a withdrawn one is labelled" with test_tabs {
  play(() => {
    mill = designed_mill()
    mill.record("B", 24)
    details = DesignDetails { name: "First", access_points: 19, note: "From the desk" }
    mill.lena.send(Server.designs.correct(mill.now(), 1, details, "Miscounted"))
    mill.lena.send(Server.designs.withdraw(mill.now(), 1, "Superseded"))
    tab = compared(mill, 1, to: 2)
    expect tab.texts(css("h1, .facts dd"))
      == ["From design “First” (withdrawn) to “B”", "19 → 24", "+5"]
    expect tab.is_visible("Design “First” (withdrawn)") and tab.is_visible("From the desk")
  })
}

test "a visitor who has a link sees nothing of a comparison or a design" with test_tabs {
  play(() => {
    mill = designed_mill()
    mill.record("Tender", 24)
    tab = open_tab(mill.design_page(2) + each("", "/compare", "/compare?to=1"), browser: "visitor")
    expect tab.is_visible("Password")
    expect not tab.received_text().contains("Tender") and not tab.screen().contains("Mill")
  })
}

test "a link to a design that isn't there, or to the same one twice, is refused" with test_tabs {
  play(() => {
    mill = designed_mill()
    expect compared(mill, 1, to: 2).is_visible("This building has no such design.")
    expect compared(mill, 1, to: 1).is_visible("Choose two different designs.")
  })
}

test "a surveyor chooses what to compare on the register, or from a design" with test_tabs {
  play(() => {
    mill = designed_mill()
    tab = mill.sam.open_tab("/buildings/{mill.building}")
    tab.click("Compare")
    expect tab.texts(css("h1")) == ["From design “A” to the present"]

    mill.record("B", 24)
    mill.lena.send(Server.designs.withdraw(mill.now(), 1, "Superseded"))
    tab.visit("/buildings/{mill.building}")
    tab.type("Design", "“B”")
    tab.click("Compare")
    expect tab.is_visible("Choose two different designs.")
    tab.type("Against", "“A” (withdrawn)")
    tab.click("Compare")
    expect tab.texts(css("h1")) == ["From design “A” (withdrawn) to “B”"]

    tab.click("Design “B”")
    tab.click("Compare with the present")
    expect tab.texts(css("h1")) == ["From design “B” to the present"]
  })
}

// ## Out of date

// The designs that the register marks.
fn marked(mill: Survey, query: Str = "") -> List<Text> {
  tab = mill.sam.open_tab("/buildings/{mill.building}{query}")
  tab.texts(css(".designs tr:has(.badge.warning) .design-name"))
}

fn is_building_marked(mill: Survey) -> Bool {
  mill.sam.open_tab("/").is_visible("Design out of date")
}

test "a design is out of date just while a figure in its bands differs, as at the view's date"
    with test_tabs {
  play(() => {
    mill = designed_mill()
    mill.adopt(10)
    mill.adopt(8, wall: glass)
    expect marked(mill) == ["A"]
    mill.adopt(3, wall: glass)
    mill.adopt(7, band: :ghz_2_4)
    expect marked(mill) == [] and not is_building_marked(mill)

    move_clock(24h)
    mill.adopt(2, wall: door)
    expect marked(mill) == ["A"] and is_building_marked(mill)
    expect marked(mill, query: "?date=2027-03-01") == []
    expect mill.sam.open_tab(mill.design_page(1)).is_visible("Out of date")
    expect not mill.sam.open_tab(mill.design_page(1) + "?date=2027-03-01").is_visible("Out of date")
  })
}

test "the list of buildings goes by the last design in order that isn't withdrawn" with test_tabs {
  play(() => {
    mill = designed_mill()
    move_clock(24h)
    mill.adopt(12)
    move_clock(72h)
    mill.adopt(14)
    mill.record("B", 24)
    move_clock(96h)
    mill.record("Tender", 20, source: :day(day_of("2027-03-03")))
    expect marked(mill) == ["A", "Tender"] and not is_building_marked(mill)

    mill.lena.send(Server.designs.withdraw(mill.now(), 2, "Why"))
    expect is_building_marked(mill)
    mill.lena.send(Server.designs.withdraw(mill.now(), 3, "Why"))
    mill.lena.send(Server.designs.withdraw(mill.now(), 1, "Why"))
    expect not is_building_marked(mill)
  })
}
