import test_tabs { BrowserTab, css, open_tab }
import server/scenarios { move_clock }
import ./buildings
import ./designs
import ./entry { DesignDetails, WallDetails }
import ./figures
import ./main { play }
import ./pairs
import ./testing/mills { Survey, brick, day_of, designed_mill, door, glass, reading }
import ./testing/team { joined }
import ./walls

with scenarios

fn compared(site: Survey, design: Int, to: Int? = none) -> BrowserTab {
  query = if to is some(id) { "?to={id}" } else { "" }
  site.sam.open_tab("{site.design_page(design)}/compare{query}")
}

// Each row's wall type, what that was then, its two figures and their change.
fn changes(tab: BrowserTab, list: Str = ".shifts") -> List<Text> {
  cells = [
    "td:first-child a",
    "td:first-child small",
    "td:nth-child(3)",
    "td:nth-child(4)",
    "td strong",
  ]
  tab.texts(css(cells.map(cell => "{list} {cell}").join(", ")))
}

test "two designs give the change in access points and its cause, and nothing from later"
    with test_tabs {
  play(() => {
    site = designed_mill()
    site.sam.send(Server.pairs.correct(site.now(), 1, reading(-55), "Typo"))
    site.adopt(14, reason: "Damp")
    site.record("B", 24)
    joined("Lou", :lead).send(Server.figures.adopt(site.now(), brick, :ghz_5, 16, "Wetter"))
    site.lena.send(Server.buildings.update(site.now(), BuildingDetails { name: "Lofts" }, "Sold"))

    (first, second) = each((1, 2), (2, 1))
    tab = compared(site, first, to: second)
    expect tab.texts(css("h1, .facts dd")) == ["From design “A” to “B”", "18 → 24", "+6"]
    expect changes(tab) == ["Brick", "10.0", "14.0", "+4.0"]
    expect tab.texts(css(".shifts td:last-child div > *"))
      == ["Damp", "14.0 dB, by Lena, Mar 1, 2027"]
    for is_printing in [false, true] {
      tab.set_printing(is_printing)
      expect tab.is_visible("Damp") and tab.is_visible("Print") != is_printing
      for later in ["16", "Lou", "Wetter", "Lofts"] { expect not tab.screen().contains(later) }
    }

    against_present = compared(site, 2)
    expect changes(against_present) == ["Brick", "14.0", "16.0", "+2.0"]
    expect against_present.count(css(".facts")) == 0
  })
}

test "figures that end at the same value are listed apart, and other bands are left out"
    with test_tabs {
  play(() => {
    site = designed_mill()
    site.adopt(10)
    site.adopt(8, reason: "A film", wall: glass)
    site.adopt(3, reason: "No film", wall: glass)
    site.adopt(7, band: :ghz_2_4)
    tab = compared(site, 1)
    expect tab.is_visible("No figure has changed since then.")
    expect changes(tab, list: ".unchanged")
      == ["Brick", "10.0", "10.0", "None", "Glass", "3.0", "3.0", "None"]
    expect tab.texts(css(".unchanged q")) == ["The median", "A film", "No film"]
    expect tab.texts(css(".coverage"))
      == ["Compared at 5 GHz. Only the present covers 2.4 GHz, 6 GHz."]
  })
}

test "splits and renamings are followed, and a first or a missing figure comes last"
    with test_tabs {
  play(() => {
    site = designed_mill()
    wet = site.lena.send(
      Server.walls.split(site.now(), brick, WallDetails { name: "Wet brick" }, [2], "Damp")
    )
    site.lena.send(
      Server.walls.update(site.now(), glass, WallDetails { name: "Film glass" }, "Why")
    )
    site.adopt(9, wall: glass)
    site.record("B", 20)
    site.adopt(17, wall: wet)
    site.record("C", 24)
    site.lena.send(Server.walls.update(site.now(), wet, WallDetails { name: "Cellar" }, "Why"))

    film: List<Text> = ["Film glass", "Then called Glass", "3.0", "9.0", "+6.0"]
    tabs = [compared(site, 1, to: 2), compared(site, 1, to: 3), compared(site, 2, to: 3)]
    expect changes(tabs[0])
      == film + ["Wet brick", "Then part of Brick", "10.0", "No figure", "Missing"]
    expect changes(tabs[1]) == ["Wet brick", "Then part of Brick", "10.0", "17.0", "+7.0"] + film
    expect changes(tabs[2]) == ["Wet brick", "", "17.0", "New"]
    expect not tabs.any(tab => tab.screen().contains("Cellar"))
  })
}

test "a design on a past date is compared from its own point" with test_tabs {
  play(() => {
    site = designed_mill()
    move_clock(24h)
    site.adopt(12)
    move_clock(72h)
    site.adopt(14)
    site.record("B", 24)
    move_clock(96h)
    site.adopt(2, wall: door)
    site.record("Tender", 24, source: :day(day_of("2027-03-03")))
    tab = compared(site, 2, to: 3)
    expect tab.texts(css("h1, .facts dd")) == ["From design “Tender” to “B”", "24 → 24", "None"]
    expect changes(tab) == ["Brick", "12.0", "14.0", "+2.0"]
    expect tab.is_visible("Recorded by Lena, Mar 9, 2027")
    expect changes(compared(site, 1, to: 3)) == ["Brick", "10.0", "12.0", "+2.0"]
  })
}

test "only shared bands are compared, and the others are named" with test_tabs {
  play(() => {
    site = designed_mill()
    site.adopt(7, band: :ghz_2_4)
    site.record("B", 20, bands: [:ghz_2_4, :ghz_5])
    site.record("C", 12, bands: [:ghz_2_4])
    tab = compared(site, 1, to: 2)
    expect tab.texts(css(".facts dd, .coverage"))
      == ["18 → 20", "+2", "Compared at 5 GHz. Only “B” covers 2.4 GHz."]
    expect tab.is_visible("No figure changed between the two.")
    expect compared(site, 1, to: 3).texts(css(".facts dd, .coverage, table")) == [
      "18 → 12",
      "-6",
      "These designs share no band, so no figures are compared. Only “A” covers 5 GHz. Only “C” covers 2.4 GHz.",
    ]
  })
}

test "designs bear their corrected details, and a withdrawn one is labelled" with test_tabs {
  play(() => {
    site = designed_mill()
    site.record("B", 24)
    details = DesignDetails { name: "First", access_points: 19, note: "From the desk" }
    site.lena.send(Server.designs.correct(site.now(), 1, details, "Miscounted"))
    site.lena.send(Server.designs.withdraw(site.now(), 1, "Superseded"))
    tab = compared(site, 1, to: 2)
    expect tab.texts(css("h1, .facts dd"))
      == ["From design “First” (withdrawn) to “B”", "19 → 24", "+5"]
    expect tab.is_visible("Design “First” (withdrawn)") and tab.is_visible("From the desk")
  })
}

test "a visitor who has a link sees nothing of a comparison or a design" with test_tabs {
  play(() => {
    site = designed_mill()
    site.record("Tender", 24)
    tab = open_tab(site.design_page(2) + each("", "/compare", "/compare?to=1"), browser: "visitor")
    expect tab.is_visible("Password")
    expect not tab.received_text().contains("Tender") and not tab.screen().contains("Mill")
  })
}

test "a link to a design that isn't there, or to the same one twice, is refused" with test_tabs {
  play(() => {
    site = designed_mill()
    expect compared(site, 1, to: 2).is_visible("This building has no such design.")
    expect compared(site, 1, to: 1).is_visible("Choose two different designs.")
  })
}

test "a surveyor chooses what to compare on the register, or from a design" with test_tabs {
  play(() => {
    site = designed_mill()
    tab = site.sam.open_tab("/buildings/{site.building}")
    tab.click("Compare")
    expect tab.texts(css("h1")) == ["From design “A” to the present"]

    site.record("B", 24)
    site.lena.send(Server.designs.withdraw(site.now(), 1, "Superseded"))
    tab.visit("/buildings/{site.building}")
    tab.type("Design", "“B”")
    tab.click("Compare")
    expect tab.is_visible("Choose two different designs.")
    tab.type("Against", "“A” (withdrawn)")
    tab.click("Compare")
    expect tab.texts(css("h1")) == ["From design “A” (withdrawn) to “B”"]

    tab.click("Design “B”")
    tab.click("Compare with the present")
    expect tab.texts(css("h1")) == ["From design “B” to the present"]
  })
}

// ## Out of date

// The designs that the register marks.
fn marked(site: Survey, query: Str = "") -> List<Text> {
  tab = site.sam.open_tab("/buildings/{site.building}{query}")
  tab.texts(css(".designs tr:has(.badge.warning) .design-name"))
}

fn is_building_marked(site: Survey) -> Bool {
  site.sam.open_tab("/").is_visible("Design out of date")
}

test "a design is out of date just while a figure in its bands differs, as at the view's date"
    with test_tabs {
  play(() => {
    site = designed_mill()
    site.adopt(10)
    site.adopt(8, wall: glass)
    expect marked(site) == ["A"]
    site.adopt(3, wall: glass)
    site.adopt(7, band: :ghz_2_4)
    expect marked(site) == [] and not is_building_marked(site)

    move_clock(24h)
    site.adopt(2, wall: door)
    expect marked(site) == ["A"] and is_building_marked(site)
    expect marked(site, query: "?date=2027-03-01") == []
    expect site.sam.open_tab(site.design_page(1)).is_visible("Out of date")
    expect not site.sam.open_tab(site.design_page(1) + "?date=2027-03-01").is_visible("Out of date")
  })
}

test "the list of buildings goes by the last design in order that isn't withdrawn" with test_tabs {
  play(() => {
    site = designed_mill()
    move_clock(24h)
    site.adopt(12)
    move_clock(72h)
    site.adopt(14)
    site.record("B", 24)
    move_clock(96h)
    site.record("Tender", 20, source: :day(day_of("2027-03-03")))
    expect marked(site) == ["A", "Tender"] and not is_building_marked(site)

    site.lena.send(Server.designs.withdraw(site.now(), 2, "Why"))
    expect is_building_marked(site)
    site.lena.send(Server.designs.withdraw(site.now(), 3, "Why"))
    site.lena.send(Server.designs.withdraw(site.now(), 1, "Why"))
    expect not is_building_marked(site)
  })
}

test "the longest names and notes fit on a phone" with test_tabs {
  play(() => {
    site = designed_mill()
    site.adopt(14, reason: "w".repeat(500))
    details = DesignDetails { name: "W".repeat(80), access_points: 9999, note: "w".repeat(300) }
    site.lena.send(Server.designs.record(site.now(), details, [:ghz_2_4, :ghz_5]))
    site.lena.send(Server.designs.withdraw(site.now(), 2, "w".repeat(500)))
    tab = site.lena.open_tab("/")
    tab.resize(390, 800)
    for page in ["", "/designs/2", "/designs/2/compare", "/designs/2/compare?to=1"] {
      tab.visit("/buildings/{site.building}{page}")
      expect tab.screen().contains(details.name) and not tab.overflows_horizontally(css("html"))
    }
  })
}
