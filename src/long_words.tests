// Typed text wraps within its own column or heading, however long its words are.
import test_tabs { BrowserTab, css }
import server/scenarios { wait }
import ../share/readings { Band, Reading }
import ./buildings
import ./designs
import ./entry { BuildingDetails, DesignDetails, WallDetails, WallId }
import ./main { play }
import ./pairs
import ./people
import ./testing/mills {
  Survey, Team, brick, designed_mill, reading, redesigned_mill, week_at_mill,
}
import ./testing/team { correct_name }
import ./walls

with scenarios

// A4 is 718 pixels wide inside margins of 1 cm.
table Medium | width: Int {
  desktop    | 1280
  phone      | 390
  paper      | 718
}

fn show_on(tab: BrowserTab, medium: Medium) {
  tab.resize(medium.width, 900)
  tab.set_printing(medium is :paper)
}

// Whatever holds text, or scrolls. A table and a pair's menu reach into their margins on purpose,
// so what's just round those is left out.
const holders = [
  "html", "dialog", "div:has(> table)", ".row", "hgroup", "h1", "h2", "p", "q",
  "li:not(:has(table))", "td:not(:has([aria-haspopup]))", "td a", "td small",
]

// Lists the holders whose text spills out, is cut off or has to be scrolled to.
fn overflowing(tab: BrowserTab) -> List<Text> {
  holders
    .filter(it => tab.is_visible(css(it)) and tab.overflows_horizontally(css(it)))
    .map(it => Text(it))
}

test "a link in a construction and a name of 80 letters stay clear of the figures" with test_tabs {
  set_time_limit(5m)
  play(() => {
    (mill, name) = (week_at_mill().mill, "W".repeat(80))
    construction = "Datasheet: https://www.example.com/documents/technical/"
      + "WhiteBook_C04_S02_GypWall_Single_Frame_2026.pdf"
    mill.adopt(6, band: :ghz_2_4)
    details = WallDetails { name: "Brick", construction }
    mill.lena.send(Server.walls.update(mill.now(), brick, details, "Found it"))
    mill.lena.send(Server.walls.add(mill.now(), WallDetails { name }))
    mill.adopt(3, wall: WallId(2))
    mill.record("A", 18)
    mill.adopt(5, wall: WallId(2))
    mill.record("B", 24)

    pages: List<(Text, List<Text>)> = [
      ("", [construction, name]),
      ("?date=2027-03-02", [construction, name]),
      ("/walls/1", [construction]),
      ("/walls/2", [name]),
      ("/extract", [construction, name]),
      ("/designs/2", [name]),
      ("/designs/1/compare?to=2", [name]),
    ]

    tab = mill.lena.open_tab("/")
    show_on(tab, each(Medium.all))
    for (page, typed) in pages {
      tab.visit("/buildings/{mill.building}{page}")
      expect typed.all(text => tab.screen().contains(text))
      expect (page, overflowing(tab)) == (page, [])
    }
  })
}

fn word(letter: Str, size: Int) -> Text { "W".repeat(size - 1) + letter }

// Everything that can be typed is one word, of its greatest length.
fn longest_words() -> Survey {
  mill = week_at_mill().mill
  (lena, reason, remark) = (copy mill.lena, word("r", 500), word("m", 300))
  correct_name(lena, "Lena", word("l", 100), reason: reason)
  correct_name(lena, "Sam Pirce", word("s", 100), reason: reason)
  lena.send(Server.people.invite(word("i", 100), "{"w".repeat(60)}@example.com", :surveyor))
  building = BuildingDetails { name: word("b", 80), client: remark, address: remark }
  lena.send(Server.buildings.update(mill.now(), building, reason))
  wall = WallDetails { name: word("w", 80), construction: remark }
  lena.send(Server.walls.update(mill.now(), brick, wall, reason))
  measured = Reading { ..reading(-53), place: word("p", 80), note: remark }
  mill.sam.send(Server.pairs.add(mill.now(), brick, measured))
  mill.sam.send(Server.pairs.add(mill.now(), brick, measured))
  mill.sam.send(Server.pairs.correct(mill.now(), 1, measured, reason))
  mill.adopt(12, reason: reason)
  first = DesignDetails { name: word("d", 80), access_points: 9999, note: remark }
  for band in [Band.ghz_2_4, Band.ghz_6] { mill.adopt(6, reason: reason, band: band) }
  lena.send(Server.designs.record(mill.now(), first, Band.all))

  lena.send(Server.pairs.set_aside(mill.now(), 3, reason))
  split_off = WallDetails { ..wall, name: word("x", 80) }
  mill.adopt(
    20,
    reason: reason,
    wall: lena.send(Server.walls.split(mill.now(), brick, split_off, [4], reason)),
  )
  lena.send(Server.designs.record(mill.now(), DesignDetails { ..first, name: word("e", 80) }, [
    :ghz_5,
  ]))
  lena.send(Server.designs.withdraw(mill.now(), 1, reason))
  mill
}

// Each screen of a building, and what to press there.
const views: List<(Text, List<Text>)> = [
  ("", []),
  ("", ["Record a design"]),
  ("?entry=14", []),
  ("/history", []),
  ("/extract?readings=true", []),
  ("/extract?readings=true&entry=14", []),
  ("/walls/1", ["Rested on 4 pairs"]),
  ("/walls/1", ["Adopt a figure"]),
  ("/walls/1", ["Split off a wall"]),
  ("/walls/1", ["Actions for pair #1", "Move to another wall type"]),
  ("/walls/1", ["Actions for pair #1", "Show its history"]),
  ("/walls/2", []),
  ("/designs/1", []),
  ("/designs/2", ["Withdraw"]),
  ("/designs/1/compare", []),
  ("/designs/1/compare?to=2", []),
]

test "the longest word in every field fits, on every screen and on paper" with test_tabs {
  set_time_limit(5m)
  play(() => {
    mill = longest_words()
    var all_views = views.map(((page, presses)) => ("/buildings/{mill.building}{page}", presses))
    all_views.extend([("/", []), ("/people", []), ("/people", ["Correct name of sam@example.com"])])
    (tab, medium) = (mill.lena.open_tab("/"), each(Medium.all))
    for (page, presses) in all_views {
      show_on(tab, :desktop)
      tab.visit(page)
      for target in presses { tab.click(target) }
      show_on(tab, medium)
      expect (page, presses, overflowing(tab)) == (page, presses, [])

      // No room is made by breaking the page's own short words.
      short = css("th, .brand, .figure strong span")
      if tab.is_visible(short) { expect tab.bounding_boxes(short).all(it => it.height < 45.0) }
    }
  })
}

test "a design with the longest name and note fits on a phone, and so do its comparisons"
    with test_tabs {
  play(() => {
    mill = designed_mill()
    mill.adopt(14, reason: "w".repeat(500))
    details = DesignDetails { name: "W".repeat(80), access_points: 9999, note: "w".repeat(300) }
    mill.lena.send(Server.designs.record(mill.now(), details, [:ghz_2_4, :ghz_5]))
    mill.lena.send(Server.designs.withdraw(mill.now(), 2, "w".repeat(500)))
    tab = mill.lena.open_tab("/")
    tab.resize(390, 800)
    for page in ["", "/designs/2", "/designs/2/compare", "/designs/2/compare?to=1"] {
      tab.visit("/buildings/{mill.building}{page}")
      expect tab.screen().contains(details.name) and not tab.overflows_horizontally(css("html"))
    }
  })
}

test "Team and an outdated form for a name fit on a phone, with the longest names and reasons"
    with test_tabs {
  play(() => {
    Team { mill, lou, .. } = redesigned_mill()
    tab = mill.lena.open_tab("/people")
    tab.click("Correct name of sam@example.com")
    tab.type("Name", "Sam")
    tab.type("Reason", "Mistyped")
    tab.resize(390, 800)
    correct_name(lou, "Lou", "L".repeat(100))
    correct_name(lou, "Sam Pirce", "W".repeat(100), reason: "w".repeat(500))
    wait(3s)
    tab.click("Save correction")
    for part in ["html", "dialog", ".newer .corrections", ".list > li:last-child .corrections"] {
      expect not tab.overflows_horizontally(css(part))
    }
  })
}
