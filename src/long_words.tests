// Typed text wraps within its own column or heading, however long its words are.
import test_tabs { BrowserTab, css }
import server/scenarios
import ./entry { WallDetails, WallId }
import ./main { play }
import ./march { week_at_mill }
import ./mill { record }
import ./survey { brick }
import ./walls

with scenarios

// A4 is 718 pixels wide inside margins of 1 cm.
table Medium | width: Int {
  desktop    | 1280
  phone      | 390
  paper      | 718
}

fn show_on(tab: BrowserTab, medium: Medium) {
  tab.resize(medium.width, 900)
  tab.set_printing(medium is :paper)
}

// Whatever holds text, or scrolls.
const holders = [
  "html", "dialog", "main div", "section", "hgroup", "h1", "h2", "p", "li", "td", "td > *", "q",
]

// Lists the holders whose text spills out, is cut off or has to be scrolled to.
fn overflowing(tab: BrowserTab) -> List<Text> {
  holders
    .filter(it => tab.count(css(it)) > 0 and tab.overflows_horizontally(css(it)))
    .map(it => Text(it))
}

test "a link in a construction and a name of 80 letters stay clear of the figures" with test_tabs {
  set_time_limit(5m)
  play(() => {
    (site, name) = (week_at_mill().mill, "W".repeat(80))
    construction = "Datasheet: https://www.example.com/documents/technical/"
      + "WhiteBook_C04_S02_GypWall_Single_Frame_2026.pdf"
    site.adopt(6, band: :ghz_2_4)
    details = WallDetails { name: "Brick", construction }
    site.lena.send(Server.walls.update(site.now(), brick, details, "Found it"))
    site.lena.send(Server.walls.add(site.now(), WallDetails { name }))
    site.adopt(3, wall: WallId(2))
    record(site, "A", 18)
    site.adopt(5, wall: WallId(2))
    record(site, "B", 24)

    pages: List<(Text, List<Text>)> = [
      ("", [construction, name]),
      ("?date=2027-03-02", [construction, name]),
      ("/walls/1", [construction]),
      ("/walls/2", [name]),
      ("/extract", [construction, name]),
      ("/designs/2", [name]),
      ("/designs/1/compare?to=2", [name]),
    ]

    tab = site.lena.open_tab("/")
    show_on(tab, each(Medium.all))
    for (page, typed) in pages {
      tab.visit("/buildings/{site.building}{page}")
      expect typed.all(text => tab.screen().contains(text))
      expect (page, overflowing(tab)) == (page, [])
    }
  })
}
