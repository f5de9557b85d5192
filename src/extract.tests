import test_tabs { css }
import server/scenarios { wait }
import ./entry { PairId }
import ./main { play }
import ./pairs
import ./testing/mills { Survey }

with scenarios

test "an extract gives the figures in force, with their reasons and readings" with test_tabs {
  play(() => {
    mill = Survey()
    mill.adopt(12, reason: "First thoughts")
    wait(24h)
    mill.lena.send(Server.pairs.set_aside(mill.now(), PairId(3), "A cabinet"))
    mill.adopt(11, reason: "Second thoughts")

    tab = mill.sam.open_tab("/buildings/{mill.building}")
    tab.click("Extract")
    expect tab.has_text(css(".scope"), "Up to entry 9, made Mar 2, 2027")
    expect tab.texts(css(".revisions strong, .revisions q, .revisions small"))
      == ["5 GHz: 11.0 dB", "Second thoughts", "Lena, Mar 2, 2027, on 2 pairs"]
    expect tab.texts(css(".left-out"))
      == ["Pair #3 (Hall, 19.0 dB at 5 GHz) is set aside: A cabinet"]

    tab.visit("/buildings/{mill.building}?date=2027-03-01")
    tab.click("Extract")
    tab.click("Include the readings")
    expect tab.has_text(css(".scope"), "at the end of March 1, 2027. Up to entry 7,")
    expect tab.texts(css(".revisions strong")) == ["5 GHz: 12.0 dB"]
    expect tab.texts(css(".basis td:nth-child(5)")) == ["10.0", "11.5", "19.0"]
    expect tab.texts(css(".shifts td strong")) == ["-1.0"] and tab.count(css(".left-out")) == 0
  })
}

test "an extract lists every pair, even if they're more than a table's usual page" with test_tabs {
  play(() => {
    mill = Survey()
    for _ in 0..27 { mill.measure(-51) }
    mill.adopt(11)
    tab = mill.sam.open_tab("/buildings/{mill.building}/extract?readings=true")
    expect tab.count(css(".basis tbody tr")) == 30
  })
}
