import test_tabs { css, in_row }
import server/scenarios
import ./entry { PairId, WallDetails }
import ./main { play }
import ./pairs
import ./testing/mills { Survey, brick, drywall, reading }
import ./walls

with scenarios

test "the history tells who did what and why, newest first" with test_tabs {
  play(() => {
    mill = Survey()
    mill.adopt(3, reason: "From the catalogue", wall: drywall)
    mill.adopt(8)
    mill.adopt(12)
    mill.adopt(12)
    tab = mill.sam.open_tab("/buildings/{mill.building}")
    tab.click("History")
    expect tab.texts(css(".deed")) == [
      "confirmed 12.0 dB for “Brick” at 5 GHz, on 3 pairs",
      "changed “Brick” at 5 GHz from 8.0 to 12.0 dB, on 3 pairs",
      "adopted 8.0 dB for “Brick” at 5 GHz, on 3 pairs",
      "adopted 3.0 dB for “Drywall” at 5 GHz, as an estimate",
      "added pair #3 to “Brick”",
      "added pair #2 to “Brick”",
      "added pair #1 to “Brick”",
      "added the wall type “Drywall”",
      "added the wall type “Brick”",
      "added the building",
    ]
    expect tab.texts(in_row("added pair #2 to “Brick”", css("li")))
      == ["Band 5 GHz", "Near -40.0 dBm", "Far -51.5 dBm", "Loss 11.5 dB", "Where Hall"]

    tab.type(css("input[type=search]"), "catalogue")
    scenarios.wait(1s)
    expect tab.texts(css("td q")) == ["From the catalogue"] and tab.has_text(css("td"), "Lena")
  })
}

test "each entry keeps its reason, and the name that its wall had then" {
  play(() => {
    mill = Survey()
    mill.sam.send(Server.pairs.correct(mill.now(), PairId(2), reading(-53), "Typo"))
    mill.lena.send(Server.pairs.set_aside(mill.now(), PairId(3), "Odd"))
    mill.lena.send(
      Server.walls.update(mill.now(), brick, WallDetails { name: "Stone" }, "Misnamed")
    )
    mill.lena.send(Server.pairs.count_again(mill.now(), PairId(3), "Fine"))
    mill.lena.send(Server.pairs.move(mill.now(), PairId(1), drywall, "Wrong wall"))
    told = mill.sam.send(Server.history.whole(mill.building)).lines
    expect told[6..].map(it => "{it.stamp.author.name} {it.deed}: {it.reason}") == [
      "Sam corrected pair #2 of “Brick”: Typo",
      "Lena set aside pair #3 of “Brick”: Odd",
      "Lena edited the wall type “Brick”: Misnamed",
      "Lena counted pair #3 of “Stone” again: Fine",
      "Lena moved pair #1 of “Stone” to “Drywall”: Wrong wall",
    ]
  })
}
