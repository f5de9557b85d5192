import tasks
import test_tabs { BrowserTab, css }
import server/scenarios { becomes_true, wait }
import ./entry { PairId, WallDetails }
import ./figures
import ./main { play }
import ./pairs
import ./state { Viewed }
import ./testing/mills { Survey, brick, drywall, reading }
import ./testing/races { race }
import ./testing/team { joined }
import ./walls

with scenarios

test "a figure isn't adopted over a pair that the lead hasn't seen" {
  play(() => {
    mill = Survey()
    earlier = mill.now()
    mill.measure(-52)
    expect mill.lena.send(Server.figures.adopt(earlier, brick, :ghz_5, 11, "The median")) fails e
      and e.message == "Not saved. Since you opened this, Sam has added pair #4 to “Brick”."
    expect mill.shown().adopted is none
  })
}

test "a change to another wall or band doesn't make a view outdated" {
  play(() => {
    mill = Survey()
    earlier = mill.now()
    mill.measure(-43, wall: drywall)
    mill.adopt(6, band: :ghz_2_4)
    mill.lena.send(Server.figures.adopt(earlier, brick, :ghz_5, 11, "The median"))
    expect mill.shown().adopted?.loss == 11
  })
}

test "a view is outdated even if the figure has been changed back" {
  play(() => {
    mill = Survey()
    mill.adopt(8)
    earlier = mill.now()
    mill.adopt(12)
    mill.adopt(8)
    expect mill.lena.send(Server.figures.adopt(earlier, brick, :ghz_5, 12, "Late")) fails e
      and e.code == "outdated_view"
  })
}

test "a caller can't claim to have seen entries that haven't been made" {
  play(() => {
    mill = Survey()
    ahead = Viewed { ..mill.now(), version: mill.now().version + 1 }
    expect mill.lena.send(Server.figures.adopt(ahead, brick, :ghz_5, 12, "Early")) fails e
      and e.message == "This page doesn't match the register. Reload it, and try again."
  })
}

test "of two leads who adopt at the same moment, exactly one succeeds" {
  play(() => {
    mill = Survey()
    (leads, viewed) = ([copy mill.lena, joined("Max", :lead)], mill.now())
    simulate(only: [], () => {
      replies = tasks.map_index(2, i => {
        leads[i].post_call(Server.figures.adopt(viewed, brick, :ghz_5, 11, "Lead {i}"))
      })

      winners = [0, 1].filter(i => replies[i].status() == 200)
      expect winners.size == 1 and mill.shown().adopted?.reason == "Lead {winners[0]}"
    })
  })
}

test "a figure that races a correction is refused, or else rests on what the lead saw" {
  play(() => {
    mill = Survey()
    viewed = mill.now()
    (adoption, _) = race(
      mill.lena.new_call(Server.figures.adopt(viewed, brick, :ghz_5, 11, "The median")),
      mill.sam.new_call(Server.pairs.correct(viewed, PairId(3), reading(-53), "Typo")),
    )

    sheet = mill.sam.send(Server.walls.sheet(mill.building, brick, :now))
    expect mill.shown().losses == [10, 11.5, 13]
    if sheet.revisions is [figure] {
      expect adoption.status() == 200 and figure.adopted.stamp.number == viewed.version + 1
      expect figure.basis.map(it => it.evidence.reading.loss()) == [10, 11.5, 19]
    } else {
      expect adoption.status() == 400
    }
  })
}

// ## Through the page

fn begin_adopting(tab: BrowserTab) {
  tab.click("Adopt a figure")
  tab.type("Loss, dB", "13")
  tab.type("Reason", "Allowing for damp")
}

test "a save that's overtaken is refused, shows the newer change, and keeps what was typed"
    with test_tabs {
  play(() => {
    mill = Survey()
    tab = joined("Max", :lead).open_tab(mill.page_of(brick))
    begin_adopting(tab)
    tab.set_network(:late_request(2s))
    tab.click("Adopt")
    mill.adopt(11, reason: "Lena was quicker")

    expect becomes_true(5s, () => tab.has_text(css("dialog"), "Not saved."))
    expect tab.texts(css(".newer .deed"))
      == ["Lena adopted 11.0 dB for “Brick” at 5 GHz, on 3 pairs"]
    expect tab.texts(css(".newer q")) == ["Lena was quicker"]
    expect tab.value("Loss, dB") == "13" and tab.value("Reason") == "Allowing for damp"
    expect mill.shown().adopted?.loss == 11

    wait(1s)
    tab.click("I've read this")
    tab.click("Adopt")
    expect tab.texts(css(".revisions strong")) == ["11.0 → 13.0 dB", "11.0 dB"]
  })
}

test "a change that arrives while someone types stops every save until it's read" with test_tabs {
  play(() => {
    mill = Survey()
    tab = mill.lena.open_tab(mill.page_of(brick))
    begin_adopting(tab)
    mill.measure(-52)
    wait(3s)
    expect tab.texts(css(".newer .deed")) == ["Sam added pair #4 to “Brick”"]
    for _ in 0..2 { tab.click("Adopt") }
    expect mill.shown().adopted is none

    tab.click("I've read this")
    expect tab.count(css(".newer")) == 0
    tab.click("Adopt")
    expect mill.shown().adopted?.pair_count == 4
  })
}

// Sam corrects pair 3 behind the open form. If the form didn't watch all that the server checks,
// its save would be refused with no way to go on.
fn expect_stopped_until_read(mill: Survey, tab: BrowserTab, save: Str) {
  tab.type("Reason", "It's far out")
  mill.sam.send(Server.pairs.correct(mill.now(), PairId(3), reading(-53), "Typo"))
  wait(3s)
  version = mill.now().version
  tab.click(save)
  expect mill.now().version == version and tab.value("Reason") == "It's far out"
  expect tab.texts(css(".newer .deed")) == ["Sam corrected pair #3 of “Brick”"]
  tab.click("I've read this")
  tab.click(save)
  expect mill.now().version == version + 1
}

test "a value that's typed in a correction stands, even if a newer one changed the same field"
    with test_tabs {
  play(() => {
    mill = Survey()
    tab = mill.lena.open_tab(mill.page_of(brick))
    tab.click("Actions for pair #3")
    tab.click("Correct")
    tab.type("Far side, dBm", "-49")
    expect_stopped_until_read(mill, tab, "Save correction")
    expect mill.shown().losses == [10, 11.5, 9]
  })
}

test "a split is stopped by a newer correction, and keeps its ticks" with test_tabs {
  play(() => {
    mill = Survey()
    tab = mill.lena.open_tab(mill.page_of(brick))
    tab.click("Split off a wall")
    tab.type("Name", "Chimney")
    tab.click(css("input[value='3']"))
    expect_stopped_until_read(mill, tab, "Split it off")
    expect tab.texts(css("h1, .loss")) == ["Chimney", "13.0"]
  })
}

test "reading a change on a page that has fallen behind doesn't undo it" with test_tabs {
  play(() => {
    mill = Survey()
    tab = mill.lena.open_tab(mill.page_of(brick))
    wait(3s)

    // The page hears of the new pair, and then of nothing more for a while.
    tab.set_network(:late_request(20s), only: "/_calls/live")
    mill.measure(-52)
    wait(3s)
    mill.lena.send(Server.walls.update(mill.now(), brick, WallDetails { name: "Stone" }, "Wrong"))

    tab.click("Edit")
    tab.type("Construction", "215 mm")
    tab.type("Reason", "Measured it")
    tab.click("I've read this")
    tab.click("Save")
    wait(20s)
    expect tab.texts(css("h1, hgroup p")) == ["Stone", "215 mm"]
  })
}
