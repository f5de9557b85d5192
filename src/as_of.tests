import test_tabs { css, in_row, open_blank_tab }
import server/scenarios { kill, move_clock, start, wait }
import ./entry { Author, PairId, Stamp, WallDetails }
import ./main { play }
import ./pairs
import ./testing/mills { Survey, brick, reading }
import ./testing/team { sign_in_by_form }
import ./walls

test "an entry that seems early isn't shown without those before it" {
  entries = [1h, 9h, 2h].map(offset => Entry {
    stamp: Stamp { number: 1, author: Author { id: "", name: "" }, at: Moment.epoch() + offset },
    change: :wall_added(WallDetails { name: "Brick" }),
  })

  expect [1h, 5h, 9h, 10h].map(offset => count_before(entries, Moment.epoch() + offset))
    == [0, 1, 1, 3]
  expect [-1, 2, 9].map(number => entries_by(entries, :after_entry(number)).size) == [0, 2, 3]
}

// The brick's figure is 8 dB on March 1. The rest happens at 03:00 UTC on March 2.
fn two_days() -> Survey {
  mill = Survey()
  mill.adopt(8)
  wait(18h)
  mill.sam.send(Server.pairs.correct(mill.now(), PairId(3), reading(-53), "Typo"))
  mill.lena.send(
    Server.walls.update(mill.now(), brick, WallDetails { name: "Old brick" }, "Clearer")
  )
  mill.adopt(12)
  mill
}

test "a past date shows the names, readings and figures of then, even after a restart"
    with scenarios, test_tabs {
  play(() => {
    mill = two_days()
    kill()
    start([])
    tab = mill.lena.open_tab("/buildings/{mill.building}")
    tab.type("As it stood on", "2027-03-01")
    expect tab.texts(css(".past p"))
      == ["As it stood at the end of March 1, 2027. The register has had 3 entries since."]
    expect tab.texts(in_row("Brick", css(".figure")))[1] == "8.0 dB"
    expect not tab.is_visible("Add a wall type") and not tab.is_visible("Edit")

    tab.click(css(".register tr:first-child td:nth-child(3) a"))
    expect tab.texts(css(".loss")) == ["19.0", "11.5", "10.0"]
    expect not tab.is_visible("Add readings") and not tab.is_visible("Adopt a figure")
    tab.click("Actions for pair #3")
    expect tab.texts(css("[role=menuitem]")) == ["Show its history"]
    tab.click("Show its history")
    expect tab.texts(css("dialog .deed")) == ["Sam added pair #3 to “Brick”"]
    tab.click("Close")

    tab.click("Back to the present")
    expect tab.texts(css("h1, .figure strong")) == ["Old brick", "12.0 dB"]
  })
}

test "a day ends at the reader's own midnight" with scenarios, test_tabs {
  play(() => {
    mill = two_days()
    tab = open_blank_tab()
    tab.set_time_zone("America/New_York")
    tab.visit("{mill.page_of(brick)}?date=2027-03-01")
    sign_in_by_form(tab, "sam", "a-password")
    expect tab.texts(css(".figure strong")) == ["12.0 dB"]
  })
}

// New York's March 14 has 23 hours, and Havana's has no midnight.
test "a day ends at the right moment when the reader's clocks change" with scenarios, test_tabs {
  play(() => {
    (zone, date, hours_to_end) =
      each(("America/New_York", "2027-03-14", 331), ("America/Havana", "2027-03-13", 308))

    mill = Survey()
    move_clock(1h * hours_to_end - 1m)
    mill.adopt(8)
    move_clock(2m)
    mill.adopt(12)
    tab = open_blank_tab()
    tab.set_time_zone(zone)
    tab.visit("{mill.page_of(brick)}?date={date}")
    sign_in_by_form(tab, "sam", "a-password")
    expect tab.texts(css(".figure strong")) == ["8.0 dB"]
  })
}

test "a date can be before the building was added, or still to come" with scenarios, test_tabs {
  play(() => {
    mill = two_days()
    tab = mill.sam.open_tab("/buildings/{mill.building}?date=2027-02-28")
    expect tab.texts(css("h1")) == ["Mill House"]
      and tab.is_visible("No wall types had been added by then")
    tab.visit("/buildings/{mill.building}?date=9999-12-31")
    expect tab.has_text(css(".past"), "as it stands now") and tab.is_visible("Old brick")
  })
}

test "the history leads to the register as it stood after any one entry" with scenarios, test_tabs {
  play(() => {
    mill = two_days()
    tab = mill.sam.open_tab("/buildings/{mill.building}/history")
    tab.click("The register after entry 8")
    expect tab.texts(in_row("Brick", css(".spread")))[1] == "3 pairs: 10.0 to 13.0 dB, median 11.5"
    expect tab.texts(in_row("Brick", css(".figure strong")))[1] == "8.0 dB"
  })
}

test "each day on which figures were adopted has a button for the evening before"
    with scenarios, test_tabs {
  play(() => {
    mill = two_days()
    mill.adopt(13)
    tab = mill.sam.open_tab("/buildings/{mill.building}?entry=2")
    expect tab.texts(css(".date-choice button")) == ["Mar 1, 2027", "Mar 2, 2027"]
    tab.click("Mar 2, 2027")
    expect tab.address() == "/buildings/{mill.building}?date=2027-03-01"
    expect tab.texts(css(".shifts td strong")) == ["+5.0"]
    tab.type("As it stood on", "")
    expect tab.count(css(".past")) == 0
  })
}

test "going Back to a past date under an open form doesn't put an old name back"
    with scenarios, test_tabs {
  play(() => {
    mill = two_days()
    tab = mill.lena.open_tab("{mill.page_of(brick)}?date=2027-03-01")
    tab.click("Back to the present")
    tab.click("Edit")
    tab.type("Construction", "215 mm")
    tab.type("Reason", "Measured it")
    tab.back()
    if tab.is_visible("Save") { tab.click("Save") }
    expect mill.sam.send(Server.walls.sheet(mill.building, brick, :now)).wall.details.name
      == "Old brick"
  })
}

// ## A server whose clock has been wrong

const warning = "The server's clock has been wrong"

test "one entry from a fast clock doesn't silently hide those after it" with scenarios, test_tabs {
  play(() => {
    mill = Survey()
    mill.adopt(8)
    move_clock(240h)
    mill.measure(-50)
    move_clock(-240h)
    mill.adopt(12)
    move_clock(72h)
    tab = mill.sam.open_tab("/buildings/{mill.building}?date=2027-03-03")
    expect tab.texts(in_row("Brick", css(".figure strong")))[1] == "12.0 dB"
      or tab.screen().contains(warning)
  })
}

test "each screen warns just if a date has other entries than those that are dated by then"
    with scenarios, test_tabs {
  set_time_limit(5m)
  play(() => {
    // These are the days in March of the survey's six entries, and then of two figures.
    (mill, days) = (Survey(), [1, 1, 1, 1, 1, 1, each(0..3), each(0..3)])
    for i in 6..days.size {
      move_clock(24h * (days[i] - days[i - 1]))
      mill.adopt(8)
    }

    (date, day) = each(("2027-02-28", 0), ("2027-03-01", 1))
    tab = mill.sam.open_tab("/buildings/{mill.building}?date={date}")
    shown_count = days.size - tab.count(css(".since .deed"))
    is_exact = days[..shown_count].all(it => it <= day) and days[shown_count..].all(it => it > day)
    screens: List<Text> = if shown_count > 0 {
      ["", "/extract", "/walls/1"]
    } else {
      ["", "/extract"]
    }

    for screen in screens {
      tab.visit("/buildings/{mill.building}{screen}?date={date}")
      expect tab.screen().contains(warning) != is_exact
    }
  })
}
