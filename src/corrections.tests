import test_tabs { css, in_row }
import server/scenarios { wait }
import ../share/readings { Reading }
import ./entry { PairId }
import ./main { play }
import ./pairs
import ./testing/mills { Survey, brick, drywall, reading }

with scenarios

test "a surveyor corrects only their own pairs, and sets none aside" {
  play(() => {
    mill = Survey()
    mill.lena.send(Server.pairs.add(mill.now(), brick, reading(-52)))
    expect mill.sam.send(Server.pairs.correct(mill.now(), PairId(4), reading(-53), "Typo")) fails e
      and e.message == "Only Lena or a lead can correct this pair."
    expect mill.sam.send(Server.pairs.set_aside(mill.now(), PairId(3), "Odd")) fails e
      and e.message == "Only a lead can set a pair aside."
    mill.lena.send(Server.pairs.set_aside(mill.now(), PairId(3), "Odd"))
    expect mill.sam.send(Server.pairs.count_again(mill.now(), PairId(3), "Fine")) fails e
      and e.message == "Only a lead can count a pair again."

    // Correcting a pair isn't a way to bring it back.
    mill.sam.send(Server.pairs.correct(mill.now(), PairId(3), reading(-53), "Typo"))
    expect mill.shown().losses == [10, 11.5, 12]
  })
}

test "a change that would do nothing is refused" {
  play(() => {
    mill = Survey()
    expect mill.lena.send(Server.pairs.correct(mill.now(), PairId(1), reading(-50), "Same")) fails e
      and e.message == "You haven't changed anything."
    expect mill.lena.send(Server.pairs.count_again(mill.now(), PairId(1), "Fine")) fails e
      and e.message == "This pair already counts."
    mill.lena.send(Server.pairs.set_aside(mill.now(), PairId(1), "Odd"))
    expect mill.lena.send(Server.pairs.set_aside(mill.now(), PairId(1), "Odd")) fails e
      and e.message == "This pair is already set aside."
    expect mill.sam.send(Server.pairs.correct(mill.now(), PairId(4), reading(-50), "Typo")) fails e
      and e.message == "This building has no such pair."
  })
}

test "correcting a pair's place doesn't mark its figure for review, but its band does" {
  play(() => {
    mill = Survey()
    mill.adopt(12)
    mill.sam.send(
      Server.pairs.correct(
        mill.now(),
        PairId(1),
        Reading { ..reading(-50), place: "Porch" },
        "Typo",
      )
    )
    expect mill.shown().status is :up_to_date
    mill.sam.send(Server.pairs.correct(mill.now(), PairId(1), reading(-50, band: :ghz_6), "Typo"))
    expect mill.shown().status is :readings_changed and mill.shown(band: :ghz_6).losses == [10]
  })
}

// ## Through the page

test "a correction keeps the earlier value and its author, and the figure's basis" with test_tabs {
  play(() => {
    mill = Survey()
    mill.adopt(12)
    tab = mill.lena.open_tab(mill.page_of(brick))
    tab.click("Actions for pair #3")
    tab.click("Correct")
    tab.type("Far side, dBm", "-53")
    tab.type("Reason", "Misread the notebook")
    tab.click("Save correction")
    expect tab.texts(css(".loss")) == ["13.0", "11.5", "10.0"]
    expect tab.texts(css(".figure strong")) == ["12.0 dB"]

    tab.click("Rested on 3 pairs")
    expect tab.texts(css(".basis tr:nth-child(3) td"))
      == ["#3", "Hall", "-40.0", "-59.0", "19.0", "Sam, Mar 1, 2027", "Corrected"]

    tab.click("Corrected by Lena")
    expect tab.texts(css("dialog .deed"))
      == ["Lena corrected pair #3 of “Brick”", "Sam added pair #3 to “Brick”"]
    expect tab.texts(css("dialog .differences li"))[..2]
      == ["Far -59.0 dBm → -53.0 dBm", "Loss 19.0 dB → 13.0 dB"]
  })
}

test "a pair that's set aside leaves the spread, but not the list or the figure's basis"
    with test_tabs {
  play(() => {
    mill = Survey()
    mill.adopt(12)
    tab = mill.lena.open_tab(mill.page_of(brick))
    tab.click("Actions for pair #3")
    tab.click("Set aside")
    tab.type("Reason", "Behind a cabinet")
    tab.click("Set it aside")
    expect tab.texts(css(".facts dd")) == ["2", "10.0 dB", "10.8 dB", "11.5 dB"]
    expect tab.has_text(in_row("#3", css(".standing")), "Behind a cabinet")
    expect tab.attribute(css("circle.aside"), "cx") == "95%"

    mill.adopt(11)
    wait(3s)
    expect tab.texts(css("summary")) == ["Rested on 2 pairs", "Rested on 3 pairs"]
    tab.click("Rested on 3 pairs")
    expect tab.texts(css(".basis tr:nth-child(3) td:last-child")) == ["Set aside"]
    tab.click("Actions for pair #3")
    tab.click("Count again")
    tab.type("Reason", "The cabinet is built in")
    tab.click("Count it again")
    expect tab.texts(css(".facts dd")) == ["3", "10.0 dB", "11.5 dB", "19.0 dB"]
  })
}

test "two people correct the same pair, and neither undoes the other" with test_tabs {
  play(() => {
    mill = Survey()
    tab = mill.sam.open_tab(mill.page_of(brick))
    tab.click("Actions for pair #3")
    expect tab.texts(css("[role=menuitem]")) == ["Correct", "Show its history"]
    tab.click("Correct")
    tab.type("Where", "Porch")
    tab.type("Reason", "Wrong room")
    mill.lena.send(Server.pairs.correct(mill.now(), PairId(3), reading(-53, band: :ghz_6), "Typo"))
    wait(3s)
    tab.click("Save correction")
    expect tab.is_visible(
      "Not saved. Since you opened this, Lena has corrected pair #3 of “Brick”."
    )
    expect tab.value("Where") == "Porch" and tab.value("Reason") == "Wrong room"

    tab.click("I've read this")
    tab.click("Save correction")
    tab.click(css("[role=tab]", showing: "6 GHz"))
    expect tab.texts(css(".pairs td"))[..5] == ["#3", "Porch", "-40.0", "-53.0", "13.0"]
  })
}

test "each figure follows the last in its band, and credits whoever corrected its pairs"
    with test_tabs {
  play(() => {
    mill = Survey()
    mill.adopt(8)
    mill.adopt(12)
    mill.adopt(6, band: :ghz_2_4)
    mill.measure(-70)
    mill.lena.send(Server.pairs.correct(mill.now(), PairId(4), reading(-52), "Typo"))
    mill.adopt(12)
    tab = mill.sam.open_tab(mill.page_of(brick))
    expect tab.texts(css(".revisions strong")) == ["12.0 dB again", "8.0 → 12.0 dB", "8.0 dB"]
    tab.click("Rested on 4 pairs")
    expect tab.texts(css(".basis tr:nth-child(4) td"))[4..]
      == ["12.0", "Sam, Mar 1, 2027, as corrected by Lena", "Unchanged"]
  })
}

test "a correction doesn't undo another that's made as the pair leaves the wall" with test_tabs {
  play(() => {
    mill = Survey()
    tab = mill.sam.open_tab(mill.page_of(brick))
    tab.click("Actions for pair #3")
    tab.click("Correct")
    tab.type("Where", "Porch")
    tab.type("Reason", "Wrong room")
    for is_move in each([true, false], [false, true]) {
      if is_move {
        mill.lena.send(Server.pairs.move(mill.now(), PairId(3), drywall, "Wrong wall"))
      } else {
        mill.lena.send(Server.pairs.correct(mill.now(), PairId(3), reading(-43), "Typo"))
      }

      wait(3s)
    }

    tab.click("I've read this")
    expect tab.value("Where") == "Porch"
    tab.click("Save correction")
    expect mill.now().version == 9 and mill.shown(wall: drywall).losses == [3]
  })
}
