// What correcting a name does to the work that its owner has done, and to the past.
import test_tabs { BrowserTab, css, in_row }
import server/scenarios { move_clock, wait }
import ./buildings
import ./entry { PairId }
import ./figures
import ./history
import ./main { play }
import ./pairs
import ./samples
import ./testing/disks { start_on_old_data }
import ./testing/mills { Survey, Team, brick, reading, redesigned_mill }
import ./testing/team { correct_name, joined }

with scenarios

fn takers(tab: BrowserTab) -> List<Text> {
  tab.texts(css(".pairs td"))
    .filter(it => it.starts_with("Sam"))
    .map(it => Text(it.cut_text("Mar").0.trim()))
}

test "a corrected name is on its owner's pairs, readings, history, extract and open page"
    with test_tabs {
  play(() => {
    mill = redesigned_mill().mill
    (tab, before) = (mill.sam.open_tab(mill.page_of(brick)), mill.now())
    correct_name(mill.lena, "Sam Pirce", "Sam Price")
    wait(3s)
    expect tab.has_text(css(".shell > header"), "Sam Price")
    expect takers(tab) == ["Sam Price", "Sam Price"]

    taken: List<Text> = ["Sam Price, Mar 1, 2027", "Sam Price, Mar 1, 2027"]
    tab.click(css(".revisions > li:first-child summary"))
    expect tab.texts(css(".revisions > li:first-child .basis td:nth-child(6)")) == taken
    for page in ["extract?readings=true", "designs/1"] {
      tab.visit("/buildings/{mill.building}/{page}")
      expect tab.texts(css(".basis td:nth-child(6)")) == taken
    }

    tab.visit("/buildings/{mill.building}/history")
    expect tab.count(css(".history td"), showing: "Sam Price") == 2
    expect not tab.screen().contains("Pirce")

    expect mill.now() == before and before.version == 8
    expect mill.shown().adopted?.loss == 14 and mill.shown().status is :up_to_date
  })
}

test "a lead's corrected name is on their figures, designs and comparisons" with test_tabs {
  play(() => {
    mill = redesigned_mill().mill
    correct_name(mill.lena, "Lena", "Lena Ortiz")
    tab = mill.sam.open_tab("/")
    expect tab.is_visible("Lena Ortiz changed “Brick” at 5 GHz from 10.0 to 14.0 dB, on 2 pairs.")
    expect tab.is_visible("Last entry by Lena Ortiz, Mar 1, 2027")
    tab.click("Mill")
    expect tab.texts(css(".design-name, .designs .badge")) == ["A", "Out of date", "B"]
    tab.click("Compare")
    expect tab.texts(css(".shifts td"))[2..4] == ["10.0", "14.0"]
    expect tab.has_text(css(".shifts"), "14.0 dB, by Lena Ortiz, Mar 1, 2027")
    expect tab.count(css(".compared small", text: "Recorded by Lena Ortiz, Mar 1, 2027")) == 2
  })
}

test "a form that's open as its owner's name is corrected saves, and others still can't"
    with test_tabs {
  play(() => {
    Team { mill, sue, .. } = redesigned_mill()
    tab = mill.sam.open_tab(mill.page_of(brick))
    tab.click("Actions for pair #1")
    tab.click("Correct")
    tab.type("Where", "Porch")
    tab.type("Reason", "Wrong room")
    correct_name(mill.lena, "Sam Pirce", "Sam Price")
    wait(3s)
    expect tab.count(css(".newer")) == 0
    tab.click("Save correction")
    newest = sue.send(Server.history.whole(mill.building)).lines.last() else never
    expect (newest.stamp.number, newest.stamp.author.name) == (9, "Sam Price")
    expect sue.send(Server.pairs.correct(mill.now(), PairId(1), reading(-60), "Mine")) fails e
      and e.message == "Only Sam Price or a lead can correct this pair."
  })
}

test "a refusal and a figure's corrected readings have present names, and adopting still works"
    with test_tabs {
  play(() => {
    mill = redesigned_mill().mill
    earlier = mill.now()
    mill.sam.send(Server.pairs.correct(earlier, PairId(1), reading(-50), "Typo"))
    correct_name(mill.lena, "Sam Pirce", "Sam Prise")
    expect mill.lena.send(Server.figures.adopt(earlier, brick, :ghz_5, 11, "Why")) fails e
      and e.message
        == "Not saved. Since you opened this, Sam Prise has corrected pair #1 of “Brick”."
    expect mill.lena.send(Server.history.newer(earlier, :edit_pair(1)))
        .map(it => it.stamp.author.name)
      == ["Sam Prise"]

    mill.adopt(11)
    correct_name(mill.lena, "Sam Prise", "Sam Price")
    tab = mill.sam.open_tab("/buildings/{mill.building}/extract?readings=true")
    expect tab.texts(css(".basis td:nth-child(6)"))
      == ["Sam Price, Mar 1, 2027, as corrected by Sam Price", "Sam Price, Mar 1, 2027"]
  })
}

test "a sample's made-up person keeps a name that a real one shared" {
  play(() => {
    lena = redesigned_mill().mill.lena
    dev = joined("Dev Raman", mailbox: "dev")
    lena.send(Server.samples.load())
    harbour = lena.send(Server.buildings.list())
        .first_where(it => it.details.name == "Harbour House")
      else never
    Survey { lena: copy lena, sam: dev, building: harbour.id }.measure(-44)
    correct_name(lena, "Dev Raman", "Dev Rahman")
    authors = lena.send(Server.history.whole(harbour.id)).lines.map(it => it.stamp.author.name)
    expect authors[authors.size - 2..] == ["Dev Raman", "Dev Rahman"]
    expect authors.count(name => name == "Dev Rahman") == 1
  })
}

test "on data from before corrections, names are as they were until one is corrected"
    with test_tabs {
  play(() => {
    mill = start_on_old_data()
    tab = mill.sam.open_tab(mill.page_of(brick))
    expect takers(tab) == ["Sam", "Sam", "Sam", "Sam"]
    correct_name(mill.lena, "Sam", "Sam Price")
    wait(3s)
    expect takers(tab) == ["Sam Price", "Sam Price", "Sam Price", "Sam Price"]
    tab.visit("{mill.page_of(brick)}?date=2027-03-01")
    expect takers(tab) == ["Sam", "Sam", "Sam", "Sam"]
  })
}

// ## The past

// All that's shown of Mill at a point, such as "?entry=8".
fn screens(mill: Survey, past: Str) -> List<Text> {
  tab = mill.sam.open_tab(mill.page_of(brick) + past)
  tab.click("Actions for pair #1")
  tab.click("Show its history")
  var shown: List<Text> = tab.texts(css("main"))
  for page in ["{past}", "/extract{past}&readings=true", "/designs/1{past}"] {
    tab.visit("/buildings/{mill.building}{page}")
    shown.extend(tab.texts(css("main")))
  }

  tab.close()
  shown
}

test "a later correction doesn't alter a past date or entry" with test_tabs {
  play(() => {
    (mill, past) = (redesigned_mill().mill, each("?date=2027-03-01", "?entry=8"))
    move_clock(24h)
    before = screens(mill, past)
    expect before.all(it => it.contains("Lena")) and before[0].contains("Sam Pirce added pair #1")
    correct_name(mill.lena, "Sam Pirce", "Sam Price")
    correct_name(mill.lena, "Lena", "Lena Ortiz")
    expect screens(mill, past) == before
  })
}

test "the past has the names of its time, and the changes since it have today's" with test_tabs {
  play(() => {
    mill = redesigned_mill().mill
    move_clock(24h)
    correct_name(mill.lena, "Sam Pirce", "Sam Prise")
    mill.record("C", 18, source: :entry(5))
    move_clock(24h)
    correct_name(mill.lena, "Sam Prise", "Sam Price")

    tab = mill.sam.open_tab("/")
    names = [
      ("date=2027-03-01", "Sam Pirce"), ("date=2027-03-02", "Sam Prise"),
      ("date=2027-03-03", "Sam Price"), ("entry=8", "Sam Pirce"), ("entry=9", "Sam Prise"),
    ]

    for (past, name) in names {
      tab.visit("{mill.page_of(brick)}?{past}")
      expect takers(tab) == [name, name]
    }

    tab.visit("/buildings/{mill.building}?entry=2")
    expect tab.texts(css(".since b")).filter(it => it != "Lena") == ["Sam Price", "Sam Price"]
    tab.visit(mill.design_page(3))
    expect tab.screen().contains("Sam Price") and not tab.screen().contains("Pirce")
  })
}
