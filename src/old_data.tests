// What an earlier release saved still opens. testing/disks.tests says what that data has.
import test_tabs { css, in_row }
import server/scenarios
import ./main { play }
import ./testing/disks { start_on_old_data }
import ./testing/mills { Survey, brick }

with scenarios

test "a reason and a place that can't be seen read as they did, now and at a past date"
    with test_tabs {
  play(() => {
    mill = start_on_old_data()
    (page, past) = ("/buildings/{mill.building}", each("", "?date=2027-03-01"))
    tab = mill.sam.open_tab(page + past)
    expect tab.texts(css(".figure strong")).has("14.0 dB")

    tab.visit(mill.page_of(brick) + past)
    expect tab.texts(css(".loss")) == ["12.0", "19.0", "11.5", "10.0"]
    expect tab.texts(css(".revisions q")) == ["\u{200b}"]
    expect tab.texts(in_row("#4", css("td"))).has("\u{200b}")

    tab.visit("{page}/extract{past}")
    expect tab.texts(css(".revisions q")) == ["\u{200b}"]

    tab.visit("{page}/history")
    expect tab.texts(css(".history .deed"))[..2]
      == ["adopted 14.0 dB for “Brick” at 5 GHz, on 4 pairs", "added pair #4 to “Brick”"]
  })
}

test "a building from before designs has none, and takes one on a past date" with test_tabs {
  play(() => {
    mill = start_on_old_data()
    mill.adopt(16)
    tab = mill.lena.open_tab("/buildings/{mill.building}")
    expect tab.is_visible("No design has been recorded.")
    tab.click("Record a design")
    tab.type("Name", "Tender")
    tab.type("Access points", "18")
    tab.type("Figures", "Of a past date")
    tab.type("At the end of", "2027-03-01")
    tab.click("Record design")
    tab.click("Tender")
    expect tab.texts(css(".design-figures td")) == ["Brick", "14.0 dB", "Drywall", "No figure"]
    expect tab.texts(css(".basis td:nth-child(5)")) == ["10.0", "11.5", "19.0", "12.0"]

    tab.visit("/buildings/{mill.building}?date=2027-03-01")
    expect tab.texts(css(".figure strong")).has("14.0 dB") and tab.count(css(".design-name")) == 0
  })
}
