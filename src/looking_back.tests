// What each screen shows, offers and links to at a point in the past.
import test_tabs { BrowserTab, css }
import server/scenarios { move_clock, wait }
import ./main { play }
import ./pairs
import ./testing/mills { brick, week_at_mill }

with scenarios, test_tabs

const at_march_2 = "at the end of March 2, 2027."
const clock_warning = "The server's clock has been wrong"

fn figures(tab: BrowserTab) -> List<Text> {
  tab.texts(css(".figure strong")).filter(it => it != "No figure")
}

test "an address with both a date and an entry shows the date, and its links leave out the entry" {
  play(() => {
    mill = week_at_mill().mill
    (page, tab) = ("/buildings/{mill.building}", mill.sam.open_tab("/"))
    for screen in ["/walls/1", "/extract", ""] {
      tab.visit("{page}{screen}?date=2027-03-02&entry=7")
      expect figures(tab) == ["10.0 dB"] and tab.count(css(".not-loaded")) == 0
      expect tab.has_text(css(".past p, .scope"), "stood {at_march_2}")
    }

    expect tab.attribute(css(".wall-name"), "href") == "{page}/walls/1?date=2027-03-02"
    expect tab.attribute(css(".register td:nth-child(3) a"), "href")
      == "{page}/walls/1?band=ghz_5&date=2027-03-02"
    expect tab.attribute("Extract", "href") == "{page}/extract?date=2027-03-02"
  })
}

test "choosing a band keeps a wall's date, and going back to the present keeps its band" {
  play(() => {
    mill = week_at_mill().mill
    tab = mill.sam.open_tab("{mill.page_of(brick)}?date=2027-03-02")
    tab.click(css("[role=tab]", showing: "6 GHz"))
    expect tab.has_text(css(".past p"), "As it stood {at_march_2}")
    tab.click("Back to the present")
    expect tab.address() == "{mill.page_of(brick)}?band=ghz_6"
    expect tab.is_visible("Pairs at 6 GHz") and tab.count(css(".past")) == 0
  })
}

// The later figure of a comparison's only row, under its heading.
fn later_figure(tab: BrowserTab) -> List<Text> {
  tab.texts(css(".shifts :is(th, td):nth-child(4)"))
}

test "a comparison links to each wall as it stood at the later point, and stays until that loads" {
  play(() => {
    mill = week_at_mill().mill
    mill.record("A", 18, source: :entry(5))
    mill.record("B", 24, source: :entry(6))
    tab = mill.lena.open_tab("{mill.design_page(1)}/compare?to=2")
    expect later_figure(tab) == ["Later, dB", "14.0"]

    // The page asks again if it isn't answered, so each try has to be delayed.
    tab.set_network(:late_reply(6s), only: "/_calls/walls/sheet")
    tab.click("Brick")
    for _ in 0..5 {
      tab.set_network(:late_reply(6s), only: "/_calls/walls/sheet", optional: true)
      wait(1s)
      expect later_figure(tab) == ["Later, dB", "14.0"]
      expect tab.texts(css(".not-loaded")) == ["The figures for entry 6 haven't loaded yet."]
    }

    wait(2s)
    expect tab.address() == "{mill.page_of(brick)}?band=ghz_5&entry=6"
    expect tab.has_text(css(".past p"), "As it stood just after entry 6.")
    expect figures(tab) == ["14.0 dB"] and tab.count(css(".not-loaded")) == 0
  })
}

test "a comparison with the present links to each wall as it is now" {
  play(() => {
    mill = week_at_mill().mill
    mill.record("A", 18, source: :entry(5))
    mill.record("B", 24, source: :entry(6))
    tab = mill.lena.open_tab("{mill.design_page(1)}/compare")
    expect later_figure(tab) == ["Now, dB", "18.0"]
    tab.click("Brick")
    expect tab.address() == "{mill.page_of(brick)}?band=ghz_5"
    expect figures(tab) == ["18.0 dB"] and tab.count(css(".past")) == 0
  })
}

test "a design's page warns of the clock just on a date in doubt, and the past offers no change" {
  play(() => {
    mill = week_at_mill().mill
    mill.record("A", 18)
    move_clock(240h)
    mill.measure(-50)
    move_clock(-240h)
    mill.adopt(20)
    move_clock(72h)

    tab = mill.lena.open_tab("/")
    for past in ["?date=2027-03-09", "?entry=8", ""] {
      tab.visit(mill.design_page(1) + past)
      expect tab.texts(css(".design-figures td")) == ["Brick", "18.0 dB"]
      expect tab.screen().contains(clock_warning) == past.starts_with("?date")
      for in_the_present in ["Correct", "Withdraw", "Compare with the present", "Out of date"] {
        expect tab.is_visible(in_the_present) == past.is_empty()
      }
    }
  })
}

test "a past register lists its designs, but doesn't offer to compare or record one" {
  play(() => {
    mill = week_at_mill().mill
    mill.record("A", 18)
    move_clock(24h)
    tab = mill.lena.open_tab("/")
    for past in ["?date=2027-03-08", ""] {
      tab.visit("/buildings/{mill.building}{past}")
      expect tab.texts(css(".design-name")) == ["A"]
      for offer in ["Compare", "Record a design"] {
        expect tab.is_visible(offer) == past.is_empty()
      }
    }
  })
}

test "the last five days with an adoption each have a button, which stays in the past" {
  play(() => {
    mill = week_at_mill().mill
    mill.adopt(19)
    move_clock(24h)
    mill.adopt(20)
    move_clock(24h)
    mill.adopt(21)
    mill.adopt(22)

    tab = mill.lena.open_tab("/buildings/{mill.building}")
    days = [3, 5, 8, 9, 10].map(day => Text("Mar {day}, 2027"))
    expect tab.texts(css(".date-choice button")) == days
    tab.click(days[0])
    expect figures(tab) == ["10.0 dB"]
    expect tab.texts(css(".past p"))
      == ["As it stood {at_march_2} The register has had 6 entries since."]
    expect tab.texts(css(".date-choice button")) == days
  })
}

test "a pair's history goes no further than the wall's screen, even if that has fallen behind" {
  play(() => {
    mill = week_at_mill().mill
    tab = mill.lena.open_tab(mill.page_of(brick))
    wait(3s)

    // The page hears of the new pair, and then of nothing more for a while.
    tab.set_network(:late_request(20s), only: "/_calls/live")
    mill.measure(-52)
    wait(3s)
    mill.lena.send(Server.pairs.set_aside(mill.now(), 1, "Odd"))
    tab.click("Actions for pair #1")
    tab.click("Show its history")
    added = "Sam Pirce added pair #1 to “Brick”"
    expect tab.texts(css("dialog .deed")) == [added]

    // What's listed stays while the rest is on its way.
    for _ in 0..30 {
      tab.set_network(:late_reply(2s), only: "/_calls/history/of_pair", optional: true)
      wait(1s)
      expect tab.texts(css("dialog .deed")).last() == added
    }

    expect tab.texts(css("dialog .deed")) == ["Lena set aside pair #1 of “Brick”", added]
  })
}
