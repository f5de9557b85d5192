// A view of the past has the names of its time, so it says that it's past even with no entry since.
import test_tabs { css }
import server/scenarios { move_clock, wait }
import ./main { play }
import ./testing/mills { brick, week_at_mill }
import ./testing/team { correct_name }

with scenarios

test "a date or an entry with a name that was corrected later doesn't pass for the present"
    with test_tabs {
  play(() => {
    mill = week_at_mill().mill
    correct_name(mill.lena, "Sam Pirce", "Sam Price")
    (page, tab) = ("/buildings/{mill.building}", mill.sam.open_tab("/"))
    for screen in [copy page, mill.page_of(brick)] {
      tab.visit("{screen}?date=2027-03-06")
      expect tab.texts(css(".past p"))
        == ["As it stood at the end of March 6, 2027. The register has had no entry since."]
    }

    expect tab.count(css(".pairs td"), showing: "Sam Pirce") == 2

    extracts = [
      ("&date=2027-03-06", "As the register stood at the end of March 6, 2027. ", "Sam Pirce"),
      ("&entry=7", "As the register stood just after entry 7. ", "Sam Pirce"),
      ("", "", "Sam Price"),
    ]

    for (past, sentence, name) in extracts {
      tab.visit("{page}/extract?readings=true{past}")
      expect tab.texts(css(".scope"))[0].starts_with("{sentence}Up to entry 7, made Mar 5, 2027")
      expect tab.count(css(".basis td"), showing: name) == 2
    }
  })
}

// Each screen that can show the past. The design is entry 8, made on March 8.
const screens = ["", "/walls/1", "/extract", "/designs/1"]

test "every screen names a point that's past, whatever has or hasn't happened since"
    with test_tabs {
  set_time_limit(5m)
  play(() => {
    mill = week_at_mill().mill
    mill.record("A", 18)
    move_clock(24h)
    match each(0..3) {
      0 => {}
      1 => correct_name(mill.lena, "Lena", "Lena Ortiz")
      else => mill.adopt(20)
    }

    points = [
      ("date=2027-03-08", "at the end of March 8, 2027."),
      ("entry=8", "just after entry 8."),
      ("entry=999", "just after entry {mill.now().version}."),
    ]

    tab = mill.sam.open_tab("/")
    for (past, in_words) in points {
      for screen in screens {
        tab.visit("/buildings/{mill.building}{screen}?{past}")
        labels = tab.texts(css(".past p, .scope"))
        expect not labels.is_empty() and labels.all(it => it.contains("stood {in_words}"))
        expect not labels.any(it => it.contains("now") or it.contains("present"))
      }
    }
  })
}

test "today is the present until it ends, even on a screen that stays open" with test_tabs {
  set_time_limit(5m)
  play(() => {
    mill = week_at_mill().mill
    mill.record("A", 18)
    tab = mill.sam.open_tab("/buildings/{mill.building}{each(screens)}?date=2027-03-08")
    move_clock(14h)
    wait(5s)
    expect tab.texts(css(".past p")).all(it => it.ends_with("the register as it stands now."))
    expect not tab.texts(css(".past p, .scope")).any(it => it.contains("stood"))

    move_clock(1h)
    wait(5s)
    labels = tab.texts(css(".past p, .scope"))
    expect not labels.is_empty() and labels.all(it => it.contains("stood at the end of March 8"))
  })
}
