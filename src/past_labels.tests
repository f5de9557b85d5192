// A view of the past has the names of its time, so it says that it's past even with no entry since.
import test_tabs { css }
import server/scenarios
import ./main { play }
import ./march { week_at_mill }
import ./naming { correct }
import ./survey { brick }

with scenarios

test "a date or an entry with a name that was corrected later doesn't pass for the present"
    with test_tabs {
  play(() => {
    site = week_at_mill().mill
    correct(site.lena, "Sam Pirce", "Sam Price")
    (page, tab) = ("/buildings/{site.building}", site.sam.open_tab("/"))
    for screen in [copy page, site.page_of(brick)] {
      tab.visit("{screen}?date=2027-03-06")
      expect tab.texts(css(".past p"))
        == ["As it stood at the end of March 6, 2027. The register has had no entry since."]
    }

    expect tab.count(css(".pairs td"), showing: "Sam Pirce") == 2

    extracts = [
      ("&date=2027-03-06", "As the register stood at the end of March 6, 2027. ", "Sam Pirce"),
      ("&entry=7", "As the register stood just after entry 7. ", "Sam Pirce"),
      ("", "", "Sam Price"),
    ]

    for (past, sentence, name) in extracts {
      tab.visit("{page}/extract?readings=true{past}")
      expect tab.texts(css(".scope"))[0].starts_with("{sentence}Up to entry 7, made Mar 5, 2027")
      expect tab.count(css(".basis td"), showing: name) == 2
    }
  })
}
