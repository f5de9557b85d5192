import test_tabs { css, in_row }
import server/scenarios
import ./buildings
import ./main { play }
import ./testing/mills { Survey }
import ./testing/team { joined, signed_in }

with scenarios

test "each sample's entries are in the past, and in order" {
  now = Moment.epoch() + 24h * 365
  for entries in [harbour_house(now), clinic(now)] {
    times = entries.map(it => it.stamp.at)
    expect times == times.sorted() and times.all(at => at < now)
  }
}

test "only a lead loads the samples, and only once" with test_tabs {
  play(() => {
    (lena, sam) = (signed_in("Lena"), joined("Sam"))
    expect sam.send(Server.samples.load()) fails e
      and e.message == "Only a lead can load the samples."
    expect not sam.open_tab("/").is_visible("Load sample buildings")

    tab = lena.open_tab("/")
    tab.click("Load sample buildings")
    expect not tab.is_visible("Load sample buildings")
    expect lena.send(Server.samples.load()) fails e
      and e.message == "The samples have already been loaded."

    expect tab.texts(css(".building h2")) == ["Alder Road Clinic", "Harbour House"]
    expect tab.texts(css(".counts")) == ["3 wall types · 10 pairs", "5 wall types · 37 pairs"]
    expect tab.texts(in_row("Alder Road Clinic", css(".badge")))
      == ["4 figures to review", "Sample"]
    expect tab.texts(in_row("Harbour House", css(".badge"))) == ["2 figures to review", "Sample"]
    expect tab.is_visible(
      in_row("Harbour House", css("small", text: "Last entry by Dev Raman, Feb 26, 2027"))
    )
    tab.click("Harbour House")
    expect tab.is_visible("Sample")
  })
}

test "a sample's extract says that it's made up, at any date, and a real one's doesn't"
    with test_tabs {
  play(() => {
    mill = Survey()
    mill.lena.send(Server.samples.load())
    for listing in mill.sam.send(Server.buildings.list()) {
      for query in ["", "?entry=1"] {
        tab = mill.sam.open_tab("/buildings/{listing.id}/extract{query}")
        expect tab.has_text(css(".scope"), "history is made up") == (listing.id != mill.building)
        tab.close()
      }
    }
  })
}

test "Harbour House has two designs, six access points apart" with test_tabs {
  play(() => {
    tab = signed_in("Lena").open_tab("/")
    tab.click("Load sample buildings")
    tab.click("Harbour House")
    expect tab.texts(css(".design-name, .designs .badge"))
      == ["Desk study", "Out of date", "Post-survey"]
    tab.click("Compare")
    expect tab.texts(css(".facts dd")) == ["18 → 24", "+6"]
    expect tab.texts(css(".shifts td strong"))[..3] == ["+9.5", "+9.0", "+7.0"]
    expect tab.has_text(css(".scope"), "history is made up")
    tab.click("Design “Desk study”")
    expect tab.has_text(css(".scope"), "history is made up")
  })
}

test "on a phone, each of Harbour House's wall types has its bands in one row, with room for badges"
    with test_tabs {
  play(() => {
    tab = signed_in("Lena").open_tab("/")
    tab.resize(each(320, 390), 800)
    tab.click("Load sample buildings")
    tab.click("Harbour House")
    cells = tab.bounding_boxes(css(".band-cell"))
    expect cells.size == 15
    for i, cell in cells {
      expect cell.y == cells[i - i % 3].y
      expect (cell.x, cell.width) == (cells[i % 3].x, cells[i % 3].width)
    }

    for badge in tab.bounding_boxes(css(".band-cell .badge")) {
      expect cells.any(it => it.x <= badge.x and badge.x + badge.width <= it.x + it.width)
    }
  })
}
