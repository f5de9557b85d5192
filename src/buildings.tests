import test_tabs { css, in_row }
import server/scenarios
import ./main { play }
import ./testing/mills { Survey, drywall }
import ./testing/team { joined, signed_in }

with scenarios

test "the lead adds a building, which a surveyor can see but couldn't have added" with test_tabs {
  play(() => {
    tab = signed_in("Lena").open_tab("/")
    expect tab.is_visible("No buildings yet")
    tab.click("Add a building")
    tab.type("Name", "Mill House")
    tab.click("Add building")
    expect tab.is_visible("No wall types yet")

    sam = joined("Sam")
    sams_tab = sam.open_tab("/")
    expect sams_tab.texts(css(".building h2")) == ["Mill House"]
    expect not sams_tab.is_visible("Add a building")
    expect sam.send(Server.buildings.add(BuildingDetails { name: "Shed" })) fails e
      and e.message == "Only a lead can add a building."
  })
}

test "the register shows each wall's spread in each band" with test_tabs {
  play(() => {
    mill = Survey()
    mill.measure(-43, band: :ghz_2_4, wall: drywall)
    tab = mill.sam.open_tab("/")
    expect tab.texts(css(".counts")) == ["2 wall types · 4 pairs"]
    tab.click("Mill House")
    expect tab.texts(in_row("Brick", css(".spread")))
      == ["No pairs", "3 pairs: 10.0 to 19.0 dB, median 11.5", "No pairs"]
    expect tab.texts(in_row("Drywall", css(".spread")))
      == ["1 pair: 3.0 dB", "No pairs", "No pairs"]

    // Every axis runs from 0 to 20 dB.
    expect tab.attribute(in_row("Drywall", css("circle")), "cx") == "15%"
    expect tab.attribute(in_row("Brick", css("circle.odd")), "cx") == "95%"
    expect tab.attribute(in_row("Brick", css(".median")), "x1") == "57.5%"
    expect tab.attribute(in_row("Brick", css(".range")), "x") == "50%"
    expect tab.attribute(in_row("Brick", css(".range")), "width") == "45%"
  })
}

test "only the lead edits a building, and not over a change that they haven't read" with test_tabs {
  play(() => {
    mill = Survey()
    selling = Server.buildings.update(
      mill.now(),
      BuildingDetails { name: "Mill House", client: "Zenith" },
      "Sold",
    )
    expect mill.sam.send(selling) fails e and e.message == "Only a lead can edit a building."
    expect not mill.sam.open_tab("/buildings/{mill.building}").is_visible("Edit")

    tab = mill.lena.open_tab("/buildings/{mill.building}")
    tab.click("Edit")
    tab.type("Address", "1 Weir Lane")
    tab.type("Reason", "It was missing")
    mill.lena.send(selling)
    scenarios.wait(3s)
    tab.click("Save")
    expect tab.texts(css(".newer .differences li")) == ["Client Acme → Zenith"]
    tab.click("I've read this")
    tab.click("Save")
    expect tab.texts(css("hgroup p")) == ["Zenith · 1 Weir Lane"]
  })
}

test "the list can be searched by client, and gives each building's latest figure" with test_tabs {
  play(() => {
    mill = Survey()
    mill.adopt(8)
    mill.adopt(12)
    mill.measure(-50)
    _ = mill.lena.send(Server.buildings.add(BuildingDetails { name: "Shed" }))
    tab = mill.sam.open_tab("/")
    expect tab.texts(css(".building h2")) == ["Shed", "Mill House"]
    tab.type("Search", "acme")
    expect tab.texts(css(".last-figure p"))
      == ["Lena changed “Brick” at 5 GHz from 8.0 to 12.0 dB, on 3 pairs."]
  })
}
