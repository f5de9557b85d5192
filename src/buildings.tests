import test_tabs { css }
import server/scenarios
import ./account { signed_in }
import ./main { play }
import ./people { invited }

with scenarios

test "the lead adds a building, which a surveyor can see but couldn't have added" with test_tabs {
  play(() => {
    tab = signed_in("Lena").open_tab("/")
    expect tab.is_visible("No buildings yet")
    tab.click("Add a building")
    tab.type("Name", "Mill House")
    tab.click("Add building")

    (sam, _) = invited("Sam")
    sams_tab = sam.open_tab("/")
    expect sams_tab.texts(css(".building h2")) == ["Mill House"]
    expect not sams_tab.is_visible("Add a building")
    expect sam.send(Server.buildings.add(BuildingDetails { name: "Shed" })) fails e
      and e.message == "Only a lead can add a building."
  })
}
