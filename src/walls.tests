import test_tabs { css }
import server/scenarios
import ./main { play }
import ./survey { Survey }

with scenarios

test "a surveyor adds a wall type, but not under a name that's taken" with test_tabs {
  play(() => {
    mill = Survey()
    tab = mill.sam.open_tab("/buildings/{mill.building}")
    tab.click("Add a wall type")
    tab.type("Name", " BRICK ")
    tab.click("Add wall type")
    expect tab.is_visible("This building already has a wall type called “Brick”.")
    tab.type("Name", "Glass")
    tab.click("Add wall type")
    expect tab.texts(css(".register td:first-child")) == ["Brick", "Drywall", "Glass"]
  })
}
