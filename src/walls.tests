import test_tabs { css }
import server/scenarios
import ./main { play }
import ./testing/mills { Survey, brick }

with scenarios

test "a surveyor adds a wall type, but not under a name that's taken" with test_tabs {
  play(() => {
    mill = Survey()
    tab = mill.sam.open_tab("/buildings/{mill.building}")
    tab.click("Add a wall type")
    tab.type("Name", " BRICK ")
    tab.click("Add wall type")
    expect tab.is_visible("This building already has a wall type called “Brick”.")
    tab.type("Name", "Glass")
    tab.click("Add wall type")
    expect tab.texts(css(".register td:first-child")) == ["Brick", "Drywall", "Glass"]
  })
}

test "only the lead edits a wall type, and not over a change that they haven't read"
    with test_tabs {
  play(() => {
    mill = Survey()
    renaming = Server.walls.update(mill.now(), brick, WallDetails { name: "Old brick" }, "Clearer")
    expect mill.sam.send(renaming) fails e and e.message == "Only a lead can edit a wall type."
    expect not mill.sam.open_tab(mill.page_of(brick)).is_visible("Edit")

    tab = mill.lena.open_tab(mill.page_of(brick))
    tab.click("Edit")
    tab.type("Construction", "215 mm")
    tab.type("Reason", "Measured it")
    mill.lena.send(renaming)
    scenarios.wait(3s)
    tab.click("Save")
    expect tab.texts(css(".newer .differences li")) == ["Name Brick → Old brick"]
    tab.click("I've read this")
    tab.click("Save")
    expect tab.texts(css("h1, hgroup p")) == ["Old brick", "215 mm"]
  })
}

test "a wall type can't be given another's name" {
  play(() => {
    mill = Survey()
    renaming = Server.walls.update(mill.now(), brick, WallDetails { name: "drywall" }, "Oops")
    expect mill.lena.send(renaming) fails e and e.field == "name"
    splitting = Server.walls.split(mill.now(), brick, WallDetails { name: "brick" }, [3], "Oops")
    expect mill.lena.send(splitting) fails e and e.field == "name"
  })
}

test "a second space doesn't make another wall type" {
  play(() => {
    mill = Survey()
    mill.sam.send(Server.walls.add(mill.now(), WallDetails { name: "Fire door" }))
    expect mill.sam.send(Server.walls.add(mill.now(), WallDetails { name: "Fire  door" })) fails e
      and e.message == "This building already has a wall type called “Fire door”."
  })
}
