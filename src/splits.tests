import test_tabs { css }
import server/scenarios { TestClient, wait }
import ./entry { PairId, WallDetails, WallId }
import ./main { play }
import ./pairs
import ./testing/mills { Survey, brick, drywall }
import ./walls

with scenarios

fn split(mill: Survey, who: TestClient, wall: WallId, ids: List<PairId>) {
  _ = who.send(
    Server.walls.split(mill.now(), wall, WallDetails { name: "Chimney" }, ids, "Thicker")
  )
}

test "only a lead splits a wall, and only by that wall's own pairs" {
  play(() => {
    mill = Survey()
    expect split(mill, mill.sam, brick, [3]) fails e
      and e.message == "Only a lead can split off a wall."
    expect split(mill, mill.lena, brick, []) fails e
      and e.message == "Tick the pairs that were taken on the different wall."
    expect split(mill, mill.lena, drywall, [3]) fails e
      and e.message == "Pair #3 isn't on this wall type."
    expect split(mill, mill.lena, brick, [3, 9]) fails e and e.kind is :not_found
    expect split(mill, mill.lena, brick, [3, 3]) fails e and e.message == "A pair is listed twice."
    expect mill.shown().losses == [10, 11.5, 19]
  })
}

test "only a lead moves a pair, and only to another wall type that's there" {
  play(() => {
    mill = Survey()
    expect mill.sam.send(Server.pairs.move(mill.now(), PairId(1), drywall, "Oops")) fails e
      and e.kind is :forbidden
    expect mill.lena.send(Server.pairs.move(mill.now(), PairId(1), WallId(3), "Oops")) fails e
      and e.kind is :not_found
    expect mill.lena.send(Server.pairs.move(mill.now(), PairId(1), brick, "Oops")) fails e
      and e.kind is :invalid
  })
}

// ## Through the page

test "a wall that's split off takes its pairs but no figure, and a pair can be moved back"
    with test_tabs {
  play(() => {
    mill = Survey()
    mill.adopt(12)
    tab = mill.lena.open_tab(mill.page_of(brick))
    tab.click("Split off a wall")
    tab.type("Name", "Chimney")
    tab.click(css("input[value='3']"))
    tab.type("Reason", "Three bricks thick")
    tab.click("Split it off")
    expect tab.texts(css("h1")) == ["Chimney"]
      and tab.has_text(css("hgroup"), "Split off from Brick")
    expect tab.texts(css(".loss")) == ["19.0"] and tab.texts(css(".figure strong")) == ["No figure"]

    old_wall = mill.sam.open_tab(mill.page_of(brick))
    expect old_wall.texts(css(".loss")) == ["11.5", "10.0"]
      and not old_wall.is_visible("Split off a wall")
    expect old_wall.texts(css(".figure > *")) == ["12.0 dB", "Readings changed"]
    old_wall.click("Rested on 3 pairs")
    expect old_wall.texts(css(".basis td:last-child"))
      == ["Unchanged", "Unchanged", "Moved to Chimney"]

    tab.click("Actions for pair #3")
    tab.click("Move to another wall type")
    tab.type("Move to", "Brick")
    tab.type("Reason", "It wasn't the chimney")
    tab.click("Move it")
    expect mill.shown().losses == [10, 11.5, 19] and mill.shown().status is :up_to_date
  })
}

test "a surveyor is stopped if the wall is split while they type, since theirs may be the other"
    with test_tabs {
  play(() => {
    mill = Survey()
    tab = mill.sam.open_tab(mill.page_of(brick))
    tab.click("Add readings")
    tab.type("Where", "Porch")
    tab.type("Near side, dBm", "-40")
    tab.type("Far side, dBm", "-51")
    split(mill, mill.lena, brick, [3])
    wait(3s)
    tab.click("Save pair")
    expect tab.is_visible(
      "Not saved. Since you opened this, Lena has split “Chimney” off from “Brick”."
    )
    expect tab.texts(css(".newer .differences li")) == ["Pairs #3"]
    tab.click("I've read this")
    tab.click("Save pair")
    expect mill.shown().losses == [10, 11.5, 11]
  })
}
