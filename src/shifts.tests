import test_tabs { css }
import server/scenarios { wait }
import ./entry { PairId, WallDetails }
import ./main { play }
import ./testing/mills { Survey, brick, drywall }
import ./walls

with scenarios

test "a past date lists the figures that have moved since, largest first, with who and why"
    with test_tabs {
  play(() => {
    mill = Survey()
    mill.adopt(12)
    mill.adopt(6, band: :ghz_2_4)
    wait(18h)
    mill.adopt(3, wall: drywall)
    mill.adopt(14, reason: "Damp")
    mill.adopt(10.5, reason: "Dried out")
    chimney = mill.lena.send(
      Server.walls.split(mill.now(), brick, WallDetails { name: "Chimney" }, [PairId(3)], "Thicker")
    )
    mill.adopt(19, wall: chimney)
    mill.measure(-50)

    tab = mill.sam.open_tab("/buildings/{mill.building}?date=2027-03-01")
    expect tab.texts(css(".shifts td a")) == ["Chimney", "Brick", "Drywall"]
    expect tab.is_visible("Then part of Brick")
    expect tab.texts(css(".shifts td:nth-child(3)"))[..2] == ["12.0", "12.0"]
    expect tab.texts(css(".shifts td:nth-child(4)")) == ["19.0", "10.5", "3.0"]
    expect tab.texts(css(".shifts td strong")) == ["+7.0", "-1.5", "New"]
    expect tab.texts(css(".shifts tr:nth-child(2) td:last-child div > *"))
      == ["Damp", "14.0 dB, by Lena, Mar 2, 2027", "Dried out", "10.5 dB, by Lena, Mar 2, 2027"]
    expect tab.texts(css(".since .deed b")) == ["Sam", "Lena", "Lena", "Lena", "Lena", "Lena"]
  })
}

test "a long list of later entries starts with the newest, and opens to show them all"
    with test_tabs {
  play(() => {
    mill = Survey()
    for _ in 0..13 { mill.measure(-50) }
    tab = mill.sam.open_tab("/buildings/{mill.building}?entry=6")
    expect tab.is_visible("No figure has changed since then.")
    expect tab.texts(css(".since .deed")).last() == "Sam added pair #5 to “Brick”"
    tab.click("Show all 13 entries")
    expect tab.texts(css(".since .deed")).last() == "Sam added pair #4 to “Brick”"
    tab.click("Back to the present")
    expect not tab.is_visible("Figures changed since")
  })
}

test "an extract doesn't pin a change on the wall that then had the same name" with test_tabs {
  play(() => {
    mill = Survey()
    mill.adopt(8)
    mill.adopt(3, wall: drywall)
    mill.lena.send(Server.walls.update(mill.now(), brick, WallDetails { name: "Stone" }, "Wrong"))
    mill.lena.send(Server.walls.update(mill.now(), drywall, WallDetails { name: "Brick" }, "Wrong"))
    mill.adopt(9, wall: drywall)
    tab = mill.sam.open_tab("/buildings/{mill.building}/extract?entry=8")
    expect tab.texts(css(".wall-name")) == ["Brick", "Drywall"]
    expect tab.texts(css(".shifts td:first-child a, .shifts td:first-child small"))
      == ["Brick", "Then called Drywall"]
  })
}

test "a figure that ends at the same value is listed apart, on the register and its extract"
    with test_tabs {
  play(() => {
    mill = Survey()
    mill.adopt(10)
    mill.adopt(3, wall: drywall)
    mill.adopt(14, reason: "Damp")
    mill.adopt(10, reason: "Dried out")
    mill.adopt(4, wall: drywall)
    tab = mill.sam.open_tab("/buildings/{mill.building}{each("", "/extract")}?entry=8")
    expect tab.texts(css(".shifts td a, .shifts td strong")) == ["Drywall", "+1.0"]
    expect tab.texts(css(".unchanged td a, .unchanged td strong, .unchanged q"))
      == ["Brick", "None", "Damp", "Dried out"]
  })
}
