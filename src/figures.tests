import test_tabs { css, in_row }
import server/scenarios
import ./main { play }
import ./testing/mills { Survey, brick, drywall }

with scenarios

test "a figure is for one wall in one band, and the newest stands" {
  play(() => {
    mill = Survey()
    mill.adopt(8)
    mill.adopt(12)
    mill.adopt(3, wall: drywall)
    expect mill.shown().adopted?.loss == 12
    expect mill.shown(band: :ghz_6).adopted is none
  })
}

test "a new pair leaves the figure and its basis alone, and marks it for review" {
  play(() => {
    mill = Survey()
    expect mill.shown().status is :undecided
    mill.adopt(12)
    expect mill.shown().status is :up_to_date
    mill.measure(-70)
    expect mill.shown().status is :readings_changed
    expect mill.shown().adopted is some(figure) and figure.loss == 12 and figure.pair_count == 3
  })
}

test "a surveyor can't adopt a figure" {
  play(() => {
    mill = Survey()
    expect mill.sam.send(Server.figures.adopt(mill.now(), brick, :ghz_5, 3, "Why not")) fails e
      and e.message == "Only a lead can adopt a figure."
    expect mill.shown().adopted is none
  })
}

test "a figure is adopted once, even if the server crashes or its disk fails" {
  play(() => {
    mill = Survey()
    before = mill.now()
    adopting = Server.figures.adopt(before, brick, :ghz_5, 12, "The median")
    same_call = mill.lena.with_header("idempotency-key", "k1")
    _ = simulate(() => same_call.post_call(adopting))
    same_call.send(adopting)
    expect mill.now().version == before.version + 1 and mill.shown().adopted?.loss == 12
  })
}

// ## Through the page

test "the lead revises a figure, and each one lists its own pairs" with test_tabs {
  play(() => {
    mill = Survey()
    mill.adopt(8, reason: "A guess")
    mill.measure(-52)
    tab = mill.lena.open_tab(mill.page_of(brick))
    expect tab.is_visible("Readings changed")
    tab.click("Adopt a figure")
    expect tab.is_visible("It will rest on 4 pairs: 10.0 to 19.0 dB, median 11.8.")
    tab.type("Loss, dB", "12")
    tab.type("Reason", " ")
    tab.click("Adopt")
    expect tab.is_visible("Give a reason, in up to 500 characters.")
    tab.type("Reason", "Thicker than drawn")
    tab.click("Adopt")

    expect tab.texts(css(".figure")) == ["12.0 dB"]
    expect tab.is_visible("Lena, Mar 1, 2027, on 4 pairs")
    expect tab.texts(css(".revisions strong")) == ["8.0 → 12.0 dB", "8.0 dB"]
    expect tab.texts(css(".revisions q")) == ["Thicker than drawn", "A guess"]
    tab.click("Rested on 3 pairs")
    expect tab.texts(css(".basis td:nth-child(5)")) == ["10.0", "11.5", "19.0"]
  })
}

test "a surveyor sees each figure beside its spread, and no way to change it" with test_tabs {
  play(() => {
    mill = Survey()
    mill.adopt(12)
    mill.adopt(24, band: :ghz_6)
    mill.measure(-43, wall: drywall)
    tab = mill.sam.open_tab("/buildings/{mill.building}")
    expect tab.texts(in_row("Brick", css(".figure strong"))) == ["No figure", "12.0 dB", "24.0 dB"]
    expect tab.texts(css(".figure .badge")) == ["Estimate", "To decide"]

    // The estimate has stretched every axis to 25 dB.
    expect tab.attribute(css("td:nth-child(3) line.adopted"), "x1") == "48%"
    tab.click(in_row("Brick", css("td:nth-child(4) a")))
    expect tab.texts(css(".figure strong")) == ["24.0 dB"] and not tab.is_visible("Adopt a figure")
  })
}
