import server/scenarios
import ./main { play }
import ./survey { Survey, brick, drywall }

with scenarios

test "a figure is for one wall in one band, and the newest stands" {
  play(() => {
    mill = Survey()
    mill.adopt(8)
    mill.adopt(12)
    mill.adopt(3, wall: drywall)
    expect mill.shown().adopted?.loss == 12
    expect mill.shown(band: :ghz_6).adopted is none
  })
}

test "a new pair leaves the figure and its basis alone, and marks it for review" {
  play(() => {
    mill = Survey()
    expect mill.shown().status is :undecided
    mill.adopt(12)
    expect mill.shown().status is :measured
    mill.measure(-70)
    expect mill.shown().status is :readings_changed
    expect mill.shown().adopted is some(figure) and figure.loss == 12 and figure.pair_count == 3
  })
}

test "a surveyor can't adopt a figure" {
  play(() => {
    mill = Survey()
    expect mill.sam.send(Server.figures.adopt(mill.now(), brick, :ghz_5, 3, "Why not")) fails e
      and e.message == "Only a lead can adopt a figure."
    expect mill.shown().adopted is none
  })
}

test "a figure is adopted once, even if the server crashes or its disk fails" {
  play(() => {
    mill = Survey()
    before = mill.now()
    adopting = Server.figures.adopt(before, brick, :ghz_5, 12, "The median")
    same_call = mill.lena.with_header("idempotency-key", "k1")
    _ = simulate(() => same_call.post_call(adopting))
    same_call.send(adopting)
    expect mill.now().version == before.version + 1 and mill.shown().adopted?.loss == 12
  })
}
