import server/access_test { Customer }
import server/scenarios { anonymous, wait }
import server/two_worlds
import ../share/readings { Band }
import ./buildings
import ./designs
import ./entry { BuildingDetails, Day, DesignDetails, PairId, WallDetails }
import ./figures
import ./main { play }
import ./pairs
import ./people
import ./testing/mills { Survey, brick, day_of, drywall, reading }
import ./testing/team { correct_name, joined, listed, signed_in }
import ./walls

// This finds each export by itself. The whole team works on the same buildings, so it's here to
// catch one that's open to a visitor, to someone who has left, or to a surveyor when it's the
// lead's.
test "each route keeps out those that it isn't for" with scenarios {
  set_time_limit(5m)
  access_test.run(play, set_up_users, [:shared("/*")])
}

// This plays a scene twice, changing only a secret, and fails if any route then sends an outsider
// something different.
test "only a lead can tell what someone's email address is" with scenarios {
  set_time_limit(5m)
  two_worlds.run(play, worlds => {
    (lena, sam) = (signed_in("Lena"), joined("Sam"))
    _ = worlds.secretly_either(
      owner: lena,
      outsiders: [sam, anonymous()],
      () => lena.post_call(Server.people.invite("Ann", "ann@example.com", :surveyor)),
      () => lena.post_call(Server.people.invite("Ann", "amy@example.com", :surveyor)),
    )
  })
}

test "a lead who is demoted can't adopt, and once disabled can't read, but their name stays"
    with scenarios {
  play(() => {
    (mill, max_lead) = (Survey(), joined("Max", :lead))
    id = listed(mill.lena, "Max").id
    max_lead.send(Server.figures.adopt(mill.now(), brick, :ghz_5, 11, "Mine"))
    _ = mill.lena.send(Server.people.set_role(id, :surveyor))
    expect max_lead.send(Server.figures.adopt(mill.now(), brick, :ghz_5, 9, "Again")) fails e
      and e.kind is :forbidden
    _ = mill.lena.send(Server.people.set_disabled(id, true))
    expect max_lead.send(Server.buildings.overview(mill.building)) fails e and e.kind is :signed_out
    expect mill.shown().adopted?.stamp.author.name == "Max"
  })
}

test "a caller who goes round the page can't leave out a reason, or go out of range"
    with scenarios {
  play(() => {
    mill = Survey()
    viewed = `"building":"` + mill.building + `","version":6,"at":"` + "{mill.now().at}" + `"`
    subject = `"viewed":{` + viewed + `},"wall":1,"band":"ghz_5"`
    attempts = [`"loss":9,"reason":"\u00a0"`, `"loss":-1,"reason":"Why"`, `"loss":9,"reason":"Why"`]
    statuses =
      attempts.map(rest => mill.lena.post("/_calls/figures/adopt", "\{{subject},{rest}}").status())
    expect statuses == [400, 400, 200]
  })
}

// What others may use is listed after `except`, so that a route that's added later is refused too.
const only_for_the_team =
  "/_calls/* except /_calls/account/sign_in /_calls/reset/* /_calls/sign_out"

const only_for_leads = """
  /_calls/people/* /_calls/samples/* /_calls/figures/* /_calls/buildings/* /_calls/walls/*
  /_calls/pairs/* /_calls/designs/*
  except /_calls/buildings/list /_calls/buildings/overview /_calls/walls/sheet
  /_calls/walls/add /_calls/pairs/add /_calls/pairs/correct /_calls/pairs/current
  /_calls/designs/sheet /_calls/designs/compare
  """

// This is called for each of two users, on one server.
fn set_up_users(name: Str) -> Customer {
  (surveyor, signed_out, lena) = (joined(name), joined("old-{name}"), signed_in("Lena"))
  expect signed_out.post("/_calls/sign_out", "").status() == 204
  disabled = joined("gone-{name}", :lead)
  _ = lena.send(Server.people.set_disabled(listed(lena, "gone-{name}").id, true))
  correct_name(lena, "gone-{name}", "went-{name}")
  leaver = joined("left-{name}", :lead)
  leaver_id = listed(lena, "left-{name}").id
  building = lena.send(Server.buildings.add(BuildingDetails { name: "{name} House" }))
  do_everything(Survey { lena: copy lena, sam: copy surveyor, building })
  Customer {
    people: [surveyor],
    staff: [copy lena],
    staff_only: [only_for_leads],
    refused: [(signed_out, only_for_the_team), (disabled, only_for_the_team)],
    leavers: [(leaver, lena.new_call(Server.people.set_disabled(leaver_id, true)))],
  }
}

// These calls show the test what a request that works looks like.
fn do_everything(mill: Survey) {
  for name in ["Brick", "Drywall"] {
    mill.sam.send(Server.walls.add(mill.now(), WallDetails { name }))
  }

  for _ in 0..3 { mill.measure(-50) }
  mill.sam.send(Server.pairs.correct(mill.now(), PairId(1), reading(-51), "Typo"))
  mill.lena.send(Server.pairs.set_aside(mill.now(), PairId(2), "Odd"))
  mill.lena.send(Server.pairs.count_again(mill.now(), PairId(2), "Fine"))
  mill.lena.send(Server.pairs.move(mill.now(), PairId(2), drywall, "Wrong wall"))
  _ = mill.lena.send(
    Server.walls.split(mill.now(), brick, WallDetails { name: "Flue" }, [3], "Thicker")
  )
  mill.lena.send(Server.walls.update(mill.now(), brick, WallDetails { name: "Stone" }, "Wrong"))
  mill.lena.send(Server.buildings.update(mill.now(), BuildingDetails { name: "Hall" }, "Renamed"))
  for band in Band.all { mill.adopt(11, band: band) }
  mill.record("Plan", 9)
  mill.record("Earlier plan", 9, bands: Band.all, source: :entry(mill.now().version))

  // February 28 has only just ended in Alaska.
  wait(1s)
  day = Day { ..day_of("2027-02-28"), end: mill.now().at + 1ms }
  mill.record("Yesterday's plan", 9, source: :day(day))
  mill.lena.send(
    Server.designs.correct(mill.now(), 1, DesignDetails { name: "Plan", access_points: 8 }, "Why")
  )
  _ = mill.sam.send(Server.designs.compare(mill.building, 1, 2))
  mill.lena.send(Server.designs.withdraw(mill.now(), 1, "Why"))
}
