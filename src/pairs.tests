import tasks
import server/scenarios { kill, start }
import ./main { play }
import ./survey { Survey, brick, drywall, reading }

with scenarios

test "a pair counts for its own wall and band alone" {
  play(() => {
    mill = Survey()
    mill.measure(-46, band: :ghz_2_4)
    mill.measure(-43, wall: drywall)
    expect mill.shown().losses == [10, 11.5, 19]
    expect mill.shown(band: :ghz_2_4).losses == [6]
    expect mill.shown(wall: drywall).losses == [3]
  })
}

test "a pair can't be added to a wall or a building that isn't there" {
  play(() => {
    mill = Survey()
    expect mill.measure(-50, wall: WallId(3)) fails e
      and e.message == "This building has no such wall type."
    nowhere = Viewed { building: "nowhere", version: 1 }
    expect mill.sam.send(Server.pairs.add(nowhere, brick, reading(-50))) fails e
      and e.kind is :not_found
  })
}

test "surveyors who add pairs at the same moment don't get in each other's way" {
  play(() => {
    mill = Survey()
    adding = Server.pairs.add(mill.now(), drywall, reading(-43))
    team = [copy mill.sam, copy mill.lena, copy mill.sam]
    simulate(only: [], () => {
      _ = tasks.map_index(team.size, i => team[i].post_call(adding))
    })

    expect mill.shown(wall: drywall).losses == [3, 3, 3]
  })
}

test "a pair is saved once, even if it's sent again after the server is killed" {
  play(() => {
    mill = Survey()
    adding = Server.pairs.add(mill.now(), brick, reading(-52))
    same_call = mill.sam.with_header("idempotency-key", "k1")
    same_call.send(adding)
    kill()
    start([])
    same_call.send(adding)
    expect mill.shown().losses == [10, 11.5, 19, 12]
  })
}
