import server/scenarios
import ./main { play }
import ./survey { Survey }

with scenarios

test "two wall types in a building can't share a name, however it's typed" {
  play(() => {
    mill = Survey()
    expect mill.sam.send(Server.walls.add(mill.now(), WallDetails { name: " BRICK " })) fails e
      and e.message == "This building already has a wall type called “Brick”."
  })
}
