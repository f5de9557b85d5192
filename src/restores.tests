// A backup is restored while a page is open, so entries that the page has seen are gone, and other
// entries come to bear their numbers.
import server/scenarios { kill, main_host, start }
import ./main { play }
import ./survey { Survey, brick }
import ./figures

with scenarios

type Backup = Map<Text, List<u8>>

fn back_up() -> Backup {
  kill()
  backup = main_host().edit_disk(disk => copy disk.files)
  start([])
  backup
}

fn restore(backup: Backup) {
  kill()
  main_host().edit_disk(disk => { disk.files = copy backup })
  start([])
}

test "a figure isn't adopted on a pair that has taken the place of the one that the lead saw" {
  play(() => {
    mill = Survey()
    backup = back_up()
    mill.measure(-50)
    earlier = mill.now()
    restore(backup)
    mill.measure(-70)
    expect mill.shown().losses == [10, 11.5, 19, 30]
    expect mill.lena.send(Server.figures.adopt(earlier, brick, :ghz_5, 11, "The median")) fails e
      and e.message == "This page doesn't match the register. Reload it, and try again."
  })
}
