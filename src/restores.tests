// A backup is restored while a page is open, so entries that the page has seen are gone, and other
// entries come to bear their numbers.
import test_tabs
import server/scenarios { wait }
import ./main { play }
import ./figures
import ./testing/disks { back_up, restore }
import ./testing/mills { Survey, brick }

with scenarios

test "a figure isn't adopted on a pair that has taken the place of the one that the lead saw" {
  play(() => {
    mill = Survey()
    backup = back_up()
    mill.measure(-50)
    earlier = mill.now()
    restore(backup)
    mill.measure(-70)
    expect mill.shown().losses == [10, 11.5, 19, 30]
    expect mill.lena.send(Server.figures.adopt(earlier, brick, :ghz_5, 11, "The median")) fails e
      and e.message == "This page doesn't match the register. Reload it, and try again."
  })
}

test "after a restore, a form can be saved just if none of what it saw was lost" with test_tabs {
  set_time_limit(5m)
  play(() => {
    (mill, lost_count, later_count) = (Survey(), each(0..3), each(0..4))
    backup = back_up()
    for _ in 0..lost_count { mill.measure(-50) }
    tab = mill.lena.open_tab(mill.page_of(brick))
    tab.click("Adopt a figure")
    tab.type("Loss, dB", "11")
    tab.type("Reason", "The median")
    restore(backup)
    for _ in 0..later_count { mill.measure(-70) }
    wait(30s)

    if tab.is_visible("I've read this") { tab.click("I've read this") }
    tab.click("Adopt")
    expect (mill.shown().adopted is not none) == (lost_count == 0)
    if lost_count > 0 {
      expect tab.is_visible("This page doesn't match the register. Reload it, and try again.")
      expect tab.value("Reason") == "The median"
    }
  })
}
