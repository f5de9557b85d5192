// Text that's required has to have something in it to see.
import test_tabs { css }
import server/scenarios
import ./main { play }
import ./survey { Survey, brick }

with scenarios

test "a figure isn't adopted with a reason that can't be seen" with test_tabs {
  play(() => {
    mill = Survey()
    mill.adopt(10)
    (before, tab) = (mill.now(), mill.lena.open_tab(mill.page_of(brick)))
    tab.click("Adopt a figure")
    tab.type("Loss, dB", "14")
    for reason in ["\u{200b}", " \u{2060}\u{ad}", "\u{3164}"] {
      tab.type("Reason", reason)
      tab.click("Adopt")
      expect mill.now() == before
      expect tab.texts(css(".field-error")) == ["Give a reason, in up to 500 characters."]
      expect tab.is_focused("Reason") and tab.value("Loss, dB") == "14"
    }

    tab.type("Reason", "壁")
    tab.click("Adopt")
    expect mill.shown().adopted is some(figure) and figure.loss == 14 and figure.reason == "壁"
    mill.adopt(14, reason: "Re\u{200b}tested")
    expect mill.shown().adopted?.reason == "Re\u{200b}tested"
  })
}
