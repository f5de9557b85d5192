// Looking back while replies are slow, or don't come.
import test_tabs { BrowserTab, css }
import server/scenarios { wait }
import ./main { play }
import ./march { week_at_mill }

with scenarios

const date_field = "As it stood on"
const on_march_2 = "As it stood at the end of March 2, 2027. The register has had 2 entries since."
const on_march_4 = "As it stood at the end of March 4, 2027. The register has had 1 entry since."

// Sue's tab, on Mill's register.
fn opened(past: Str = "") -> BrowserTab {
  team = week_at_mill()
  team.sue.open_tab("/buildings/{team.mill.building}{past}")
}

// Any notice that something hasn't loaded, any banner, and the brick's figure.
fn shown(tab: BrowserTab) -> List<Text> {
  tab.texts(css(".not-loaded, .past p, .figure strong")).filter(it => it != "No figure")
}

fn delay_next_reply(tab: BrowserTab) {
  tab.set_network(:late_reply(6s), only: "/_calls/buildings/overview", optional: true)
}

// The page asks again if it isn't answered, so each try has to be delayed.
fn wait_slowly(tab: BrowserTab, seconds: Int) {
  for _ in 0..seconds {
    delay_next_reply(tab)
    wait(1s)
  }
}

test "a date that's chosen offline is said not to have loaded, until it has" with test_tabs {
  play(() => {
    tab = opened()
    tab.set_network(:offline)
    tab.type(date_field, "2027-03-02")
    waiting: List<Text> = [
      "The end of March 2, 2027 hasn't loaded yet. What's shown is still the present.",
      "18.0 dB",
    ]

    expect shown(tab) == waiting
    wait(1m)
    tab.click("Dismiss")
    expect shown(tab) == waiting and not tab.is_visible("Dismiss")

    tab.set_network(:ok)
    wait(10s)
    expect shown(tab) == [on_march_2, "10.0 dB"]
  })
}

test "a past date keeps its label until another date, or the present, has come" with test_tabs {
  play(() => {
    tab = opened("?date=2027-03-02")
    delay_next_reply(tab)
    tab.type(date_field, "2027-03-04")
    wait_slowly(tab, 5)
    expect shown(tab) == [
      "The end of March 4, 2027 hasn't loaded yet. What's shown is still the end of March 2, 2027.",
      on_march_2,
      "10.0 dB",
    ]

    wait(2s)
    expect shown(tab) == [on_march_4, "14.0 dB"]

    tab.set_network(:offline)
    tab.type(date_field, "")
    wait(1m)
    expect shown(tab) == [
      "The present hasn't loaded yet. What's shown is still the end of March 4, 2027.",
      on_march_4,
      "14.0 dB",
    ]
  })
}

test "if two dates' replies come in the other order, the page ends on the last that was chosen"
    with test_tabs {
  play(() => {
    tab = opened()
    delay_next_reply(tab)
    tab.type(date_field, "2027-03-02")
    tab.type(date_field, "2027-03-04")
    wait(10s)
    expect shown(tab) == [on_march_4, "14.0 dB"]
  })
}
