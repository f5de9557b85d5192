// Looking back while replies are slow, or don't come.
import test_tabs { BrowserTab, css, open_blank_tab }
import server/scenarios { wait }
import ./main { play }
import ./testing/mills { week_at_mill }
import ./testing/team { correct_name, sign_in_by_form }

with scenarios

const date_field = "As it stood on"
const on_march_2 = "As it stood at the end of March 2, 2027. The register has had 2 entries since."
const on_march_4 = "As it stood at the end of March 4, 2027. The register has had 1 entry since."

// Sue's tab, on Mill's register.
fn opened(past: Str = "") -> BrowserTab {
  team = week_at_mill()
  team.sue.open_tab("/buildings/{team.mill.building}{past}")
}

// Any notice that something hasn't loaded, any banner, and the brick's figure.
fn shown(tab: BrowserTab) -> List<Text> {
  tab.texts(css(".not-loaded, .past p, .figure strong")).filter(it => it != "No figure")
}

fn delay_next_reply(tab: BrowserTab) {
  tab.set_network(:late_reply(6s), only: "/_calls/buildings/overview", optional: true)
}

// The page asks again if it isn't answered, so each try has to be delayed.
fn wait_slowly(tab: BrowserTab, seconds: Int) {
  for _ in 0..seconds {
    delay_next_reply(tab)
    wait(1s)
  }
}

test "a date that's chosen offline is said not to have loaded, until it has" with test_tabs {
  play(() => {
    tab = opened()
    tab.set_network(:offline)
    tab.type(date_field, "2027-03-02")
    waiting: List<Text> = [
      "The figures for the end of March 2, 2027 haven't loaded yet. What's shown is still the present.",
      "18.0 dB",
    ]

    expect shown(tab) == waiting
    wait(1m)
    tab.click("Dismiss")
    expect shown(tab) == waiting and not tab.is_visible("Dismiss")

    tab.set_network(:ok)
    wait(10s)
    expect shown(tab) == [on_march_2, "10.0 dB"]
  })
}

test "a past date keeps its label until another date, or the present, has come" with test_tabs {
  play(() => {
    tab = opened("?date=2027-03-02")
    delay_next_reply(tab)
    tab.type(date_field, "2027-03-04")
    wait_slowly(tab, 5)
    expect shown(tab) == [
      "The figures for the end of March 4, 2027 haven't loaded yet. What's shown is still the end of March 2, 2027.",
      on_march_2,
      "10.0 dB",
    ]

    wait(2s)
    expect shown(tab) == [on_march_4, "14.0 dB"]

    tab.set_network(:offline)
    tab.type(date_field, "")
    wait(1m)
    expect shown(tab) == [
      "The figures for the present haven't loaded yet. What's shown is still the end of March 4, 2027.",
      on_march_4,
      "14.0 dB",
    ]
  })
}

test "if two dates' replies come in the other order, the page ends on the last that was chosen"
    with test_tabs {
  play(() => {
    tab = opened()
    delay_next_reply(tab)
    tab.type(date_field, "2027-03-02")
    tab.type(date_field, "2027-03-04")
    wait(10s)
    expect shown(tab) == [on_march_4, "14.0 dB"]
  })
}

test "the form for a design says that a date's figures haven't loaded, and shows no other's"
    with test_tabs {
  play(() => {
    mill = week_at_mill().mill
    (tab, preview) = (mill.lena.open_tab("/buildings/{mill.building}"), css("dialog strong"))
    tab.click("Record a design")
    expect tab.texts(preview) == ["18.0 dB"]
    tab.set_network(:offline)
    tab.type("Figures", "Of a past date")
    tab.type("At the end of", "2027-03-02")
    wait(1m)
    expect tab.texts(preview) == ["The figures for the end of March 2, 2027 haven't loaded yet."]
    tab.set_network(:ok)
    wait(10s)
    expect tab.texts(preview) == ["10.0 dB"]
  })
}

test "a date is labelled as it was chosen, wherever the reader is" with test_tabs {
  play(() => {
    (mill, tab) = (week_at_mill().mill, open_blank_tab())
    tab.set_time_zone(each("Pacific/Kiritimati", "America/Havana", "Etc/GMT+12"))
    tab.visit("/buildings/{mill.building}")
    sign_in_by_form(tab, "sue", "a-password")
    dates = [
      ("2026-11-01", "November 1, 2026"), ("2026-10-31", "October 31, 2026"),
      ("2026-03-07", "March 7, 2026"), ("1880-01-01", "January 1, 1880"),
      ("0002-03-02", "March 2, 2"),
    ]

    for (date, in_words) in dates {
      tab.visit("/buildings/{mill.building}?date={date}")
      expect shown(tab)
        == ["As it stood at the end of {in_words}. The register has had 7 entries since."]
    }
  })
}

// ## Any way of looking back, on any connection

// No two of these have the same figure and the same name on the pairs.
table Place | query: Str        | title: Str                 | loss: Str | since: Int | taker: Str {
  present   | ""                | "the present"              | "18.0 dB" | 0          | "Sam Price"
  march_2   | "date=2027-03-02" | "the end of March 2, 2027" | "10.0 dB" | 2          | "Sam Pirce"
  march_4   | "date=2027-03-04" | "the end of March 4, 2027" | "14.0 dB" | 1          | "Sam Pirce"
  entry_6   | "entry=6"         | "entry 6"                  | "14.0 dB" | 1          | "Sam Pirce"
}

type Connection = dead | slow_figures | slow_changes | good

type Move =
  | choose(Place)
  | to_wall
  | to_extract
  | to_register
  | to_present
  | back
  | forward
  | pause(is_long: Bool)

data Step { connection: Connection, move: Move }

type Steps = List<Step> where 4 <= it.size <= 10

fn connect(tab: BrowserTab, connection: Connection) {
  match connection {
    :dead => tab.set_network(:offline, optional: true)
    :slow_figures => delay_next_reply(tab)
    :slow_changes => tab.set_network(:late_reply(6s), only: "/_calls/history/since", optional: true)
    :good => tab.set_network(:ok)
  }
}

fn follow(tab: BrowserTab, link: Str) {
  if tab.count(link) == 1 { tab.click(link) }
}

fn make(tab: BrowserTab, move: Move) {
  match move {
    :choose(:entry_6) => {
      follow(tab, css("a", text: "History"))
      follow(tab, "The register after entry 6")
    }
    :choose(place) => if tab.count(css(".date-choice")) == 1 {
      tab.type(date_field, place.query.cut('=').1 else "")
    }
    :to_wall => follow(tab, css(".wall-name"))
    :to_extract => follow(tab, "Extract")
    :to_register => follow(tab, css(".back"))
    :to_present => follow(tab, "Back to the present")
    :back => tab.back()
    :forward => tab.forward()
    :pause(is_long) => wait(if is_long { 40s } else { 1s })
  }
}

fn chosen_place(tab: BrowserTab) -> Place {
  Place.all.last_where(it => tab.address().contains(it.query)) else never
}

// Checks the screen against its own label, and returns the place that that names. It's none if the
// screen has no figure.
fn labelled_place(tab: BrowserTab) -> Place? {
  loss = try tab.texts(css(".figure strong")).first_where(it => it != "No figure")
  label = tab.texts(css(".past p, .scope")).join("").cut_text("Up to entry").0
  place = Place.all.first_where(it => label.contains(it.title)) else Place.present
  expect loss == place.loss and (place is :present) == label.is_empty()
  expect tab.texts(css(".pairs td"))
    .all(it => it.starts_with(place.taker) or not it.contains("Sam"))
  if tab.count(css(".date-choice")) == 1 { expect tab.count(css(".since .deed")) == place.since }

  for link in [css(".wall-name"), "Extract"] {
    if tab.count(link) == 0 { continue }
    expect tab.attribute(link, "href") is some(to) and (to.cut('?').1 else "") == place.query
  }

  place
}

fn look_back(steps: [Step]) {
  team = week_at_mill()
  correct_name(team.mill.lena, "Sam Pirce", "Sam Price")
  tab = team.sue.open_tab("/buildings/{team.mill.building}")
  var behind = 0, ahead = 0  // at least this many pages, in the tab's history
  for step in steps {
    move = step.move
    if (move is :back and behind == 0) or (move is :forward and ahead == 0) { continue }
    address = tab.address()
    connect(tab, step.connection)
    make(tab, move)
    (behind, ahead) = match move {
      :back => (behind - 1, ahead + 1)
      :forward => (behind + 1, ahead - 1)
      :pause(_) | :choose(:present | :march_2 | :march_4) => (behind, ahead)
      else => (if tab.address() == address { behind } else { behind + 1 }, 0)
    }

    (chosen, notice) = (chosen_place(tab), tab.texts(css(".not-loaded")).join(""))
    is_awaited = notice.starts_with("The figures for {chosen.title} haven't loaded")
    match labelled_place(tab) {
      some(place) if place == chosen => expect notice == ""
      some(place) => expect is_awaited and notice.ends_with("still {place.title}.")
      none => expect chosen is :present or is_awaited or tab.screen().contains("can't be reached")
    }
  }

  tab.set_network(:ok)
  wait(40s)
  expect tab.count(css(".not-loaded")) == 0
  expect (labelled_place(tab) else Place.present) == chosen_place(tab)
}

test "a screen has its label's figures and names, and says so if they aren't those chosen" (
  steps: Steps,
) with test_tabs {
  set_time_limit(5m)
  play(() => look_back(steps))
}

// Generated steps might seldom get as far as some of these, so this makes sure.
test "a screen stays true to its label, however another point is chosen as the connection fails"
    with test_tabs {
  set_time_limit(5m)
  ways: List<(List<Move>, Move)> = [
    ([], :choose(:march_2)),
    ([:choose(:march_2)], :choose(:march_4)),
    ([:choose(:entry_6)], :choose(:march_2)),
    ([:choose(:march_2)], :choose(:present)),
    ([:choose(:march_2)], :to_present),
    ([:choose(:march_2), :to_wall], :to_present),
    ([:choose(:march_2), :to_wall, :to_present, :pause(true)], :back),
    ([:choose(:entry_6), :back], :choose(:entry_6)),
  ]

  play(() => {
    (lead_up, choice) = each(ways)
    connection: Connection = each(:dead, :slow_figures, :slow_changes)
    then: List<Move> = [choice, :pause(false), :pause(true)]
    look_back(
      lead_up.map(move => Step { connection: :good, move })
        + then.map(move => Step { connection, move })
    )
  })
}
