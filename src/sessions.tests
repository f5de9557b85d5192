// A sign-in runs out while a form is open.
//
// These scenes move the server's date, and don't `wait` for a month. A long wait moves the clock in
// jumps, and those can stop any page that follows changes with "more than 1000 requests with no
// time passing", whether or not its sign-in has run out.
import test_tabs { BrowserTab, css, open_tab }
import server/scenarios { becomes_true, checkpoint, move_clock, wait }
import ./entry { PairId }
import ./main { play }
import ./pairs
import ./testing/mills { Survey, brick, reading }
import ./testing/team { sign_in_by_form, signed_in }

with scenarios

// Sam is partway through a correction when everyone's sign-in runs out. The Survey that's returned
// has signed in again, and Sam's tab hasn't.
fn interrupted_correction() -> (Survey, BrowserTab) {
  mill = Survey()
  tab = open_tab(mill.page_of(brick))
  sign_in_by_form(tab, "sam", "a-password")
  tab.click("Actions for pair #3")
  tab.click("Correct")
  tab.type("Where", "Porch")
  tab.type("Reason", "Wrong room")
  move_clock(2000h)
  (Survey { lena: signed_in("Lena"), sam: signed_in("Sam"), building: mill.building }, tab)
}

fn expect_asked_to_sign_in(tab: BrowserTab) {
  expect becomes_true(1m, () => tab.is_visible("Your session has ended."))
}

test "a save after the sign-in has run out is refused, and its typing waits for the next"
    with test_tabs {
  play(() => {
    (mill, tab) = interrupted_correction()
    tab.click("Save correction")
    expect_asked_to_sign_in(tab)
    expect mill.now().version == 6
    expect not tab.screen().contains("Brick") and not tab.screen().contains("Porch")

    sign_in_by_form(tab, "sam", "a-password")
    expect tab.value("Where") == "Porch" and tab.value("Reason") == "Wrong room"
    tab.click("Save correction")
    expect tab.texts(css(".pairs td"))[..2] == ["#3", "Porch"] and mill.now().version == 7
  })
}

test "signing in again doesn't bring a form's view up to date" with test_tabs {
  play(() => {
    (mill, tab) = interrupted_correction()
    expect_asked_to_sign_in(tab)
    mill.lena.send(Server.pairs.correct(mill.now(), PairId(3), reading(-53), "Typo"))
    sign_in_by_form(tab, "sam", "a-password")
    wait(3s)
    tab.click("Save correction")
    expect tab.texts(css(".newer .deed")) == ["Lena corrected pair #3 of “Brick”"]
    expect mill.now().version == 7

    tab.click("I've read this")
    tab.click("Save correction")
    expect tab.texts(css(".pairs td"))[..4] == ["#3", "Porch", "-40.0", "-53.0"]
  })
}

test "someone else who signs in there isn't handed the form, to save as their own" with test_tabs {
  play(() => {
    (mill, tab) = interrupted_correction()
    expect_asked_to_sign_in(tab)
    sign_in_by_form(tab, "lena", "a-password")
    expect tab.is_visible("Adopt a figure") and not tab.screen().contains("Porch")
    expect mill.now().version == 6
  })
}

test "a page that's signed out leaves the server alone, and follows changes again afterwards"
    with test_tabs {
  play(() => {
    (mill, tab) = interrupted_correction()
    expect_asked_to_sign_in(tab)
    wait(5s)
    since = checkpoint()
    wait(20s)
    expect since.log_lines().count(line => line.contains("status 401")) == 0

    signing_in = if each(true, false) { tab } else { open_tab("/") }
    sign_in_by_form(signing_in, "sam", "a-password")
    expect becomes_true(5s, () => tab.is_visible("Save correction"))
    wait(5s)
    mill.lena.send(Server.pairs.set_aside(mill.now(), PairId(3), "Odd"))
    expect becomes_true(3s, () => tab.count(css(".newer")) == 1) and tab.value("Where") == "Porch"
  })
}
