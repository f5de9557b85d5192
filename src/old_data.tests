// Starts the server on data that an earlier release saved, in a scene of its own. That release
// didn't record who sent an invitation, and took text that can't be seen.
//
// The data has what `Survey()` leaves, and then:
// - Liz has joined as a lead. Max is invited as a lead, and Mia as a surveyor.
// - Entry 7 is Sam's pair 4 on the brick, whose place is U+200B.
// - Entry 8 is Lena's figure of 14 dB for the brick at 5 GHz, whose reason is U+200B.
// - There's a second building, whose name is U+200B.
import test_tabs { css, in_row }
import server/scenarios { kill, main_host, move_clock, start }
import ./main { play }
import ./testing/mills { Survey, brick }
import ./testing/team { signed_in }

with scenarios

// The files are without the zeros that the store pads them with.
const saved_files = embed "../test/old_data/"

pub const maxs_code = "89e04dffaa30bb5088e72b7a14ecd7an"
pub const mias_code = "8f90ef520ed7a893c5213021df456ecn"
pub const nameless_building = "0668a13e104d186fc6d6137996eb932b"

// Replaces all of the scene's data, two days after it was saved, and returns Mill House.
pub fn start_on_old_data() -> Survey {
  start_on(saved_files, days_on: 2)
  building = "0668a13e0b2c982c3fbbbc3c3470bd69"
  Survey { lena: signed_in("Lena"), sam: signed_in("Sam"), building }
}

// Every scene uses the same idempotency keys, so start late enough for the saved ones to have
// expired.
pub fn start_on(files: [(Str, [u8])], days_on: Int) {
  kill()
  main_host().edit_disk(disk => {
    disk.files = Map.of(files, ((name, bytes)) => ("data/{name}", concat([bytes])))
  })

  move_clock(24h * days_on)
  start([])
}

test "a reason and a place that can't be seen read as they did, now and at a past date"
    with test_tabs {
  play(() => {
    mill = start_on_old_data()
    (page, past) = ("/buildings/{mill.building}", each("", "?date=2027-03-01"))
    tab = mill.sam.open_tab(page + past)
    expect tab.texts(css(".figure strong")).has("14.0 dB")

    tab.visit(mill.page_of(brick) + past)
    expect tab.texts(css(".loss")) == ["12.0", "19.0", "11.5", "10.0"]
    expect tab.texts(css(".revisions q")) == ["\u{200b}"]
    expect tab.texts(in_row("#4", css("td"))).has("\u{200b}")

    tab.visit("{page}/extract{past}")
    expect tab.texts(css(".revisions q")) == ["\u{200b}"]

    tab.visit("{page}/history")
    expect tab.texts(css(".history .deed"))[..2]
      == ["adopted 14.0 dB for “Brick” at 5 GHz, on 4 pairs", "added pair #4 to “Brick”"]
  })
}

test "a building from before designs has none, and takes one on a past date" with test_tabs {
  play(() => {
    mill = start_on_old_data()
    mill.adopt(16)
    tab = mill.lena.open_tab("/buildings/{mill.building}")
    expect tab.is_visible("No design has been recorded.")
    tab.click("Record a design")
    tab.type("Name", "Tender")
    tab.type("Access points", "18")
    tab.type("Figures", "Of a past date")
    tab.type("At the end of", "2027-03-01")
    tab.click("Record design")
    tab.click("Tender")
    expect tab.texts(css(".design-figures td")) == ["Brick", "14.0 dB", "Drywall", "No figure"]
    expect tab.texts(css(".basis td:nth-child(5)")) == ["10.0", "11.5", "19.0", "12.0"]

    tab.visit("/buildings/{mill.building}?date=2027-03-01")
    expect tab.texts(css(".figure strong")).has("14.0 dB") and tab.count(css(".design-name")) == 0
  })
}
