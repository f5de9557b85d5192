import tasks
import test_tabs { css }
import server/scenarios { move_clock }
import ./buildings
import ./entry { WallDetails }
import ./figures
import ./history
import ./main { play }
import ./pairs
import ./testing/mills { Survey, brick, day_of, designed_mill, door, reading }
import ./testing/races { race }
import ./testing/team { joined }
import ./walls

with scenarios

const design_b = DesignDetails { name: "B", access_points: 24 }

// What the history says of each entry from this number on.
fn told(mill: Survey, first: Int) -> List<Text> {
  mill.sam.send(Server.history.whole(mill.building)).lines[first - 1..].map(line => {
    values = line.differences.map(it => "{it.label} {it.now}").join("; ")
    "{line.stamp.author.name} {line.deed}: {values}"
  })
}

test "a design is an addition to the history, which only a lead makes" {
  play(() => {
    mill = designed_mill()
    expect mill.sam.send(Server.designs.record(mill.now(), design_b, [:ghz_5])) fails e
      and e.message == "Only a lead can record a design."
    move_clock(24h)
    mill.record("B", 1, bands: [:ghz_5, :ghz_2_4, :ghz_5], source: :entry(9))
    mill.record("C", 9999, source: :day(day_of("2027-03-01")))
    expect told(mill, 10) == [
      "Lena recorded the design “A”: Access points 18; Bands 5 GHz",
      "Lena recorded the design “B”: Access points 1; Bands 2.4 GHz, 5 GHz; Figures of entry 9",
      "Lena recorded the design “C”: Access points 9999; Bands 5 GHz; Figures of 2027-03-01",
    ]
  })
}

fn refusal_of(mill: Survey, source: Source) -> Text? {
  mill.record("B", 24, source: source) catch e { return e.message }
  none
}

test "a design's past entry has to exist, and to have had a figure in each band" {
  play(() => {
    mill = designed_mill()
    for number in [Int.min_value(), 0, 11] {
      expect refusal_of(mill, :entry(number)) == "Enter a number from 1 to 10."
    }

    expect refusal_of(mill, :entry(6)) == "There's no figure to use at 5 GHz."
    expect refusal_of(mill, :entry(7)) is none
  })
}

test "a design's date has to have ended for the lead, and come after the building" {
  play(() => {
    (mill, first) = (designed_mill(), day_of("2027-03-01"))
    expect refusal_of(mill, :day(first)) == "Choose a date that has ended."
    expect refusal_of(mill, :day(day_of("2027-02-28")))
      == "This building hadn't been added by then."
    expect refusal_of(mill, :day(Day { ..day_of("2027-03-09"), end: mill.now().at + 1ms }))
      == "That date doesn't end then in any time zone."

    // It's past midnight in London, but not in New York.
    move_clock(16h)
    expect refusal_of(mill, :day(Day { ..first, end: first.end + 5h }))
      == "Choose a date that has ended."
    expect refusal_of(mill, :day(first)) is none
  })
}

test "a design can't use a date that carries the clock's warning" {
  play(() => {
    mill = designed_mill()
    move_clock(240h)
    mill.measure(-50)
    move_clock(-240h)
    mill.adopt(12)
    move_clock(72h)
    expect refusal_of(mill, :day(day_of("2027-03-02")))
      == "The server's clock has been wrong, so that date is in doubt. Choose an entry instead."
    expect refusal_of(mill, :entry(12)) is none
  })
}

test "of two leads who record a B at the same moment, just one is saved" {
  play(() => {
    mill = designed_mill()
    (leads, viewed) = ([copy mill.lena, joined("Lou", :lead)], mill.now())
    simulate(only: [], () => {
      statuses = tasks.map_index(2, i => {
        leads[i].post_call(Server.designs.record(viewed, design_b, [:ghz_5])).status()
      })

      expect statuses.sorted() == [200, 400]
      winner = if statuses[0] == 200 { "Lena" } else { "Lou" }
      expect told(mill, 11) == ["{winner} recorded the design “B”: Access points 24; Bands 5 GHz"]
    })
  })
}

test "a design that races an adoption is refused, or else has the figure that the lead saw" {
  play(() => {
    mill = designed_mill()
    viewed = mill.now()
    (recording, _) = race(
      mill.lena.new_call(Server.designs.record(viewed, design_b, [:ghz_5])),
      joined("Lou", :lead).new_call(Server.figures.adopt(viewed, brick, :ghz_5, 16, "Why")),
    )

    expect mill.shown().adopted?.loss == 16
    if recording.status() == 200 {
      sheet = mill.sam.send(Server.designs.sheet(mill.building, 2))
      expect sheet.walls[0].in_force.map(it => it.adopted.loss) == [10]
    } else {
      expect recording.status() == 400 and mill.now().version == viewed.version + 1
    }
  })
}

// ## The list

test "designs are listed by their points, and no earlier date lists a later recording"
    with test_tabs {
  play(() => {
    mill = designed_mill()
    move_clock(24h)
    mill.adopt(12)
    move_clock(72h)
    mill.adopt(14)
    mill.record("B", 24, bands: [:ghz_2_4, :ghz_5])
    move_clock(96h)
    mill.record("Tender", 20, source: :day(day_of("2027-03-03")))

    tab = mill.sam.open_tab("/buildings/{mill.building}")
    expect tab.texts(css(".design-name")) == ["A", "Tender", "B"]
    expect tab.texts(css(".designs td:nth-child(2)")) == ["18", "20", "24"]
    expect tab.texts(css(".designs td:nth-child(3)")) == ["5 GHz", "5 GHz", "2.4 GHz, 5 GHz"]
    expect tab.has_text(css(".designs tr:nth-child(2) td:last-child"), "Mar 3, 2027")
    expect tab.texts(css(".designs td:last-child small"))[1] == "Recorded by Lena, Mar 9, 2027"
    tab.type("As it stood on", "2027-03-08")
    expect tab.texts(css(".design-name")) == ["A", "B"]
  })
}

test "designs with no entry between their points go by time, and on one point as recorded" {
  play(() => {
    mill = designed_mill()
    move_clock(96h)
    mill.record("Today", 1)
    mill.record("Third", 1, source: :day(day_of("2027-03-03")))
    mill.record("Second", 1, source: :day(day_of("2027-03-02")))
    mill.record("Second again", 1, source: :day(day_of("2027-03-02")))
    mill.record("At A", 1, source: :entry(10))
    mill.record("Before A", 1, source: :entry(9))
    listed = mill.sam.send(Server.buildings.overview(mill.building)).designs
    expect listed.map(it => it.design.details.name)
      == ["Before A", "A", "At A", "Second", "Second again", "Third", "Today"]
  })
}

// ## One design

test "a design shows its figures and their readings as they were, whatever is done later"
    with test_tabs {
  play(() => {
    mill = designed_mill()
    tab = mill.sam.open_tab("/buildings/{mill.building}")
    tab.click("A")
    expect tab.address() == mill.design_page(1)
    expect tab.texts(css(".facts dd")) == ["18", "5 GHz", "Mar 1, 2027"]
    expect tab.texts(css(".design-figures td"))
      == ["Brick", "10.0 dB", "Glass", "3.0 dB Estimate", "Door", "No figure"]
    expect tab.texts(css(".revisions strong, .revisions q"))
      == ["5 GHz: 10.0 dB", "The median", "5 GHz: 3.0 dB", "From the catalogue"]
    expect tab.texts(css(".basis td:nth-child(4)")) == ["-49.0", "-51.0"]
    at_first = tab.texts(css(".design-figures, .extract section"))

    mill.sam.send(Server.pairs.correct(mill.now(), 1, reading(-55), "Typo"))
    mill.lena.send(Server.pairs.set_aside(mill.now(), 2, "Odd"))
    mill.adopt(14)
    mill.adopt(2, wall: door)
    _ = mill.lena.send(
      Server.walls.split(mill.now(), brick, WallDetails { name: "Wet" }, [1], "Why")
    )
    mill.lena.send(Server.walls.update(mill.now(), brick, WallDetails { name: "Stone" }, "Why"))
    tab.reload()
    expect tab.texts(css(".design-figures, .extract section")) == at_first
  })
}

test "a design on a past date has that date's figures, and says when it was recorded"
    with test_tabs {
  play(() => {
    mill = designed_mill()
    move_clock(24h)
    mill.adopt(12)
    move_clock(72h)
    mill.adopt(14)
    move_clock(96h)
    mill.record("Tender", 20, source: :day(day_of("2027-03-03")))
    tab = mill.sam.open_tab(mill.design_page(2))
    expect tab.texts(css(".design-figures td"))[..2] == ["Brick", "12.0 dB"]
    expect tab.texts(css(".scope, .facts dd"))
      == ["Recorded by Lena, Mar 9, 2027.", "20", "5 GHz", "Mar 3, 2027"]
    tab.visit(mill.design_page(2) + "?date=2027-03-08")
    expect tab.is_visible("This building has no such design.")
  })
}
