import tasks
import test_tabs { BrowserTab, css, in_row }
import server/scenarios { kill, start, wait }
import ../share/readings { Band }
import ./main { play }
import ./testing/mills { Survey, brick, drywall, reading }

with scenarios

test "a pair counts for its own wall and band alone" {
  play(() => {
    mill = Survey()
    mill.measure(-46, band: :ghz_2_4)
    mill.measure(-43, wall: drywall)
    expect mill.shown().losses == [10, 11.5, 19]
    expect mill.shown(band: :ghz_2_4).losses == [6]
    expect mill.shown(wall: drywall).losses == [3]
  })
}

test "a pair can't be added to a wall or a building that isn't there" {
  play(() => {
    mill = Survey()
    expect mill.measure(-50, wall: WallId(3)) fails e
      and e.message == "This building has no such wall type."
    nowhere = Viewed { ..mill.now(), building: "nowhere" }
    expect mill.sam.send(Server.pairs.add(nowhere, brick, reading(-50))) fails e
      and e.kind is :not_found
  })
}

test "surveyors who add pairs at the same moment don't get in each other's way" {
  play(() => {
    mill = Survey()
    adding = Server.pairs.add(mill.now(), drywall, reading(-43))
    team = [copy mill.sam, copy mill.lena, copy mill.sam]
    simulate(only: [], () => {
      _ = tasks.map_index(team.size, i => team[i].post_call(adding))
    })

    expect mill.shown(wall: drywall).losses == [3, 3, 3]
  })
}

test "a pair is saved once, even if it's sent again after the server is killed" {
  play(() => {
    mill = Survey()
    adding = Server.pairs.add(mill.now(), brick, reading(-52))
    same_call = mill.sam.with_header("idempotency-key", "k1")
    same_call.send(adding)
    kill()
    start([])
    same_call.send(adding)
    expect mill.shown().losses == [10, 11.5, 19, 12]
  })
}

// ## Through the page

test "a surveyor enters one pair after another, and sees their spread" with test_tabs {
  play(() => {
    mill = Survey()
    tab = mill.sam.open_tab("/buildings/{mill.building}")
    tab.click("Brick")
    tab.click("Add readings")
    tab.type("Where", "Kitchen")
    tab.type("Near side, dBm", "-38.5")
    tab.type("Far side, dBm", "-51")
    expect tab.is_visible("That's a loss of 12.5 dB.")
    tab.click("Save pair")
    expect tab.value("Where") == "Kitchen" and tab.value("Far side, dBm") == ""
    expect tab.is_focused("Near side, dBm")

    tab.type(css("dialog select"), "6 GHz")
    tab.type("Near side, dBm", "-41")
    tab.type("Far side, dBm", "-55")
    tab.set_network(:lost_reply(1))
    tab.click("Save pair")
    wait(45s)
    tab.click("Close")

    expect tab.texts(css(".facts dd")) == ["4", "10.0 dB", "12.0 dB", "19.0 dB"]
    expect tab.texts(css(".loss")) == ["12.5", "19.0", "11.5", "10.0"]
    expect tab.texts(in_row("#4", css("td")))[..5] == ["#4", "Kitchen", "-38.5", "-51.0", "12.5"]
    expect tab.texts(css(".standing")) == ["Counts", "Counts, but looks odd", "Counts", "Counts"]
    expect tab.texts(css("[role=tab] small")) == ["no pairs", "4 pairs", "1 pair"]
    tab.click(css("[role=tab]", showing: "6 GHz"))
    expect tab.texts(css(".loss")) == ["14.0"]
  })
}

test "a forgotten minus sign is refused, and swapped sides are pointed out" with test_tabs {
  play(() => {
    mill = Survey()
    tab = mill.sam.open_tab(mill.page_of(drywall))
    tab.click("Add readings")
    tab.type("Where", "Kitchen")
    tab.type("Near side, dBm", "50")
    tab.type("Far side, dBm", "-40")
    tab.click("Save pair")
    expect tab.is_visible("Enter a level from -120 to 0 dBm, such as -42.5.")
    tab.type("Near side, dBm", "-50")
    expect tab.has_text(css("output"), "Are the two swapped?")
  })
}

test "a pair that's begun while the last is being saved keeps that one's place and band"
    with test_tabs {
  play(() => {
    mill = Survey()
    tab = mill.sam.open_tab(mill.page_of(drywall))
    tab.click("Add readings")
    enter_pair(tab, "Porch", "5 GHz")
    tab.click("Save pair")
    enter_pair(tab, "Attic", "6 GHz")
    tab.set_network(:late_request(2s))
    tab.click("Save pair")
    tab.type("Near side, dBm", "-33")
    wait(5s)
    tab.type("Far side, dBm", "-38")
    tab.click("Save pair")
    expect mill.shown(wall: drywall, band: :ghz_6).losses == [4, 5]
  })
}

fn enter_pair(tab: BrowserTab, place: Str, band: Str) {
  tab.type("Where", place)
  tab.type(css("dialog select"), band)
  tab.type("Near side, dBm", "-40")
  tab.type("Far side, dBm", "-44")
}

// Stet holds what's typed during a save, and then enters it in the field that has the focus.
test "typing ahead of a slow save leaves the form as typing after it would" with test_tabs {
  play(() => {
    mill = Survey()
    tab = mill.sam.open_tab(mill.page_of(drywall))
    tab.click("Add readings")
    for (place, band) in [("Porch", Band.ghz_2_4), ("Attic", Band.ghz_6)] {
      enter_pair(tab, place, band.label)
      tab.set_network(each(:ok, :late_request(2s), :lost_reply(1)))
      tab.press_in("Far side, dBm", "enter")
      tab.type("Near side, dBm", "-33")
      wait(3s)
      fields = ["Where", css("dialog select"), "Near side, dBm", "Far side, dBm"]
      expect fields.map(it => tab.value(it)) == [place, band.name, "-33", ""]
    }
  })
}
