// Starts the server on data from a release that took blank braille and direction controls in names,
// and let any lead raise an invitation's role.
//
// The data has what `week_at_mill()` leaves, and then, on March 8:
// - Wall type 2 is "Brick" and U+2800, and wall type 3 is U+202E and "ssalG".
// - Lou is called "Lena" and U+2800, and Sue is called U+2800.
// - Lou took pair 3 on wall type 2, whose place is U+2800, and adopted 7 dB on it.
// - Design 1 is U+2066 and "A".
// - Lena invited Eve as a surveyor, and Lou made her a lead.
import test_tabs { css }
import server/scenarios
import ../share/readings { Reading }
import ./account
import ./buildings
import ./designs
import ./entry { DesignDetails, WallDetails, WallId }
import ./main { play }
import ./pairs
import ./testing/disks { start_on }
import ./testing/mills { Survey, brick, reading }
import ./testing/team { correct_name, link_works, signed_in }
import ./walls

with scenarios

const saved_files = embed "../test/old_names/"
const eves_code = "c17744a226d4ece451ca8f90728e8d9n"
const second_brick = WallId(2)

// Replaces all of the scene's data, on March 10, and returns Mill.
fn start_on_old_names() -> Survey {
  start_on(saved_files, days_on: 9)
  building = "0668a13e0d28681e6490eb8bdbcb34ed"
  Survey { lena: signed_in("Lena"), sam: signed_in("Sam"), building }
}

fn wall_names(mill: Survey) -> List<Text> {
  mill.sam.send(Server.buildings.overview(mill.building)).walls.map(it => it.wall.details.name)
}

test "names that look alike still work, can be put right, and stay on past dates" with test_tabs {
  play(() => {
    (mill, lou) = (start_on_old_names(), signed_in("Lou"))
    for wall in [brick, second_brick, WallId(3)] {
      lou.send(Server.pairs.add(mill.now(), wall, reading(-52)))
      mill.adopt(12, wall: wall)
    }

    correct_name(mill.lena, "Lena\u{2800}", "Lou")
    renamed = WallDetails { name: "Old brick" }
    mill.lena.send(Server.walls.update(mill.now(), second_brick, renamed, "Clearer"))
    expect lou.send(Server.account.me()).name == "Lou"
    expect wall_names(mill) == ["Brick", "Old brick", "\u{202e}ssalG"]

    tab = lou.open_tab("/buildings/{mill.building}?date=2027-03-02")
    expect tab.texts(css(".wall-name, .figure strong"))
      == ["Brick", "No figure", "10.0 dB", "No figure"]
    tab.visit("/buildings/{mill.building}/extract?date=2027-03-08")
    expect tab.texts(css(".wall-name")) == ["Brick", "Brick\u{2800}", "\u{202e}ssalG"]
    expect tab.texts(css(".revisions strong, .revisions small")) == [
      "5 GHz: 18.0 dB",
      "Lena, Mar 5, 2027, on 2 pairs",
      "5 GHz: 7.0 dB",
      "Lena\u{2800}, Mar 8, 2027, on 1 pair",
    ]
  })
}

test "an invitation that another lead had raised shows as a lead's on Team, and can be lowered"
    with test_tabs {
  play(() => {
    tab = start_on_old_names().lena.open_tab("/people")
    expect tab.texts(css(".team > li:last-child small"))
      == ["lead, invited", "Invited by Lena (lena@example.com)"]
    tab.click("Make eve@example.com surveyor")
    expect link_works(eves_code) and not signed_in("Eve").send(Server.account.me()).is_lead
  })
}

test "a name or a place that no longer passes has to at its next edit" {
  play(() => {
    mill = start_on_old_names()
    for (wall, name) in [(1, "Brick"), (2, "Brick\u{2800}"), (3, "\u{202e}ssalG")] {
      details = WallDetails { name, construction: "215 mm" }
      expect mill.lena.send(Server.walls.update(mill.now(), WallId(wall), details, "Why")) fails e
        and e.field == "name"
    }

    nowhere = Reading { ..reading(-48), place: "\u{2800}" }
    expect mill.lena.send(Server.pairs.correct(mill.now(), 3, nowhere, "Why")) fails e
      and e.field == "place"
    plan = DesignDetails { name: "\u{2066}A", access_points: 19 }
    expect mill.lena.send(Server.designs.correct(mill.now(), 1, plan, "Why")) fails e
      and e.field == "name"

    mill.lena.send(Server.designs.withdraw(mill.now(), 1, "Why"))
    mill.lena.send(Server.pairs.set_aside(mill.now(), 3, "Why"))
    mill.lena.send(Server.walls.update(mill.now(), 3, WallDetails { name: "Glass" }, "Why"))
    correct_name(mill.lena, "\u{2800}", "Sue")
    expect signed_in("Sue").send(Server.account.me()).name == "Sue"
  })
}
