// The four buildings that scenes start from, and the usual things to do in one.
import time
import server/scenarios { TestClient, move_clock }
import ../../share/readings { Band, Level, Reading }
import ../buildings
import ../designs { Source }
import ../entry {
  AccessPoints, BuildingDetails, Day, DesignDetails, Loss, Name, Reason, WallDetails, WallId,
}
import ../figures
import ../pairs
import ../state { Viewed }
import ../summary { BandSummary }
import ../walls
import ./team { joined, signed_in }

// Lena is a lead, and Sam is a surveyor. A scene calls its Survey `mill`.
pub data Survey { lena: TestClient, sam: TestClient, building: Text }

// Lou is a second lead, and Sue a second surveyor. Sam's name is mistyped, as "Sam Pirce".
pub data Team { mill: Survey, lou: TestClient, sue: TestClient }

// ## The buildings

// Each building's first wall type.
pub const brick = WallId(1)

// Mill House's second.
pub const drywall = WallId(2)

// Mill House has six entries and two wall types. Sam has measured the brick at 5 GHz, and pairs 1
// to 3 show losses of 10, 11.5 and 19 dB.
pub fn Survey.new() -> Survey {
  mill = begun(BuildingDetails { name: "Mill House", client: "Acme" }, ["Brick", "Drywall"])
  fars: List<Level> = [-50, -51.5, -59]
  for far in fars { mill.measure(far) }
  mill
}

// The other wall types of `designed_mill`.
pub const glass = WallId(2)
pub const door = WallId(3)

// It's March 1, and Mill has ten entries. At 5 GHz, the brick is 10 dB on Sam's pairs 1 and 2, the
// glass is an estimate of 3 dB, and the door has no figure. At 2.4 GHz, the brick is an estimate of
// 6 dB. The last entry is Lena's design A, for 5 GHz with 18 access points.
pub fn designed_mill() -> Survey {
  mill = begun(BuildingDetails { name: "Mill" }, ["Brick", "Glass", "Door"])
  mill.give_brick_10_db()
  mill.adopt(3, reason: "From the catalogue", wall: glass)
  mill.adopt(6, reason: "A guess", band: :ghz_2_4)
  mill.record("A", 18)
  mill
}

// It's March 1, and Mill has eight entries. Sam Pirce took pairs 1 and 2 on the brick, at 5 GHz.
// Lena adopted 10 dB on them and recorded design A, and then adopted 14 dB and recorded design B.
pub fn redesigned_mill() -> Team {
  team = team_at_mill()
  team.mill.record("A", 18)
  team.mill.adopt(14)
  team.mill.record("B", 24)
  team
}

// It's March 8, and Mill has seven entries. On March 1, Sam Pirce took two pairs on the brick at
// 5 GHz, and Lena adopted 10 dB. She adopted 14 dB on March 3, and 18 dB on March 5.
pub fn week_at_mill() -> Team {
  team = team_at_mill()
  move_clock(48h)
  team.mill.adopt(14)
  move_clock(48h)
  team.mill.adopt(18)
  move_clock(72h)
  team
}

// Sam joins, Lena adds the building, and Sam adds its wall types.
fn begun(details: BuildingDetails, wall_names: [Str]) -> Survey {
  (lena, sam) = (signed_in("Lena"), joined("Sam"))
  mill = Survey { building: lena.send(Server.buildings.add(details)), lena, sam }
  for name in wall_names {
    mill.sam.send(Server.walls.add(mill.now(), WallDetails { name }))
  }

  mill
}

// Here it's Lena who adds the one wall type.
fn team_at_mill() -> Team {
  (lena, lou, sue) = (signed_in("Lena"), joined("Lou", :lead), joined("Sue"))
  building = lena.send(Server.buildings.add(BuildingDetails { name: "Mill" }))
  mill = Survey { sam: joined("Sam Pirce", mailbox: "sam"), lena, building }
  mill.lena.send(Server.walls.add(mill.now(), WallDetails { name: "Brick" }))
  mill.give_brick_10_db()
  Team { mill, lou, sue }
}

fn Survey.give_brick_10_db(self) {
  @measure(-49)
  @measure(-51)
  @adopt(10)
}

// ## Changing one

// A view that's up to date.
pub fn Survey.now(self) -> Viewed {
  @lena.send(Server.buildings.overview(@building)).vantage.viewed
}

// The near side is always -40 dBm.
pub fn reading(far: Level, band: Band = :ghz_5) -> Reading {
  Reading { band, near: -40, far, place: "Hall" }
}

pub fn Survey.measure(self, far: Level, band: Band = :ghz_5, wall: WallId = brick) {
  @sam.send(Server.pairs.add(@now(), wall, reading(far, band: band)))
}

pub fn Survey.adopt(
  self,
  loss: Loss,
  reason: Reason = "The median",
  wall: WallId = brick,
  band: Band = :ghz_5,
) {
  @lena.send(Server.figures.adopt(@now(), wall, band, loss, reason))
}

pub fn Survey.record(
  self,
  name: Name,
  access_points: AccessPoints,
  bands: List<Band> = [:ghz_5],
  source: Source = :today,
) {
  @lena.send(Server.designs.record(@now(), DesignDetails { name, access_points }, bands, source))
}

// A date in UTC, such as "2027-03-01".
pub fn day_of(text: Str) -> Day {
  date = time.Date.parse(text) else panic("That's not a date.")
  Day { date, end: date.start_of_day() + 24h }
}

// ## Reading one

pub fn Survey.shown(self, wall: WallId = brick, band: Band = :ghz_5) -> BandSummary {
  @sam.send(Server.buildings.overview(@building)).walls[Int(wall) - 1].bands[Int(band)]
}

pub fn Survey.page_of(self, wall: WallId) -> Text { "/buildings/{@building}/walls/{wall}" }
pub fn Survey.design_page(self, id: Int) -> Text { "/buildings/{@building}/designs/{id}" }
