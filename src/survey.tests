// A small survey, which most scenes start from.
import server/scenarios { TestClient }
import ../share/readings { Band, Level, Reading }
import ./buildings
import ./entry { BuildingDetails, Loss, Reason, WallDetails, WallId }
import ./figures
import ./pairs
import ./state { Viewed }
import ./summary { BandSummary }
import ./testing/team { joined, signed_in }
import ./walls

pub const brick = WallId(1)
pub const drywall = WallId(2)

// Lena is the lead, and Sam is a surveyor.
pub data Survey { lena: TestClient, sam: TestClient, building: Text }

// Mill House has two wall types. Sam has measured the brick at 5 GHz, and pairs 1 to 3 show losses
// of 10, 11.5 and 19 dB.
pub fn Survey.new() -> Survey {
  (lena, sam) = (signed_in("Lena"), joined("Sam"))
  building = lena.send(Server.buildings.add(BuildingDetails { name: "Mill House", client: "Acme" }))
  mill = Survey { lena, sam, building }
  for name in ["Brick", "Drywall"] {
    mill.sam.send(Server.walls.add(mill.now(), WallDetails { name }))
  }

  fars: List<Level> = [-50, -51.5, -59]
  for far in fars { mill.measure(far) }
  mill
}

// The near side is always -40 dBm.
pub fn reading(far: Level, band: Band = :ghz_5) -> Reading {
  Reading { band, near: -40, far, place: "Hall" }
}

// A view that's up to date.
pub fn Survey.now(self) -> Viewed {
  @lena.send(Server.buildings.overview(@building)).vantage.viewed
}

pub fn Survey.measure(self, far: Level, band: Band = :ghz_5, wall: WallId = brick) {
  @sam.send(Server.pairs.add(@now(), wall, reading(far, band: band)))
}

pub fn Survey.adopt(
  self,
  loss: Loss,
  reason: Reason = "The median",
  wall: WallId = brick,
  band: Band = :ghz_5,
) {
  @lena.send(Server.figures.adopt(@now(), wall, band, loss, reason))
}

pub fn Survey.shown(self, wall: WallId = brick, band: Band = :ghz_5) -> BandSummary {
  @sam.send(Server.buildings.overview(@building)).walls[Int(wall) - 1].bands[Int(band)]
}

pub fn Survey.page_of(self, wall: WallId) -> Text { "/buildings/{@building}/walls/{wall}" }
