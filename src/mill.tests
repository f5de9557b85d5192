// The building that the scenes about designs start from.
import time
import ../share/readings { Band }
import ./buildings
import ./designs { Source }
import ./entry { AccessPoints, BuildingDetails, Day, DesignDetails, Name, WallDetails, WallId }
import ./survey { Survey }
import ./testing/team { joined, signed_in }
import ./walls

pub const glass = WallId(2)
pub const door = WallId(3)

// It's March 1, and Mill has ten entries. At 5 GHz, the brick is 10 dB on Sam's pairs 1 and 2, the
// glass is an estimate of 3 dB, and the door has no figure. At 2.4 GHz, the brick is an estimate of
// 6 dB. The last entry is Lena's design A, for 5 GHz with 18 access points.
pub fn designed_mill() -> Survey {
  (lena, sam) = (signed_in("Lena"), joined("Sam"))
  building = lena.send(Server.buildings.add(BuildingDetails { name: "Mill" }))
  site = Survey { lena, sam, building }
  for name in ["Brick", "Glass", "Door"] {
    site.sam.send(Server.walls.add(site.now(), WallDetails { name }))
  }

  site.measure(-49)
  site.measure(-51)
  site.adopt(10)
  site.adopt(3, reason: "From the catalogue", wall: glass)
  site.adopt(6, reason: "A guess", band: :ghz_2_4)
  record(site, "A", 18)
  site
}

pub fn record(
  site: Survey,
  name: Name,
  access_points: AccessPoints,
  bands: List<Band> = [:ghz_5],
  source: Source = :today,
) {
  details = DesignDetails { name, access_points }
  site.lena.send(Server.designs.record(site.now(), details, bands, source))
}

// A date in UTC, such as "2027-03-01".
pub fn day_of(text: Str) -> Day {
  date = time.Date.parse(text) else panic("That's not a date.")
  Day { date, end: date.start_of_day() + 24h }
}

pub fn design_page(site: Survey, id: Int) -> Text { "/buildings/{site.building}/designs/{id}" }
