// A week's work on Mill, which the scenes about looking back start from.
import server/scenarios { move_clock }
import ./buildings
import ./entry { BuildingDetails, WallDetails }
import ./naming { Team }
import ./survey { Survey }
import ./testing/team { joined, signed_in }
import ./walls

// It's March 8, and Mill has seven entries. On March 1, Sam Pirce took two pairs on the brick at
// 5 GHz, and Lena adopted 10 dB. She adopted 14 dB on March 3, and 18 dB on March 5.
pub fn week_at_mill() -> Team {
  (lena, lou, sue) = (signed_in("Lena"), joined("Lou", :lead), joined("Sue"))
  building = lena.send(Server.buildings.add(BuildingDetails { name: "Mill" }))
  site = Survey { sam: joined("Sam Pirce", mailbox: "sam"), lena, building }
  site.lena.send(Server.walls.add(site.now(), WallDetails { name: "Brick" }))
  site.measure(-49)
  site.measure(-51)
  site.adopt(10)
  move_clock(48h)
  site.adopt(14)
  move_clock(48h)
  site.adopt(18)
  move_clock(72h)
  Team { mill: site, lou, sue }
}
