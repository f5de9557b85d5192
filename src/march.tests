// A week's work on Mill, which the scenes about looking back start from.
import server/scenarios { move_clock }
import ./account { signed_in }
import ./buildings
import ./entry { BuildingDetails, WallDetails }
import ./naming { Team, joined_as }
import ./people { invited }
import ./survey { Survey }
import ./walls

// It's March 8, and Mill has seven entries. On March 1, Sam Pirce took two pairs on the brick at
// 5 GHz, and Lena adopted 10 dB. She adopted 14 dB on March 3, and 18 dB on March 5.
pub fn week_at_mill() -> Team {
  (lena, lou, sue) = (signed_in("Lena"), invited("Lou", :lead).0, invited("Sue").0)
  building = lena.send(Server.buildings.add(BuildingDetails { name: "Mill" }))
  site = Survey { sam: joined_as(lena, "Sam Pirce", "sam"), lena, building }
  site.lena.send(Server.walls.add(site.now(), WallDetails { name: "Brick" }))
  site.measure(-49)
  site.measure(-51)
  site.adopt(10)
  move_clock(48h)
  site.adopt(14)
  move_clock(48h)
  site.adopt(18)
  move_clock(72h)
  Team { mill: site, lou, sue }
}
