// Two sample buildings, with some months of history to look back through.
import server/backend { Tx }
import ../share/readings { Reading }
import ./entry { BuildingDetails, DesignDetails, Entry, Split, WallDetails }
import ./state { State }
import ./story { Story }

export mutation load(edit db: State, edit tx: Tx) {
  db.add_samples(edit tx, [harbour_house(tx.now), clinic(tx.now)])
}

const lead = "Marta Okafor"

// In this story, a design comes to need more access points.
fn harbour_house(now: Moment) -> List<Entry> {
  var story = Story(now)
  story.begin_day(84, lead)
  story.add(:building_added(BuildingDetails {
    name: "Harbour House",
    client: "Pell & Rowe Solicitors",
    address: "12 Customs Quay",
  }))

  partition = story.wall("Office partition", "Plasterboard on steel studs, 100 mm")
  glass = story.wall("Meeting room glass", "Double glazed, floor to ceiling")
  brick = story.wall("Warehouse brick", "The original solid brick, about 330 mm")
  core = story.wall("Lift and stair core", "Reinforced concrete, 250 mm")
  guess = "Our usual figure, for the desk design. Nobody has been on site yet."
  story.adopt(partition, [3, 4, 5], guess)
  story.adopt(glass, [2, 3, 4], guess)
  story.adopt(brick, [8, 12, 14], guess)
  story.adopt(core, [15, 24, 27], guess)
  story.design(DesignDetails { name: "Desk study", access_points: 18, note: "From the drawings." })

  story.begin_day(56, "Dev Raman")
  _ = story.measure(partition, "Floor 1, room 104", [2.5, 4, 4.5])
  _ = story.measure(partition, "Floor 1, room 109", [3, 3.5, 5])
  _ = story.measure(partition, "Floor 2, room 211", [3.5, 4.5, 5.5])
  _ = story.measure(glass, "Boardroom", [6.5, 9, 10.5])
  _ = story.measure(glass, "Meeting room 2", [7, 10.5, 11])
  _ = story.measure(brick, "Reception, east wall", [9, 15, 17.5])

  story.begin_day(55, "Ines Duarte")
  suite = story.measure(partition, "Floor 3, partner's office 301", [8.5, 12.5, 14])
    + story.measure(partition, "Floor 3, partner's office 305", [9, 13.5, 15])
  _ = story.measure(glass, "Meeting room 5", [6, 9.5, 12])
  _ = story.measure(brick, "Floor 2, library", [10.5, 16.5, 18])
  _ = story.measure(brick, "Floor 3, kitchen", [9.5, 14, 16.5])
  shelved = story.measure(brick, "Floor 1, archive", [18, 27])

  story.begin_day(49, lead)
  for id in shelved {
    story.add(:pair_set_aside(id, "Steel shelving stood against the far side."))
  }

  story.adopt(brick, [9.5, 15, 17.5], "The median of the site survey, without the archive.")

  story.begin_day(21, lead)
  story.adopt(
    glass,
    [6.5, 9.5, 11],
    "The glass has a metallic privacy film that isn't on the drawings.",
  )
  acoustic = story.split(Split {
    source: partition,
    details: WallDetails {
      name: "Acoustic partition",
      construction: "Double plasterboard with foil-backed wool, floor 3 only",
    },
    pairs: suite,
    reason: "The partners' offices lose three times as much. Facilities say they're soundproofed.",
  })

  story.adopt(
    acoustic,
    [9, 13, 14.5],
    "Measured in two offices. The corridor's access points won't reach into them.",
  )
  story.adopt(partition, [3, 4, 5], "With floor 3 split off, the readings bear out our guess.")
  story.design(DesignDetails { name: "Post-survey", access_points: 24 })

  story.begin_day(3, "Dev Raman")
  _ = story.measure(core, "Floor 2, north stair", [17, 28.5])
  story.entries
}

// This survey is still under way.
fn clinic(now: Moment) -> List<Entry> {
  var story = Story(now)
  story.begin_day(18, lead)
  story.add(:building_added(BuildingDetails {
    name: "Alder Road Clinic",
    client: "Northside Health Trust",
    address: "240 Alder Road",
  }))

  block = story.wall("Corridor blockwork", "Plastered lightweight block, 140 mm")
  shielded = story.wall("X-ray room", "Lead-lined board")
  door = story.wall("Fire door", "Solid timber with wired glass")
  story.adopt(shielded, [30, 35, 35], "Treat it as opaque until radiology lets us in.")

  story.begin_day(9, "Ines Duarte")
  _ = story.measure(block, "Consulting room 1", [4.5, 7.5])
  _ = story.measure(block, "Consulting room 4", [5, 8.5])
  _ = story.measure(door, "Ward entrance", [4, 6.5])
  mistyped = story.measure(block, "Pharmacy", [5.5, 18])[1]

  story.begin_day(8, "Ines Duarte")
  wrong = story.register.pair(mistyped).reading
  story.add(
    :pair_corrected(mistyped, Reading { ..wrong, far: wrong.far + 10 }, "I mistyped a digit.")
  )

  story.begin_day(6, lead)
  story.adopt(block, [5, 8], "Three rooms agree to within 1 dB.")

  story.begin_day(2, "Dev Raman")
  _ = story.measure(block, "Sluice room", [11.5, 17])
  story.entries
}
