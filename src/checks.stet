// Whether a change makes sense in a register, whoever makes it.
import calls
import unicode
import ./entry { Change, WallId }
import ./register { Register }

// Fails with words for the person if the change can't be made.
pub fn check_fits(current: Register, change: Change) {
  match change {
    :building_added(_) => if current.version > 0 {
      fail calls.invalid("This building has already been added.")
    }
    :wall_added(details) => check_name_is_free(current, details.name)
    :pair_added(wall, _) => check_wall(current, wall)
    :figure_adopted(adoption) => check_wall(current, adoption.wall)
  }
}

pub fn check_wall(current: Register, id: WallId) {
  if not current.has_wall(id) { fail calls.not_found("This building has no such wall type.") }
}

fn check_name_is_free(current: Register, name: Str) {
  wanted = unicode.name_key(name)
  for wall in current.walls {
    if unicode.name_key(wall.details.name) == wanted {
      fail calls.invalid(
        "This building already has a wall type called “{wall.details.name}”.",
        field: "name",
      )
    }
  }
}
