// What each change touches, and what it relies on. A view is outdated for a change if a newer entry
// has touched something that the change relies on, so people who work on different things never
// hold each other up.
import ../share/readings { Band }
import ./entry { Change, PairId, WallId }
import ./register { Register }

pub type Subject =
  | building
  | wall(id: WallId)                  // which walls the type stands for
  | figure(wall: WallId, band: Band)  // the figure, and the pairs in its band
  | pair(id: PairId)

pub fn touched_by(before: Register, change: Change) -> List<Subject> {
  match change {
    :building_added(_) | :building_edited(_, _) => [:building]
    :wall_added(_) => [:wall(before.next_wall_id())]
    :wall_edited(id, _, _) => [:wall(id)]
    :wall_split(split) => {
      new_wall = before.next_wall_id()
      [:wall(split.source), :wall(new_wall)]
        + split.pairs.flat_map(id => of_move(before, id, new_wall))
    }
    :pair_added(wall, reading) => [:pair(before.next_pair_id()), :figure(wall, reading.band)]
    :pair_corrected(id, reading, _) =>
      of_pair(before, id) + [:figure(before.pair(id).wall, reading.band)]
    :pair_set_aside(id, _) | :pair_counted_again(id, _) => of_pair(before, id)
    :pair_moved(id, to, _) => of_move(before, id, to)
    :figure_adopted(adoption) => [:figure(adoption.wall, adoption.band)]
  }
}

// Each form on the page watches the same subjects, to show what has changed.
pub fn relied_on_by(change: Change) -> List<Subject> {
  match change {
    :building_added(_) | :wall_added(_) => []
    :building_edited(_, _) => [:building]
    :wall_edited(id, _, _) => [:wall(id)]
    :wall_split(split) =>
      [Subject.wall(split.source)] + Band.all.map(band => Subject.figure(split.source, band))
    :pair_added(wall, _) => [:wall(wall)]
    :pair_corrected(id, _, _) | :pair_set_aside(id, _) | :pair_counted_again(id, _) => [:pair(id)]
    :pair_moved(id, to, _) => [:pair(id), :wall(to)]
    :figure_adopted(adoption) => [:wall(adoption.wall), :figure(adoption.wall, adoption.band)]
  }
}

fn of_pair(before: Register, id: PairId) -> List<Subject> {
  pair = before.pair(id)
  [:pair(id), :figure(pair.wall, pair.reading.band)]
}

fn of_move(before: Register, id: PairId, to: WallId) -> List<Subject> {
  of_pair(before, id) + [:figure(to, before.pair(id).reading.band)]
}
