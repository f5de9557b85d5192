// What each change touches, and what it relies on. A view is outdated for a change if a newer entry
// has touched something that the change relies on, so people who work on different things never
// hold each other up.
import ../share/readings { Band }
import ./entry { Change, DesignId, PairId, WallId }
import ./register { Register }

pub type Subject =
  | building
  | wall(id: WallId)                  // which walls the type stands for
  | figure(wall: WallId, band: Band)  // the figure, and the pairs in its band
  | pair(id: PairId)
  | design(id: DesignId)
  | all_walls                // every wall type, including those still to be added
  | all_figures(band: Band)  // without their pairs

pub fn touched_by(before: Register, change: Change) -> List<Subject> {
  // A split touches each of its pairs, and their bands on both walls.
  claim if change is :wall_split(split) {
    every pair in before.pairs {
      if split.pairs.has(pair.id) {
        result.has(:pair(pair.id))
          and result.has(:figure(pair.wall, pair.reading.band))
          and result.has(:figure(before.next_wall_id(), pair.reading.band))
      }
    }
  }

  match change {
    :building_added(_) | :building_edited(_, _) => [:building]
    :wall_added(_) => [:wall(before.next_wall_id()), :all_walls]
    :wall_edited(id, _, _) => [:wall(id), :all_walls]
    :wall_split(split) => {
      new_wall = before.next_wall_id()
      [:wall(split.source), :wall(new_wall), :all_walls]
        + split.pairs.flat_map(id => of_move(before, id, new_wall))
    }
    :pair_added(wall, reading) => [:pair(before.next_pair_id()), :figure(wall, reading.band)]
    :pair_corrected(id, reading, _) =>
      of_pair(before, id) + [:figure(before.pair(id).wall, reading.band)]
    :pair_set_aside(id, _) | :pair_counted_again(id, _) => of_pair(before, id)
    :pair_moved(id, to, _) => of_move(before, id, to)
    :figure_adopted(adoption) => [
      :figure(adoption.wall, adoption.band),
      :all_figures(adoption.band),
    ]
    :design_recorded(_) => [:design(before.next_design_id())]
    :design_corrected(id, _, _) | :design_withdrawn(id, _) => [:design(id)]
  }
}

// What a form is for, which is known before anything is typed in it. Until it's saved, a move may
// be to any of the walls that its form offers.
pub type Intent =
  | add_new  // a building, a wall type, or a design on a past point
  | edit_building
  | edit_wall(id: WallId)
  | split_wall(source: WallId)
  | add_pair(wall: WallId)
  | edit_pair(id: PairId)
  | move_pair(id: PairId, destinations: List<WallId>)
  | adopt_figure(wall: WallId, band: Band)
  | record_design(bands: List<Band>)  // on today's figures
  | edit_design(id: DesignId)

pub fn intent_of(change: Change) -> Intent {
  match change {
    :building_added(_) | :wall_added(_) => :add_new
    :building_edited(_, _) => :edit_building
    :wall_edited(id, _, _) => :edit_wall(id)
    :wall_split(split) => :split_wall(split.source)
    :pair_added(wall, _) => :add_pair(wall)
    :pair_corrected(id, _, _) | :pair_set_aside(id, _) | :pair_counted_again(id, _) =>
      :edit_pair(id)
    :pair_moved(id, to, _) => :move_pair(id, [to])
    :figure_adopted(adoption) => :adopt_figure(adoption.wall, adoption.band)
    :design_recorded(recording) => if recording.past is none {
      :record_design(recording.bands)
    } else {
      :add_new
    }
    :design_corrected(id, _, _) | :design_withdrawn(id, _) => :edit_design(id)
  }
}

// This one list decides both which newer changes a form shows, and which stop its save.
pub fn relied_on_by(intent: Intent) -> List<Subject> {
  match intent {
    :add_new => []
    :edit_building => [:building]
    :edit_wall(id) | :add_pair(id) => [:wall(id)]
    :split_wall(source) =>
      [Subject.wall(source)] + Band.all.map(band => Subject.figure(source, band))
    :edit_pair(id) => [:pair(id)]
    :move_pair(id, destinations) => [Subject.pair(id)] + destinations.map(to => Subject.wall(to))
    :adopt_figure(wall, band) => [:wall(wall), :figure(wall, band)]
    :record_design(bands) => [Subject.all_walls] + bands.map(band => Subject.all_figures(band))
    :edit_design(id) => [:design(id)]
  }
}

// Whether making this change outdates a form that relies on those subjects. They're a set, since a
// caller can name any number of them.
pub fn outdates(before: Register, change: Change, relied_on: Set<Subject>) -> Bool {
  touched_by(before, change).any(it => relied_on.has(it))
}

fn of_pair(before: Register, id: PairId) -> List<Subject> {
  pair = before.pair(id)
  [:pair(id), :figure(pair.wall, pair.reading.band)]
}

fn of_move(before: Register, id: PairId, to: WallId) -> List<Subject> {
  of_pair(before, id) + [:figure(to, before.pair(id).reading.band)]
}
