// The difference between two designs, or between one and the present.
import calls
import ../share/readings { Band }
import ./checks
import ./entry { BuildingDetails, DesignId, Entry, Stamp }
import ./register { Design, Register, stage }
import ./shifts { Shifts }

// `later` is none for the present. Only the designs have anything from after `last_entry`, so even
// `building` is as it then stood.
pub data Comparison {
  building: BuildingDetails,
  earlier: Design,
  later: Design?,
  last_entry: Stamp,
  shared_bands: List<Band>,
  shifts: Shifts,
}

// Its changed figures are just those that differ between its two points, in the bands that both
// have.
spec fn is_exact(entries: [Entry], found: Comparison) -> Bool {
  (first, last) = (found.earlier.version(), found.later?.version() else entries.size)
  has_shared_bands = every band: Band {
    found.shared_bands.has(band)
      == (found.earlier.bands.has(band) and found.later?.bands.has(band) != false)
  }

  has_shared_bands
    and 0 <= first <= entries.size
    and 0 <= last <= entries.size
    and stage(entries[..first], first) is some(start)
    and stage(entries[..last], last) is some(end)
    and shifts.are_the_changes(start, end, found.shared_bands, found.shifts.changed)
}

// Compares `chosen` with `other`, or with the present if that's none.
pub fn of(entries: [Entry], chosen: DesignId, other: DesignId?) -> Comparison {
  // It has the two that were chosen, as they now stand, and the earlier is first.
  claim if succeeds {
    stage(entries, entries.size) is some(now) and match (other, result.later) {
      (none, none) => now.designs.get(Int(chosen) - 1) == result.earlier
      (some(id), some(later)) => now.designs.has(result.earlier)
        and now.designs.has(later)
        and ((result.earlier.id, later.id) == (chosen, id)
          or (result.earlier.id, later.id) == (id, chosen))
        and result.earlier.version() <= later.version()
      else => false
    }
  }

  claim if succeeds { is_exact(entries, result) }

  current = Register.after(entries)
  first = checks.existing_design(current, chosen)
  second_id = other else return in_order(entries, first, none)
  second = checks.existing_design(current, second_id)
  if first.id == second.id { fail calls.invalid("Choose two different designs.") }
  if first.rank() < second.rank() {
    in_order(entries, first, second)
  } else {
    in_order(entries, second, first)
  }
}

fn in_order(entries: [Entry], earlier: Design, later: Design?) -> Comparison {
  claim result.earlier == earlier and result.later == later and is_exact(entries, result)

  version = later?.version() else entries.size
  (start, end) = (Register.after(entries[..earlier.version()]), Register.after(entries[..version]))
  shared_bands = earlier.bands.filter(band => later?.bands.has(band) else true)
  Comparison {
    building: end.details,
    earlier,
    later,
    last_entry: entries[version - 1].stamp,
    shared_bands,
    shifts: shifts.between(start, end, shared_bands),
  }
}

// ## Out of date
// In each of these, `shown` is the register that's taken as the present, which may be a past one.

pub data ListedDesign { design: Design, is_out_of_date: Bool }

// The designs in their order. That's the order of their points, so one replay serves them all.
pub fn listed(entries: [Entry], shown: Register) -> List<ListedDesign> {
  var used = Register(), found = List<ListedDesign>()
  for design in shown.designs.sorted_by(it => it.rank()) {
    for next in entries[used.version..design.version()] { used.apply(next) }
    found.push(ListedDesign { design, is_out_of_date: has_changed(used, shown, design.bands) })
  }

  found
}

pub fn is_out_of_date(entries: [Entry], shown: Register, design: Design) -> Bool {
  has_changed(Register.after(entries[..design.version()]), shown, design.bands)
}

pub fn is_last_out_of_date(entries: [Entry], shown: Register) -> Bool {
  last = shown.designs.filter(it => it.withdrawal is none).max_by(it => it.rank()) else return false
  is_out_of_date(entries, shown, last)
}

fn has_changed(used: Register, shown: Register, bands: [Band]) -> Bool {
  not shifts.between(used, shown, bands).changed.is_empty()
}
