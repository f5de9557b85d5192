// The difference between two designs, or between one and the present.
import calls
import ../share/readings { Band }
import ./checks
import ./entry { BuildingDetails, DesignId, Entry, Stamp }
import ./register { Design, Register }
import ./shifts { Shifts }

// `later` is none for the present. Only the designs have anything from after `last_entry`, so even
// `building` is as it then stood.
pub data Comparison {
  building: BuildingDetails,
  earlier: Design,
  later: Design?,
  last_entry: Stamp,
  shared_bands: List<Band>,
  shifts: Shifts,
}

// Compares `chosen` with `other`, or with the present if that's none.
pub fn of(entries: [Entry], chosen: DesignId, other: DesignId?) -> Comparison {
  current = Register.after(entries)
  first = checks.existing_design(current, chosen)
  second_id = other else return in_order(entries, first, none)
  second = checks.existing_design(current, second_id)
  if first.id == second.id { fail calls.invalid("Choose two different designs.") }
  if first.rank() < second.rank() {
    in_order(entries, first, second)
  } else {
    in_order(entries, second, first)
  }
}

fn in_order(entries: [Entry], earlier: Design, later: Design?) -> Comparison {
  version = later?.version() else entries.size
  (start, end) = (Register.after(entries[..earlier.version()]), Register.after(entries[..version]))
  shared_bands = earlier.bands.filter(band => later?.bands.has(band) else true)
  Comparison {
    building: end.details,
    earlier,
    later,
    last_entry: entries[version - 1].stamp,
    shared_bands,
    shifts: shifts.between(start, end, shared_bands),
  }
}
