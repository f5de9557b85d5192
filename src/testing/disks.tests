// Restarting the server on other data: a backup, or what an earlier release saved.
import server/scenarios { kill, main_host, move_clock, start }
import ./mills { Survey }
import ./team { signed_in }

pub type Backup = Map<Text, List<u8>>

pub fn back_up() -> Backup {
  kill()
  backup = main_host().edit_disk(disk => copy disk.files)
  start([])
  backup
}

pub fn restore(backup: Backup) {
  kill()
  main_host().edit_disk(disk => { disk.files = copy backup })
  start([])
}

// Every scene uses the same idempotency keys, so start late enough for the saved ones to have
// expired.
pub fn start_on(files: [(Str, [u8])], days_on: Int) {
  kill()
  main_host().edit_disk(disk => {
    disk.files = Map.of(files, ((name, bytes)) => ("data/{name}", concat([bytes])))
  })

  move_clock(24h * days_on)
  start([])
}

// ## test/old_data
// An earlier release saved this, in a scene of its own. That release didn't record who sent an
// invitation, and took text that can't be seen.
//
// The data has what `Survey()` leaves, and then:
// - Liz has joined as a lead. Max is invited as a lead, and Mia as a surveyor.
// - Entry 7 is Sam's pair 4 on the brick, whose place is U+200B.
// - Entry 8 is Lena's figure of 14 dB for the brick at 5 GHz, whose reason is U+200B.
// - There's a second building, whose name is U+200B.

// The files are without the zeros that the store pads them with.
const saved_files = embed "../../test/old_data/"

pub const maxs_code = "89e04dffaa30bb5088e72b7a14ecd7an"
pub const mias_code = "8f90ef520ed7a893c5213021df456ecn"
pub const nameless_building = "0668a13e104d186fc6d6137996eb932b"

// Replaces all of the scene's data, two days after it was saved, and returns Mill House.
pub fn start_on_old_data() -> Survey {
  start_on(saved_files, days_on: 2)
  building = "0668a13e0b2c982c3fbbbc3c3470bd69"
  Survey { lena: signed_in("Lena"), sam: signed_in("Sam"), building }
}
