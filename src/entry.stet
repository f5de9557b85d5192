// A building's register is saved as a list of entries, which only grows. Everything that a screen
// shows is worked out by going through them in order.

// A form shows the message that follows each `where`.
pub type Name = Text
  where it.chars.any(c => not c.is_space()) and it.char_count() <= 80,
    "Enter a name of up to 80 characters."

pub type Remark = Text where it.char_count() <= 300, "Keep this to 300 characters."

pub data BuildingDetails { name: Name, client: Remark = "", address: Remark = "" }

pub type Change = | building_added(details: BuildingDetails)

// The name is saved with each entry, so that the history doesn't depend on the account.
pub data Author { id: Text, name: Text }

// Who made an entry, and when. A building's entries are numbered from 1.
pub data Stamp { number: Int, author: Author, at: Moment }

pub data Entry { stamp: Stamp, change: Change }
