// What a surveyor measures.

// Decibels, in exact tenths.
pub type Db = Decimal(1)

// A signal's strength, in dBm.
pub type Level = Db where -120 <= it <= 0, "Enter a level from -120 to 0 dBm, such as -42.5."

pub table Band | label: Str {
  ghz_2_4      | "2.4 GHz"
  ghz_5        | "5 GHz"
  ghz_6        | "6 GHz"
}

pub type Place = Text
  where has_words(it) and it.char_count() <= 80, "Say where you measured, in up to 80 characters."

pub type Remark = Text where it.char_count() <= 300, "Keep this to 300 characters."

// One signal, measured on the transmitter's side of a wall and then on the other.
pub data Reading { band: Band, near: Level, far: Level, place: Place, note: Remark = "" }

pub fn Reading.loss(self) -> Db {
  claim @far + result == @near

  loss_between(@near, @far)
}

pub fn loss_between(near: Level, far: Level) -> Db { near - far }

// Unlike `is_blank`, this lets a zero-width space through. Saved entries are read by it, so it
// can't be made stricter. src/text_rules.stet asks more of a new entry.
pub fn has_words(text: Str) -> Bool { text.chars.any(c => not c.is_space()) }
