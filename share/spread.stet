// How a wall's measured losses are spread.
import ./readings { Db }

pub data Spread { count: Int, low: Db, median: Db, high: Db }

// The median is used, and not the mean, since one bad pair hardly moves it.
pub fn Spread.of(losses: [Db]) -> Spread? {
  claim (result is none) == losses.is_empty()
  claim if result is some(spread) {
    spread.count == losses.size
      and losses.has(spread.low)
      and losses.has(spread.high)
      and spread.low <= spread.median <= spread.high
      and every loss in losses { spread.low <= loss <= spread.high }
  }

  // At least half of the losses are on each side of the median.
  claim if result is some(spread) {
    losses.count(loss => loss <= spread.median) * 2 >= losses.size
      and losses.count(loss => loss >= spread.median) * 2 >= losses.size
  }

  // Between two middle values it's halfway, with a half of a tenth rounded up.
  claim if result is some(spread) {
    ordered = losses.sorted()
    middles = ordered[(losses.size - 1) / 2].units + ordered[losses.size / 2].units
    0 <= 2 * spread.median.units - middles <= 1
  }

  if losses.is_empty() { return none }
  (sorted, count) = (losses.sorted(), losses.size)
  (lower, upper) = (sorted[(count - 1) / 2], sorted[count / 2])
  median = lower + Db.units(((upper - lower).units + 1) / 2)
  Spread { count, low: sorted[0], median, high: sorted[count - 1] }
}

pub const odd_distance: Db = 5

// This only draws the lead's eye to a pair, which counts until they set it aside. Of just two pairs
// that disagree, neither is the odd one.
pub fn Spread.is_odd(self, loss: Db) -> Bool {
  loss < 0 or (@count >= 3 and (loss - @median).abs() > odd_distance)
}
