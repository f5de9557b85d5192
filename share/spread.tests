expect Spread.of([]) is none
expect Spread.of([4.5]) == Spread { count: 1, low: 4.5, median: 4.5, high: 4.5 }
expect Spread.of([30, 3, 4]) == Spread { count: 3, low: 3, median: 4, high: 30 }
expect Spread.of([9, 3, -1, 4]) == Spread { count: 4, low: -1, median: 3.5, high: 9 }

// A median that falls between two tenths is rounded up.
expect Spread.of([3.1, 3.2])?.median == 3.2

test "at least half of the losses are on each side of the median" (tenths: List<i16>) {
  losses = tenths.map(it => Db.units(it))
  spread = Spread.of(losses) else return
  expect losses.count(loss => loss <= spread.median) * 2 >= losses.size
  expect losses.count(loss => loss >= spread.median) * 2 >= losses.size
}

test "a loss is odd if it's negative, or over 5 dB from the median of three or more" {
  three = Spread { count: 3, low: 0, median: 10, high: 20 }
  expect three.is_odd(each(4.9, 15.1))
  expect not three.is_odd(5) and not three.is_odd(15)

  two = Spread { ..three, count: 2 }
  expect not two.is_odd(20) and not two.is_odd(0) and two.is_odd(-0.1)
}
