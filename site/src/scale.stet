// The axis of a plot of losses.
import ../../share/readings { Db }
import ../../src/summary { BandSummary }

// These are whole decibels.
pub data Scale { low: Int, high: Int, step: Int }

// The scale takes in 0 and every value, and has a round number at each end.
pub fn Scale.around(values: [Db]) -> Scale {
  least = min(0, (values.min() else 0).to_int(:floor))
  most = max(1, (values.max() else 0).to_int(:ceiling))
  step = [1, 2, 5, 10, 20].first_where(it => most - least <= it * 7) else 50
  Scale { low: least.floor_div(step) * step, high: most.ceil_div(step) * step, step }
}

pub fn Scale.for_bands(bands: [BandSummary]) -> Scale {
  Scale.around(
    bands.flat_map(band => band.losses + band.aside_losses)
      + bands.filter_map(band => band.adopted?.loss)
  )
}

pub fn Scale.ticks(self) -> List<Int> {
  List.filled_by((@high - @low) / @step + 1, i => @low + i * @step)
}

// How far along the axis a value is.
pub fn Scale.percent(self, value: Db) -> F64 { (F64(value) - F64(@low)) * 100 / F64(@high - @low) }

expect Scale.around([]) == Scale { low: 0, high: 1, step: 1 }
expect Scale.around([10, 19]).ticks() == [0, 5, 10, 15, 20]
expect Scale.around([-0.5, 7.1]).ticks() == [-2, 0, 2, 4, 6, 8]
expect Scale.around([-0.5, 7.1]).percent(3) == 50
