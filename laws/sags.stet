// Laws about when a cell's sag stays as it is. They name versions by their numbers, and not by what
// src/version.stet says of them, so that a slip there can't let a version off.

import ../celllog { Sample }
import ../src/band { is_near }
import ../src/model { Model, Shift }
import ../src/stray { reads_trusted }

// A sample as a model of the pack meets it, either in a page's header or after other samples.
pub data Seen { sample: Sample, starts_page: Bool, shift: Shift, predicted: List<u16> }

// Once the bike has stopped, no sag changes while the current stays within 250 mA of a steady
// value, whatever the voltages do and wherever pages end. A stop is known within 64 samples, and at
// once if it's sudden or a page starts.
pub fn stand_still(
  take model: Model,
  steady_ma: Int,
  stopping: [Seen],
  parked: [Seen],
  cell: Size,
) -> Bool {
  proved require model.version > 1 and cell < model.cells.size <= 255
  proved require all_steady(stopping, steady_ma, model.cells.size)
    and all_steady(parked, steady_ma, model.cells.size)
  proved require stopping.size >= 64
    or (stopping.first() is some(first)
      and (first.starts_page or model.is_jump_to(first.sample.current_ma)))
  claim result

  spec is_at_once = stopping.size < 64
  for at, seen in stopping {
    invariant if at == 0 {
      model == old model
    } else if is_at_once {
      model.settling(steady_ma) == 0
    } else {
      model.settling(steady_ma) <= max(0, 64 - at)
    }

    see(edit model, seen)
  }

  stopped = model
  for seen in parked {
    invariant model.settling(steady_ma) == 0 and model.stored_sag(cell) == stopped.stored_sag(cell)

    see(edit model, seen)
  }

  sag_of(model, cell) == sag_of(stopped, cell)
}

spec fn all_steady(samples: [Seen], steady_ma: Int, cell_count: Int) -> Bool {
  every seen in samples {
    is_near(seen.sample.current_ma, steady_ma)
      and seen.sample.voltages_mv.size == cell_count
      and seen.predicted.size == cell_count
  }
}

// A cell's sag never changes while its readings are missing or stray, nor with the reading that
// comes next, whatever the load and the other cells do and wherever pages end.
pub fn lose_readings(take model: Model, samples: [Seen], cell: Size) -> Bool {
  proved require model.version > 2 and cell < model.cells.size <= 255
  proved require every seen in samples {
    seen.sample.voltages_mv.size == model.cells.size and seen.predicted.size == model.cells.size
  }

  // Of any two readings in a row, one is missing or stray. So is the first.
  proved require every at, seen in samples {
    if reads_trusted(seen.sample.voltages_mv[cell], model.cutoff_mv) {
      at > 0 and not reads_trusted(samples[at - 1].sample.voltages_mv[cell], model.cutoff_mv)
    }
  }

  claim result

  before = model
  for at, seen in samples {
    invariant model.stored_sag(cell) == before.stored_sag(cell)
    invariant if at > 0 {
      model.has_trusted(cell)
        == reads_trusted(samples[at - 1].sample.voltages_mv[cell], model.cutoff_mv)
    }

    see(edit model, seen)
  }

  sag_of(model, cell) == sag_of(before, cell)
}

// Returns the sag that `fit` would give for a cell, even while it's missing. `fit` gives none for a
// missing cell, and doesn't look at the voltages otherwise, so it's told that each one reads 0.
fn sag_of(model: Model, cell: Size) -> Int? {
  require model.cells.size <= 255

  model.fit(cell, List<u16?>.filled(model.cells.size, 0))?.sag_micro_ohms
}

fn see(edit model: Model, seen: Seen) {
  if seen.starts_page {
    before = model
    model.start_page(seen.sample, cell => before.stored_sag(cell))
  } else {
    model.learn(seen.sample.current_ma, seen.shift, seen.predicted, seen.sample.voltages_mv)
  }
}
