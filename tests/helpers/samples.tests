// Made-up samples.

import celllog { Sample, Settings }
import random

pub const two_cells = Settings { cell_count: 2, cutoff_mv: 3000 }

// Two readings of two cells. The first cell is the lower in A, and the second in B.
pub const a: List<u16?> = [3500, 3600]
pub const b: List<u16?> = [3600, 3500]

// Returns a sample for each time from `first` to `last`.
pub fn drawing(current_ma: i32, first: Int, last: Int, voltages_mv: [u16?]) -> List<Sample> {
  List.filled_by(last - first + 1, at => Sample { time: first + at, current_ma, voltages_mv })
}

pub fn loaded(first: Int, last: Int, voltages_mv: [u16?]) -> List<Sample> {
  drawing(5000, first, last, voltages_mv)
}

pub fn resting(first: Int, last: Int, voltages_mv: [u16?]) -> List<Sample> {
  drawing(0, first, last, voltages_mv)
}

// A sample that draws 2 A at even times, and 12 A at odd ones.
pub fn in_turn(time: Int, voltages_mv: [u16?] = a) -> Sample {
  Sample { time, current_ma: if time % 2 == 0 { 2000 } else { 12_000 }, voltages_mv }
}

// A sample of cells that sag by this many mV/A.
pub fn sagging(time: Int, amps: Int, sags: [Int]) -> Sample {
  voltages_mv = List<u16?>.filled_by(sags.size, cell => u16(3900 - sags[cell] * amps))
  Sample { time, current_ma: i32(1000 * amps), voltages_mv }
}

// Sixty samples at changing loads, in which one wire or all of them keep going bad and mending.
pub fn rough_road(edit rng: random.Rng, first_time: Int, sags: [Int]) -> List<Sample> {
  var is_bad = List.filled_by(sags.size, _ => rng.below(3) == 0), amps = 0
  List.filled_by(60, at => {
    match rng.below(8) {
      0 => is_bad.fill(rng.below(2) == 0)
      1 | 2 | 3 => is_bad[rng.below(sags.size)] = rng.below(2) == 0
      else => {}
    }

    if rng.below(3) > 0 { amps = rng.between(1, 15) }
    var sample = sagging(first_time + at, amps, sags)
    for cell, edit voltage in sample.voltages_mv {
      if is_bad[cell] { voltage = [none, none, some(u16(0)), 40, 749][rng.below(5)] }
    }

    sample
  })
}

// Cells that jostle around a cutoff of 3000 mV, on sensors that come and go.
pub fn jostling(cell_count: Size, sample_count: Size, seed: Int = 1) -> List<Sample> {
  var rng = random.new(seed)
  List.filled_by(sample_count, time => Sample {
    time,
    current_ma: i32(rng.between(-500, 500)),
    voltages_mv: List<u16?>.filled_by(cell_count, _ => {
      if rng.below(10) == 0 { none } else { u16(rng.between(2994, 3012)) }
    }),
  })
}
