// Laws about which cell a Ride blames.

import ../celllog { Ride, Sample, Settings }
import ../src/ride { describes, has_cell_below }
import ../src/rounding { all_keep_rules, keeps_rules }
import ../src/sample { names_lowest }

part proofs/rides

// What a Ride says of the samples that it was given.
pub fn ride_of(cutoff_mv: u16, samples: [Sample]) -> Ride {
  claim sums_up(result, cutoff_mv, samples)

  var summary = Ride.new(cutoff_mv)
  for reading in samples { summary.add(reading) }

  summary
}

spec fn sums_up(summary: Ride, cutoff_mv: u16, samples: [Sample]) -> Bool {
  (every cell: Size {
    summary.times_lowest(cell) == samples.count(each => names_lowest(each.voltages_mv, cell))
  })
    and if samples.find_where(each => has_cell_below(each, cutoff_mv)) is some(first) {
      summary.first_cutoff is some(cutoff) and describes(cutoff, samples[first])
    } else {
      summary.first_cutoff is none
    }
}

// A replayed ride blames the same cell as the sensors did, and for the same reasons.
pub fn compare_rides(settings: Settings, measured: [Sample], logged: [Sample]) -> Bool {
  proved require all_keep_rules(settings, measured, logged)
  claim result

  var real = Ride.new(settings.cutoff_mv), replayed = Ride.new(settings.cutoff_mv)
  for at, reading in measured {
    invariant every cell: Size { real.times_lowest(cell) == replayed.times_lowest(cell) }

    // A Ride sees nothing that rounding may change.
    proof looks_the_same(settings, reading, logged[at])
    real.add(reading)
    replayed.add(logged[at])
  }

  real.first_cutoff == replayed.first_cutoff and real.limiting_cell() == replayed.limiting_cell()
}
