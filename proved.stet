// Laws about the calls that a logger and a repairer make. This file is only here for its proofs.

import ./celllog { Ride, Sample, Settings, Writer }
import ./src/ride { describes, has_cell_below }
import ./src/rounding { all_keep_rules, keeps_rules }
import ./src/sample { names_lowest }

// What a logger does with a writer. Its save may fail, as it does when the flash is busy.
pub data Call { action: Action, is_flash_busy: Bool }
pub type Action = add(Sample) | flush

data FlashBusy {}

fn Call.reach_flash(self) {
  if @is_flash_busy { fail FlashBusy {} }
}

// A logger's memory doesn't grow, however long it runs.
pub fn log_in_fixed_memory(edit writer: Writer, calls: [Call]) {
  claim never allocates
  claim terminates

  for call in calls {
    match call.action {
      :add(reading) => writer.add(reading, _ => call.reach_flash()) catch _ {}
      :flush => writer.flush(_ => call.reach_flash()) catch _ {}
    }
  }
}

// What a Ride says of the samples that it was given.
pub fn ride_of(cutoff_mv: u16, samples: [Sample]) -> Ride {
  claim sums_up(result, cutoff_mv, samples)

  var summary = Ride.new(cutoff_mv)
  for at, reading in samples {
    invariant summary.cutoff_mv == cutoff_mv and sums_up(summary, cutoff_mv, samples[..at])

    summary.add(reading)
  }

  summary
}

spec fn sums_up(summary: Ride, cutoff_mv: u16, samples: [Sample]) -> Bool {
  (every cell: Size {
    summary.times_lowest(cell) == samples.count(each => names_lowest(each.voltages_mv, cell))
  })
    and if samples.find_where(each => has_cell_below(each, cutoff_mv)) is some(first) {
      summary.first_cutoff is some(cutoff) and describes(cutoff, samples[first])
    } else {
      summary.first_cutoff is none
    }
}

// A replayed ride blames the same cell as the sensors did, and for the same reasons.
pub fn compare_rides(settings: Settings, measured: [Sample], logged: [Sample]) -> Bool {
  proved require all_keep_rules(settings, measured, logged)
  claim result

  var real = Ride.new(settings.cutoff_mv), replayed = Ride.new(settings.cutoff_mv)
  for at, reading in measured {
    invariant real.cutoff_mv == settings.cutoff_mv and replayed.cutoff_mv == settings.cutoff_mv
    invariant real.first_cutoff == replayed.first_cutoff
    invariant every cell: Size { real.times_lowest(cell) == replayed.times_lowest(cell) }

    proof looks_the_same(settings, reading, logged[at])
    real.add(reading)
    replayed.add(logged[at])
  }

  real.first_cutoff == replayed.first_cutoff and real.limiting_cell() == replayed.limiting_cell()
}

proof fn looks_the_same(settings: Settings, measured: Sample, logged: Sample) {
  require keeps_rules(settings, measured, logged)
  claim logged.time == measured.time
  claim has_cell_below(logged, settings.cutoff_mv) == has_cell_below(measured, settings.cutoff_mv)
  claim every cell: Size {
    names_lowest(logged.voltages_mv, cell) == names_lowest(measured.voltages_mv, cell)
  }
}
