// Laws about the calls that a logger and a repairer make. This file is only here for its proofs.

import ./celllog { Reader, Ride, Sample, Settings, Writer }
import ./src/page { Mark, holds, min_size, settings_in }
import ./src/reader { erased_is_empty, logs_join, salvage_of, samples_in }
import ./src/ride { describes, has_cell_below }
import ./src/rounding { all_keep_rules, keeps_rules }
import ./src/sample { names_lowest }
import ./src/writer { next_mark }

// What a logger does with a writer. Its save may fail, as it does when the flash is busy, and may
// leave erased bytes after a page.
pub data Call { action: Action, is_flash_busy: Bool, padding: u16 }
pub type Action = add(Sample) | flush

data FlashBusy {}

fn Call.reach_flash(self) {
  if @is_flash_busy { fail FlashBusy {} }
}

// A logger's memory doesn't grow, however long it runs.
pub fn log_in_fixed_memory(edit writer: Writer, calls: [Call]) {
  claim never allocates
  claim terminates

  for call in calls {
    match call.action {
      :add(reading) => writer.add(reading, _ => call.reach_flash()) catch _ {}
      :flush => writer.flush(_ => call.reach_flash()) catch _ {}
    }
  }
}

pub data Outcome {
  accepted: List<Sample>,
  unsaved: u16,
  pages: List<List<u8>>,
  replayed: List<Sample>,
}

// Whatever a logger does, and wherever it stops, its flash replays with no damage. That gives each
// sample that it accepted once, in order and within the rules, but for the last `unsaved` of them.
pub fn log_and_replay(settings: Settings, page_size: Int, calls: [Call]) -> Outcome {
  claim succeeds == (min_size(settings.cell_count) <= page_size <= 65_536)
  claim if succeeds {
    result.replayed.size + result.unsaved == result.accepted.size
      and all_keep_rules(settings, result.accepted[..result.replayed.size], result.replayed)
  }

  // No page spills into the next one's flash, and each has the logger's own settings.
  claim if succeeds { all_suit(result.pages, settings, page_size) }

  // If no save fails, every sample for this pack is accepted, and a last flush leaves none unsaved.
  claim if succeeds and calls.all(call => not call.is_flash_busy) {
    result.accepted == calls.flat_map(call => offered(call, settings))
  }

  claim if succeeds
      and calls.last() is some(call)
      and call.action is :flush
      and not call.is_flash_busy {
    result.unsaved == 0
  }

  var logger = Logger { settings, page_size, writer: Writer.new(settings, page_size) }
  for at, call in calls {
    invariant logger.settings == settings and logger.page_size == page_size
    invariant if calls[..at].all(each => not each.is_flash_busy) {
      logger.accepted == calls[..at].flat_map(each => offered(each, settings))
    }

    invariant if at > 0 and calls[at - 1].action is :flush and not calls[at - 1].is_flash_busy {
      logger.writer.unsaved == 0
    }

    match call.action {
      :add(reading) => logger.add(reading, call)
      :flush => logger.flush(call)
    }
  }

  Outcome {
    accepted: logger.accepted,
    unsaved: logger.writer.unsaved,
    pages: logger.pages,
    replayed: replay(logger.flash),
  }
}

spec fn all_suit(pages: [List<u8>], settings: Settings, page_size: Int) -> Bool {
  every bytes in pages { bytes.size <= page_size and settings_in(bytes) == settings }
}

spec fn offered(call: Call, settings: Settings) -> [Sample] {
  if call.action is :add(reading) and reading.voltages_mv.size == settings.cell_count {
    [reading]
  } else {
    []
  }
}

// Reading a log to its end gives all of its samples, or else reports damage.
pub fn replay(log: [u8]) -> List<Sample> {
  claim samples_in(log) == if succeeds { some(result) } else { none }

  var from = Reader.new(log), samples = List<Sample>()
  loop {
    invariant if from.remaining() is some(rest) {
      samples_in(log) == some(samples + rest)
    } else {
      samples_in(log) is none
    }

    samples.push(from.next() else return samples)
  }
}

// A reader that carries on past damage gives the samples of every good page, and no others.
pub fn salvage(log: [u8]) -> List<Sample> {
  claim if salvage_of(log) is some(samples) { result == samples }
  claim terminates

  var from = Reader.new(log), samples = List<Sample>()
  loop {
    invariant if salvage_of(log) is some(all) {
      from.salvageable() is some(rest) and all == samples + rest
    }

    decreases from.work_left()

    next = from.next() catch _ { continue }
    samples.push(next else return samples)
  }
}

// A writer, the flash that it saves to, each page that it has offered, and each sample that it has
// accepted.
type Logger {
  settings: Settings,
  page_size: Int,
  writer: Writer,
  pages: List<List<u8>> = [],
  flash: List<u8> = [],
  accepted: List<Sample> = [],
}
  claim @writer.chosen_settings() == @settings and @writer.page_size() == @page_size
  claim all_suit(@pages, @settings, @page_size)
  claim samples_in(@flash) is some(saved)
    and all_keep_rules(@settings, @accepted, saved + @writer.logged)

fn Logger.add(edit self, reading: Sample, call: Call) {
  claim @settings == old @settings
  claim @accepted == old @accepted + [reading] or @accepted == old @accepted
  claim if not call.is_flash_busy and reading.voltages_mv.size == @settings.cell_count {
    @accepted == old @accepted + [reading]
  }

  mark: ProofOnly<Mark> = proof_only(next_mark(@writer))
  unsaved = @writer.logged
  @writer.add(
    reading,
    bytes => save(edit @flash, edit @pages, bytes, call, mark, unsaved),
  ) catch _ {
    return
  }

  @accepted.push(reading)
}

fn Logger.flush(edit self, call: Call) {
  claim @settings == old @settings and @accepted == old @accepted
  claim call.is_flash_busy or @writer.unsaved == 0

  mark: ProofOnly<Mark> = proof_only(next_mark(@writer))
  unsaved = @writer.logged
  @writer.flush(bytes => save(edit @flash, edit @pages, bytes, call, mark, unsaved)) catch _ {}
}

fn save(
  edit flash: List<u8>,
  edit pages: List<List<u8>>,
  bytes: [u8],
  call: Call,
  mark: ProofOnly<Mark>,
  samples: ProofOnly<List<Sample>>,
) {
  claim pages == old pages + [bytes]
  claim fails == call.is_flash_busy
  claim if fails { flash == old flash }
  claim if succeeds and holds(bytes, mark, samples) and samples_in(old flash) is some(saved) {
    samples_in(flash) == some(saved + samples)
  }

  pages.push(copy bytes)
  call.reach_flash()
  proof if holds(bytes, mark, samples) and samples_in(flash) is not none { logs_join(flash, bytes) }

  flash.extend(bytes)
  padding = List.filled(call.padding, u8(0xff))
  proof if samples_in(flash) is not none { erased_is_empty(padding) }

  flash.extend(padding)
}

// What a Ride says of the samples that it was given.
pub fn ride_of(cutoff_mv: u16, samples: [Sample]) -> Ride {
  claim sums_up(result, cutoff_mv, samples)

  var summary = Ride.new(cutoff_mv)
  for reading in samples { summary.add(reading) }

  summary
}

spec fn sums_up(summary: Ride, cutoff_mv: u16, samples: [Sample]) -> Bool {
  (every cell: Size {
    summary.times_lowest(cell) == samples.count(each => names_lowest(each.voltages_mv, cell))
  })
    and if samples.find_where(each => has_cell_below(each, cutoff_mv)) is some(first) {
      summary.first_cutoff is some(cutoff) and describes(cutoff, samples[first])
    } else {
      summary.first_cutoff is none
    }
}

// A replayed ride blames the same cell as the sensors did, and for the same reasons.
pub fn compare_rides(settings: Settings, measured: [Sample], logged: [Sample]) -> Bool {
  proved require all_keep_rules(settings, measured, logged)
  claim result

  var real = Ride.new(settings.cutoff_mv), replayed = Ride.new(settings.cutoff_mv)
  for at, reading in measured {
    invariant every cell: Size { real.times_lowest(cell) == replayed.times_lowest(cell) }

    // A Ride sees nothing that rounding may change.
    proof looks_the_same(settings, reading, logged[at])
    real.add(reading)
    replayed.add(logged[at])
  }

  real.first_cutoff == replayed.first_cutoff and real.limiting_cell() == replayed.limiting_cell()
}

proof fn looks_the_same(settings: Settings, measured: Sample, logged: Sample) {
  require keeps_rules(settings, measured, logged)
  claim logged.time == measured.time
  claim has_cell_below(logged, settings.cutoff_mv) == has_cell_below(measured, settings.cutoff_mv)
  claim every cell: Size {
    names_lowest(logged.voltages_mv, cell) == names_lowest(measured.voltages_mv, cell)
  }
}
