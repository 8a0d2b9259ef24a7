// Laws about one writer's log, whatever its logger and its flash do.

import ../celllog { Sample, Settings, Writer }
import ../src/page {
  Mark, count_in, holds, mark_in, min_size, samples_of_page, settings_in, size_of_page,
}
import ../src/reader {
  Past, is_all_pages, is_hole_between, no_past, page_joins, past_after, salvage_of, samples_in,
}
import ../src/rounding { all_keep_rules }
import ../src/writer { first_refused, next_mark }
import ./replaying { replay, salvage }

part proofs/logging

// What a logger does with a writer. Its save may fail, whether or not it has stored the page, and
// may leave erased bytes after a page.
pub data Call { action: Action, save: Save, padding: u16 }
pub type Action = add(Sample) | flush
pub type Save = stores | refuses | stores_and_fails

data FlashBusy {}

fn Call.report(self) {
  if @save != :stores { fail FlashBusy {} }
}

// A logger's memory doesn't grow, however long it runs.
pub fn log_in_fixed_memory(edit writer: Writer, calls: [Call]) {
  claim never allocates
  claim terminates

  for call in calls {
    match call.action {
      :add(reading) => writer.add(reading, _ => call.report()) catch _ {}
      :flush => writer.flush(_ => call.report()) catch _ {}
    }
  }
}

// A page that was passed to `save`. Its samples have the numbers from the start up to the end, if
// they're counted from zero, and each hole takes a number too.
pub data NumberedPage { bytes: List<u8>, start_number: Int, end_number: Int }

pub data Outcome {
  accepted: List<Sample>,
  unsaved: u16,
  // How many of the accepted samples reached the flash.
  stored: Int,
  // The first accepted sample that followed refused ones, and didn't have the time of the first.
  first_hole: Int?,
  pages: List<NumberedPage>,
  replayed: List<Sample>,
  has_report: Bool,
}

// Whatever a logger does, and wherever it stops, its flash replays each sample that reached it
// once, in order and within the rules.
pub fn log_and_replay(settings: Settings, page_size: Int, calls: [Call]) -> Outcome {
  claim succeeds == (min_size(settings.cell_count) <= page_size <= 65_536)
  claim if succeeds {
    0 <= result.accepted.size - result.unsaved <= result.stored <= result.accepted.size
      and all_keep_rules(settings, result.accepted[..result.stored], result.replayed)
  }

  // There's a report just if the logger dropped samples, and a later one reached the flash.
  claim if succeeds {
    result.has_report == (result.first_hole is some(at) and at < result.stored)
  }

  // Only a save that stores its page and fails can put one of the last `unsaved` there.
  claim if succeeds and calls.all(call => call.save != :stores_and_fails) {
    result.replayed.size + result.unsaved == result.accepted.size
  }

  // No page spills into the next one's flash, and each has the logger's own settings.
  claim if succeeds { all_suit(result.pages, settings, page_size) }

  // Any two pages with samples between them show a hole, unless the numbers have wrapped around.
  claim if succeeds {
    every earlier in result.pages {
      every later in result.pages {
        if earlier.end_number < later.start_number < earlier.start_number + (1 << 32) {
          is_hole_between(earlier.bytes, later.bytes)
        }
      }
    }
  }

  // If no save fails, every sample for this pack is accepted, and a last flush leaves none unsaved.
  claim if succeeds and calls.all(call => call.save == :stores) {
    result.accepted == calls.flat_map(call => added_in(call, settings)) and not result.has_report
  }

  claim if succeeds
      and calls.last() is some(call)
      and call.action is :flush
      and call.save == :stores {
    result.unsaved == 0
  }

  var logger = Logger { settings, page_size, writer: Writer.new(settings, page_size) }
  for at, call in calls {
    invariant logger.settings == settings and logger.page_size == page_size
    invariant if calls[..at].all(each => each.save != :stores_and_fails) { logger.copied() == 0 }
    invariant if calls[..at].all(each => each.save == :stores) {
      logger.accepted == calls[..at].flat_map(each => added_in(each, settings))
        and logger.refused is none
        and logger.first_hole is none
    }

    invariant if at > 0 and calls[at - 1].action is :flush and calls[at - 1].save == :stores {
      logger.writer.unsaved == 0
    }

    match call.action {
      :add(reading) => logger.add(reading, call)
      :flush => logger.flush(call)
    }
  }

  var has_report = false
  _ = replay(logger.flash.bytes) catch _ { has_report = true }
  Outcome {
    accepted: logger.accepted,
    unsaved: logger.writer.unsaved,
    stored: logger.flash.stored,
    first_hole: logger.first_hole,
    pages: logger.flash.pages,
    replayed: salvage(logger.flash.bytes),
    has_report,
  }
}

spec fn all_suit(pages: [NumberedPage], settings: Settings, page_size: Int) -> Bool {
  every page in pages {
    size_of_page(page.bytes) == page.bytes.size
      and page.bytes.size <= page_size
      and settings_in(page.bytes) == settings
  }
}

// The sample that a call adds, if it has one for this pack.
spec fn added_in(call: Call, settings: Settings) -> [Sample] {
  if call.action is :add(reading) and reading.voltages_mv.size == settings.cell_count {
    [reading]
  } else {
    []
  }
}
