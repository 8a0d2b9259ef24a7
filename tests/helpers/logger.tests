// Writes logs, to flash whose saves may fail.

import celllog { Sample, Settings, Writer }
import ./samples { a, in_turn, loaded, two_cells }

pub type Save = stores | refuses | stores_and_fails

data TimedOut {}

// A writer, and each page that has reached its flash.
pub type Logger { pub writer: Writer, pub pages: List<List<u8>> = [] }

pub fn Logger.new(settings: Settings = two_cells, page_size: Int = 1024) -> Logger {
  Logger { writer: Writer.new(settings, page_size) }
}

// Returns whether the sample was accepted.
pub fn Logger.add(edit self, sample: Sample, save: Save = :stores) -> Bool {
  @writer.add(sample, page => store(edit @pages, page, save)) catch TimedOut(_) { return false }
  true
}

pub fn Logger.add_all(edit self, samples: [Sample]) {
  for sample in samples { expect @add(sample) }
}

pub fn Logger.flush(edit self, save: Save = :stores) {
  @writer.flush(page => store(edit @pages, page, save)) catch TimedOut(_) {}
}

// Flushes, and returns the whole log.
pub fn Logger.finish(edit self) -> List<u8> {
  @flush()
  @pages.join([])
}

fn store(edit pages: List<List<u8>>, page: [u8], save: Save) {
  if save != :refuses { pages.push(copy page) }
  if save != :stores { fail TimedOut {} }
}

// Logs these samples, with a flush after each time in `flushes` and at the end.
pub fn pages_of(
  settings: Settings,
  samples: [Sample],
  page_size: Int = 1024,
  flushes: [Int] = [],
) -> List<List<u8>> {
  var logger = Logger.new(settings, page_size)
  for sample in samples {
    expect logger.add(sample)
    if flushes.has(sample.time) { logger.flush() }
  }

  logger.flush()
  expect logger.pages.all(page => page.size <= page_size)
  logger.pages
}

pub fn log_of(
  settings: Settings,
  samples: [Sample],
  page_size: Int = 1024,
  flushes: [Int] = [],
) -> List<u8> {
  pages_of(settings, samples, page_size, flushes).join([])
}

// Logs each of these in a page of its own.
pub fn paged(groups: [List<Sample>]) -> List<List<u8>> {
  var logger = Logger.new()
  for samples in groups {
    logger.add_all(samples)
    logger.flush()
  }

  logger.pages
}

// Returns the pages of times 0 to 2, 3 to 5 and 6 to 8. The middle one has the ride's cutoff.
pub fn three_pages() -> [List<u8>; 3] {
  pages = paged([loaded(0, 2, a), loaded(3, 5, [3100, 2950]), loaded(6, 8, a)])
  [pages[0], pages[1], pages[2]]
}

// A ride that ends in cell 1's cutoff, during half an hour in which no page can be saved.
pub fn ride_in_outage(adds_again: Bool) -> List<List<u8>> {
  var logger = Logger.new(), refused = List<Sample>()
  for time in 0..2000 {
    if time == 1900 and adds_again { logger.add_all(refused) }

    var sample = in_turn(time)
    if 1500 <= time <= 1502 { sample.voltages_mv = [3100, 2950] }
    if time > 1502 { sample.current_ma = 0 }
    if not logger.add(sample, if 100 <= time < 1900 { :refuses } else { :stores }) {
      refused.push(sample)
    }
  }

  logger.flush()
  logger.pages
}
