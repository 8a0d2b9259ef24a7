// Writes logs, to flash whose saves may fail.

import celllog { Sample, Settings, Writer }
import ./samples { two_cells }

pub type Save = stores | refuses | stores_and_fails

pub data TimedOut {}

// A writer, and each page that has reached its flash.
pub type Logger { pub writer: Writer, pub pages: List<List<u8>> = [] }

pub fn Logger.new() -> Logger { Logger { writer: Writer.new(two_cells) } }

// Adds a sample at each time from `first` to `last`.
pub fn Logger.add(edit self, first: Int, last: Int, voltages_mv: [u16?]) {
  for time in first..=last {
    sample = Sample { time, current_ma: 5000, voltages_mv }
    @writer.add(sample, page => @pages.push(copy page))
  }
}

pub fn Logger.add_all(edit self, samples: [Sample]) {
  for sample in samples { @writer.add(sample, page => @pages.push(copy page)) }
}

pub fn Logger.flush(edit self, save: Save = :stores) {
  @writer.flush(page => store(edit @pages, page, save)) catch TimedOut(_) {}
}

pub fn store(edit pages: List<List<u8>>, page: [u8], save: Save) {
  if save != :refuses { pages.push(copy page) }
  if save != :stores { fail TimedOut {} }
}

pub fn pages_of(settings: Settings, samples: [Sample], page_size: Int = 1024) -> List<List<u8>> {
  var writer = Writer.new(settings, page_size), pages = List<List<u8>>()
  for sample in samples { writer.add(sample, page => pages.push(copy page)) }
  writer.flush(page => pages.push(copy page))
  expect pages.all(page => page.size <= page_size)
  pages
}

pub fn log_of(settings: Settings, samples: [Sample], page_size: Int = 1024) -> List<u8> {
  pages_of(settings, samples, page_size).join([])
}

// Logs each of these in a page of its own.
pub fn paged(groups: [List<Sample>]) -> List<List<u8>> {
  var logger = Logger.new()
  for samples in groups {
    logger.add_all(samples)
    logger.flush()
  }

  logger.pages
}

// Returns the pages of times 0 to 2, 3 to 5 and 6 to 8. The middle one has the ride's cutoff.
pub fn three_pages() -> [List<u8>; 3] {
  var logger = Logger.new()
  logger.add(0, 2, [3500, 3600])
  logger.flush()
  logger.add(3, 5, [3100, 2950])
  logger.flush()
  logger.add(6, 8, [3500, 3600])
  logger.flush()
  [logger.pages[0], logger.pages[1], logger.pages[2]]
}
