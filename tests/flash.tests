// Helpers for tests of flash that fails, and of what a reader then says.

import celllog { Damaged, Reader, Sample, Settings, Writer }

pub const two_cells = Settings { cell_count: 2, cutoff_mv: 3000 }

pub type Save = stores | refuses | stores_and_fails

data TimedOut {}

// A writer, and each page that has reached its flash.
pub type Logger { pub writer: Writer, pub pages: List<List<u8>> = [] }

pub fn Logger.new() -> Logger { Logger { writer: Writer.new(two_cells) } }

// Adds a sample at each time from `first` to `last`.
pub fn Logger.add(edit self, first: Int, last: Int, voltages_mv: [u16?]) {
  for time in first..=last {
    sample = Sample { time, current_ma: 5000, voltages_mv }
    @writer.add(sample, page => @pages.push(copy page))
  }
}

pub fn Logger.flush(edit self, save: Save = :stores) {
  @writer.flush(page => store(edit @pages, page, save)) catch TimedOut(_) {}
}

fn store(edit pages: List<List<u8>>, page: [u8], save: Save) {
  if save != :refuses { pages.push(copy page) }
  if save != :stores { fail TimedOut {} }
}

pub fn flipped(page: [u8]) -> List<u8> {
  var damaged = copy page
  damaged[page.size / 2] ^= 1
  damaged
}

pub fn erased(size: Size) -> List<u8> { List.filled(size, u8(0xff)) }

// One answer from `reader.next`: a sample's time, or a report.
pub type Answer = time(Int) | report(Damaged)

pub fn answers(log: [u8]) -> List<Answer> {
  var reader = Reader.new(log), given = List<Answer>()
  loop {
    next = reader.next() catch damage {
      expect reader.settings() is none
      given.push(:report(damage))
      continue
    }

    given.push(:time(next?.time else return given))
  }
}

pub fn times(first: Int, last: Int) -> List<Answer> {
  List<Answer>.filled_by(last + 1 - first, at => :time(first + at))
}

pub fn report(start: Size, size: Size) -> List<Answer> {
  [:report(Damaged { start, end: start + size })]
}
