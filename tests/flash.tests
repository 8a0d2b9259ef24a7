// Helpers for tests of flash that fails, and of what a reader then says.

import celllog { Damaged, Reader, Sample, Settings, Writer }

pub const two_cells = Settings { cell_count: 2, cutoff_mv: 3000 }

pub type Save = stores | refuses | stores_and_fails

pub data TimedOut {}

// A writer, and each page that has reached its flash.
pub type Logger { pub writer: Writer, pub pages: List<List<u8>> = [] }

pub fn Logger.new() -> Logger { Logger { writer: Writer.new(two_cells) } }

// Adds a sample at each time from `first` to `last`.
pub fn Logger.add(edit self, first: Int, last: Int, voltages_mv: [u16?]) {
  for time in first..=last {
    sample = Sample { time, current_ma: 5000, voltages_mv }
    @writer.add(sample, page => @pages.push(copy page))
  }
}

pub fn Logger.add_all(edit self, samples: [Sample]) {
  for sample in samples { @writer.add(sample, page => @pages.push(copy page)) }
}

pub fn Logger.flush(edit self, save: Save = :stores) {
  @writer.flush(page => store(edit @pages, page, save)) catch TimedOut(_) {}
}

pub fn store(edit pages: List<List<u8>>, page: [u8], save: Save) {
  if save != :refuses { pages.push(copy page) }
  if save != :stores { fail TimedOut {} }
}

// Returns the pages of times 0 to 2, 3 to 5 and 6 to 8. The middle one has the ride's cutoff.
pub fn three_pages() -> [List<u8>; 3] {
  var logger = Logger.new()
  logger.add(0, 2, [3500, 3600])
  logger.flush()
  logger.add(3, 5, [3100, 2950])
  logger.flush()
  logger.add(6, 8, [3500, 3600])
  logger.flush()
  [logger.pages[0], logger.pages[1], logger.pages[2]]
}

pub fn flipped(page: [u8]) -> List<u8> {
  var damaged = copy page
  damaged[page.size / 2] ^= 1
  damaged
}

pub fn erased(size: Size) -> List<u8> { List.filled(size, u8(0xff)) }

// One answer from `reader.next`: a sample's time, or a report.
pub type Answer = time(Int) | report(Damaged)

pub fn answers(log: [u8]) -> List<Answer> {
  var reader = Reader.new(log), given = List<Answer>()
  loop {
    next = reader.next() catch damage {
      expect reader.settings() is none
      given.push(:report(damage))
      continue
    }

    given.push(:time(next?.time else return given))
  }
}

pub fn times(first: Int, last: Int) -> List<Answer> {
  List<Answer>.filled_by(last + 1 - first, at => :time(first + at))
}

pub fn report(start: Size, size: Size) -> List<Answer> {
  [:report(Damaged { start, end: start + size })]
}

pub type Call = add(Save) | flush(Save) | restart

// What becomes of a page after it's stored.
pub type Fate = kept | padded | flipped | torn | erased | left_out

// A page in flash, with the times of its first and last samples, and of its writer's first.
pub data Stored { bytes: List<u8>, first: Int, last: Int, restarted_at: Int, fate: Fate }

// Makes these calls, in pages so small that they often fill. Each new sample has the next time, so
// the times say what a page has without reading it. A refused sample is added again, unless `drops`
// says to drop it. Those and the fates are given out in turn.
pub fn stored_by(
  calls: [Call],
  fates: [Fate],
  drops: [Bool] = [],
  page_size: Int = 64,
) -> List<Stored> {
  var writer = Writer.new(two_cells, page_size), stored = List<Stored>()
  var time = 0, accepted_at = -1, restarted_at = 0
  for at, call in calls {
    (first, last) = (accepted_at + 1 - writer.unsaved, accepted_at)
    var pages = List<List<u8>>()
    match call {
      :add(save) => {
        sample = Sample { time, current_ma: 5000, voltages_mv: [3500, u16(3490 + time * 7 % 20)] }
        {
          writer.add(sample, page => store(edit pages, page, save))
          (accepted_at, time) = (time, time + 1)
        } catch TimedOut(_) {
          if not drops.is_empty() and drops[at % drops.size] { time += 1 }
        }
      }
      :flush(save) => writer.flush(page => store(edit pages, page, save)) catch TimedOut(_) {}
      :restart => (writer, restarted_at) = (Writer.new(two_cells, page_size), time)
    }

    for bytes in pages {
      fate = if fates.is_empty() { Fate.kept } else { fates[stored.size % fates.size] }
      stored.push(Stored { bytes, first, last, restarted_at, fate })
    }
  }

  stored
}

pub fn Stored.is_good(self) -> Bool { @fate is :kept | :padded }

// Returns what's left of the page.
pub fn Stored.remains(self) -> List<u8> {
  match @fate {
    :kept => @bytes
    :padded => @bytes + erased(7)
    :flipped => flipped(@bytes)
    :torn => copy @bytes[..@bytes.size / 2]
    :erased => erased(@bytes.size)
    :left_out => []
  }
}
