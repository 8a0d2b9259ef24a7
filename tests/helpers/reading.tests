// Reads logs, and keeps what the reader says.

import celllog { Damaged, Reader, Sample }

pub fn replay(log: [u8]) -> List<Sample> {
  var reader = Reader.new(log), samples = List<Sample>()
  while reader.next() is some(sample) { samples.push(sample) }
  samples
}

// One answer from `reader.next`: a sample's time, or a report.
pub type Answer = time(Int) | report(Damaged)

pub fn answers(log: [u8]) -> List<Answer> {
  var reader = Reader.new(log), given = List<Answer>()
  loop {
    next = reader.next() catch damage {
      expect reader.settings() is none
      given.push(:report(damage))
      continue
    }

    given.push(:time(next?.time else return given))
  }
}

pub fn times(first: Int, last: Int) -> List<Answer> {
  List<Answer>.filled_by(last + 1 - first, at => :time(first + at))
}

pub fn report(start: Size, size: Size) -> List<Answer> {
  [:report(Damaged { start, end: start + size })]
}
