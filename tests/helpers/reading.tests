// Reads logs, and keeps what the reader says.

import celllog { Damaged, Reader, Sample }
import ./sags { sags_now }

// Returns a log's samples, or fails at its first report.
pub fn replay(log: [u8]) -> List<Sample> {
  var reader = Reader.new(log), samples = List<Sample>()
  while reader.next() is some(sample) { samples.push(sample) }
  samples
}

pub type Event = sample(Sample) | report(Damaged)

// Reads a log to its end, past any damage. The functions below each keep a part of what this sees.
pub fn read_on(log: [u8], see: fn(Reader, Event)) {
  var reader = Reader.new(log)
  loop {
    next = reader.next() catch damage {
      expect reader.settings() is none
      see(reader, :report(damage))
      continue
    }

    see(reader, :sample(next else return))
  }
}

// One answer from `reader.next`: a sample's time, or a report.
pub type Answer = time(Int) | report(Damaged)

pub fn answers(log: [u8]) -> List<Answer> {
  var given = List<Answer>()
  read_on(log, (_, event) => match event {
    :sample(sample) => given.push(:time(sample.time))
    :report(damage) => given.push(:report(damage))
  })

  given
}

pub fn times(first: Int, last: Int) -> List<Answer> {
  List<Answer>.filled_by(last + 1 - first, at => :time(first + at))
}

pub fn report(start: Size, size: Size) -> List<Answer> {
  [:report(Damaged { start, end: start + size })]
}

pub data Salvage { samples: List<Sample>, damage: List<Damaged> }

pub fn salvage(log: [u8]) -> Salvage {
  var found = Salvage { samples: [], damage: [] }
  read_on(log, (_, event) => match event {
    :sample(sample) => found.samples.push(sample)
    :report(damage) => found.damage.push(damage)
  })

  found
}

// A sample, with what a reader said at it, and how many reports had come by then.
pub data Row { sample: Sample, cutoff_mv: u16, sags: List<Int?>, reports: Size }

pub data Replay { rows: List<Row> = [], reports: Size = 0 }

pub fn replay_of(log: [u8]) -> Replay {
  var found = Replay {}
  read_on(log, (reader, event) => match event {
    :sample(sample) => {
      cutoff_mv = reader.settings()?.cutoff_mv else panic("the reader has just given a sample")
      found.rows.push(Row { sample, cutoff_mv, sags: sags_now(reader), reports: found.reports })
    }
    :report(_) => found.reports += 1
  })

  found
}

// Returns the same rows, for a log that should have no report.
pub fn rows_of(log: [u8]) -> List<Row> {
  found = replay_of(log)
  expect found.reports == 0
  found.rows
}
