// Times a log whose saves stored their page and then timed out, for four hours.

import celllog { Reader, Sample, Settings, Survey, Writer }

const page_samples = 65_535
const refused = 4 * 3600

data TimedOut {}

// Returns each copy of the one page that the logger filled.
fn record() -> List<List<u8>> {
  var writer = Writer.new(Settings { cell_count: 13, cutoff_mv: 3000, current_step_ma: 50 })
  var copies = List<List<u8>>()
  voltages_mv = List<u16?>.filled_by(13, cell => if cell == 8 { 3860 } else { 3900 })
  for time in 0..page_samples + refused {
    writer.add(Sample { time, current_ma: 0, voltages_mv: copy voltages_mv }, page => {
      copies.push(copy page)
      fail TimedOut {}
    }) catch TimedOut(_) {}
  }

  writer.flush(page => copies.push(copy page))
  if copies.size != refused + 1 { panic("{copies.size} copies were stored") }
  copies
}

fn check_time(title: Str, start: MonotonicTime) {
  taken = Clock.monotonic() - start
  if taken >= 5s { panic("{title} took {taken}") }
}

fn check_log(title: Str, log: [u8], reports: Size) {
  var start = Clock.monotonic(), reader = Reader.new(log), given = 0, reported = 0
  loop {
    check_time("reading {title}", start)
    next = reader.next() catch _ {
      reported += 1
      continue
    }

    sample = next else break
    if sample.time != given { panic("{title} gave time {sample.time} as sample {given}") }
    given += 1
  }

  check_time("reading {title}", start)
  if given != page_samples or reported != reports {
    panic("{title} gave {given} samples and {reported} reports")
  }

  start = Clock.monotonic()
  summary = Survey.new(log).summary()
  check_time("surveying {title}", start)
  if summary.reports != reports { panic("the survey of {title} has {summary.reports} reports") }
}

fn main() {
  copies = record()
  check_log("the copies", copies.join([]), reports: 0)
  check_log("padded copies", copies.join(List.filled(100, u8(0xff))), reports: 0)

  torn = copy copies[0][..100]
  check_log("copies with torn ones between them", copies.join(torn), reports: refused)
}
