// Missing and stray readings say nothing about any cell's sag. Sags here are in mV/A.

import celllog { Reader, Sample, Settings, Writer }
import ./surveys { summary_of }

// Returns 13 cells that sag by 12, except cell 1.
fn pack(worn_sag: Int = 18) -> List<Int> {
  List.filled_by(13, cell => if cell == 1 { worn_sag } else { 12 })
}

fn reading(time: Int, amps: Int, sags: [Int]) -> Sample {
  voltages_mv = List<u16?>.filled_by(sags.size, cell => u16(3900 - sags[cell] * amps))
  Sample { time, current_ma: i32(1000 * amps), voltages_mv }
}

// Times 0 to 2399 draw 2 A and 12 A in turn, and then a steady load.
fn ride(sags: [Int], steady_from: Int, steady_amps: Int) -> List<Sample> {
  List.filled_by(2400, time => {
    reading(time, if time >= steady_from { steady_amps } else { 2 + time % 2 * 10 }, sags)
  })
}

fn log_of(samples: [Sample], flushes: [Int] = []) -> List<u8> {
  settings = Settings { cell_count: samples[0].voltages_mv.size, cutoff_mv: 3000 }
  var writer = Writer.new(settings), log = List<u8>()
  for sample in samples {
    writer.add(sample, page => log.extend(page))
    if flushes.has(sample.time) { writer.flush(page => log.extend(page)) }
  }

  writer.flush(page => log.extend(page))
  log
}

// Expects the summary to have each sag to within 2 mV/A, or none where it's given none.
fn expect_sags(log: [u8], real: [Int?]) {
  for cell, figures in summary_of(log).cells {
    if real[cell] is some(sag) {
      expect ((try figures.sag_micro_ohms) - 1000 * sag).abs() <= 2000
    } else {
      expect figures.sag_micro_ohms is none
    }
  }
}

fn all_of(sags: [Int]) -> List<Int?> { sags.map(sag => some(sag)) }

test "two stray readings as the load changes spoil no sag" {
  var samples = ride(pack(), 600, 6)
  for cell in [0, 2] { samples[600].voltages_mv[cell] = 0 }
  expect_sags(log_of(samples), all_of(pack()))
}

test "one stray reading spoils no sag, even in a pack of two" {
  (cell_count, amps) = each((13, 15), (2, 13))
  sags = copy pack()[..cell_count]
  var samples = ride(sags, 600, amps)
  samples[600].voltages_mv[0] = 0
  expect_sags(log_of(samples), all_of(sags))
}

const lost_readings: [u16?; 2] = [none, 0]

test "a sample with no good reading spoils no sag, if a page starts with it" {
  var samples = ride(pack(), 601, 13)
  samples[600].voltages_mv.fill(each(lost_readings))
  expect_sags(log_of(samples, flushes: [599]), all_of(pack()))
}

test "a cell that's missing as a page starts keeps its sag, wherever it rests" {
  var samples = ride(pack(), 601, 13)
  for edit sample in samples {
    sample.voltages_mv[0] = sample.voltages_mv[0].map(mv => mv + 100)
  }

  samples[600].voltages_mv[0] = none
  expect_sags(log_of(samples, flushes: [599]), all_of(pack()))
}

test "a sample with no reading spoils no sag, even just where a page fills" {
  time = each(490..=530)
  var samples = ride(pack(), time + 1, 13)
  samples[time].voltages_mv.fill(none)
  expect_sags(log_of(samples), all_of(pack()))
}

test "a cell that was never seen while the load changed has no sag" {
  (sags, bad) = each((copy pack(40)[..2], 0), (pack(40), 1))
  lost = each(lost_readings)
  var samples = ride(sags, 600, 6), expected = all_of(sags)
  for time in 0..700 { samples[time].voltages_mv[bad] = lost }
  expected[bad] = none
  expect_sags(log_of(samples), expected)
}

// Returns a cell's sag at each sample, in microohms, or none where it's missing.
fn sags_of(log: [u8], cell: Size) -> List<Int?> {
  var reader = Reader.new(log), sags = List<Int?>()
  while reader.next() is not none { sags.push(reader.fit(cell)?.sag_micro_ohms) }
  sags
}

test "a cell keeps its sag while it has no good readings, though another's changes" {
  lost = each(lost_readings)
  var samples = copy ride([12, 18], 1200, 6)[..600] + ride([12, 40], 1200, 6)[600..]
  for time in 600..1300 { samples[time].voltages_mv[0] = lost }
  log = log_of(samples, flushes: if each(false, true) { [900] } else { [] })
  sags = sags_of(log, 0)
  expect sags[1300] == sags[599]
  expect_sags(log, [12, 40])
}
