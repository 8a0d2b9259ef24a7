// Missing and stray readings say nothing about any cell's sag. Sags here are in mV/A.

import celllog { Reader, Sample, Settings }
import random
import ./helpers/flash { reseal }
import ./helpers/logger { log_of }
import ./helpers/reading { replay_of, rows_of }
import ./helpers/sags { sags_after }
import ./helpers/samples { rough_road, sagging, two_cells }
import ./helpers/surveys { summary_of }

// Returns 13 cells that sag by 12, except cell 1.
fn pack(worn_sag: Int = 18) -> List<Int> {
  List.filled_by(13, cell => if cell == 1 { worn_sag } else { 12 })
}

// Times 0 to 2399 draw 2 A and 12 A in turn, and then a steady load.
fn ride(sags: [Int], steady_from: Int, steady_amps: Int) -> List<Sample> {
  List.filled_by(2400, time => {
    sagging(time, if time >= steady_from { steady_amps } else { 2 + time % 2 * 10 }, sags)
  })
}

fn settings_for(cell_count: Size) -> Settings { Settings { cell_count, cutoff_mv: 3000 } }

// Expects the summary to have each sag to within 2 mV/A, or none where it's given none.
fn expect_sags(log: [u8], real: [Int?]) {
  for cell, figures in summary_of(log).cells {
    if real[cell] is some(sag) {
      expect ((try figures.sag_micro_ohms) - 1000 * sag).abs() <= 2000
    } else {
      expect figures.sag_micro_ohms is none
    }
  }
}

fn all_of(sags: [Int]) -> List<Int?> { sags.map(sag => some(sag)) }

test "two stray readings as the load changes spoil no sag" {
  var samples = ride(pack(), 600, 6)
  for cell in [0, 2] { samples[600].voltages_mv[cell] = 0 }
  expect_sags(log_of(settings_for(13), samples), all_of(pack()))
}

test "one stray reading spoils no sag, even in a pack of two" {
  (cell_count, amps) = each((13, 15), (2, 13))
  sags = copy pack()[..cell_count]
  var samples = ride(sags, 600, amps)
  samples[600].voltages_mv[0] = 0
  expect_sags(log_of(settings_for(sags.size), samples), all_of(sags))
}

const lost_readings: [u16?; 2] = [none, 0]

test "a sample with no good reading spoils no sag, if a page starts with it" {
  var samples = ride(pack(), 601, 13)
  samples[600].voltages_mv.fill(each(lost_readings))
  expect_sags(log_of(settings_for(13), samples, flushes: [599]), all_of(pack()))
}

test "a cell that's missing as a page starts keeps its sag, wherever it rests" {
  var samples = ride(pack(), 601, 13)
  for edit sample in samples {
    sample.voltages_mv[0] = sample.voltages_mv[0].map(mv => mv + 100)
  }

  samples[600].voltages_mv[0] = none
  expect_sags(log_of(settings_for(13), samples, flushes: [599]), all_of(pack()))
}

test "a sample with no reading spoils no sag, even just where a page fills" {
  time = each(490..=530)
  var samples = ride(pack(), time + 1, 13)
  samples[time].voltages_mv.fill(none)
  expect_sags(log_of(settings_for(13), samples), all_of(pack()))
}

test "a cell that was never seen while the load changed has no sag" {
  (sags, bad) = each((copy pack(40)[..2], 0), (pack(40), 1))
  lost = each(lost_readings)
  var samples = ride(sags, 600, 6), expected = all_of(sags)
  for time in 0..700 { samples[time].voltages_mv[bad] = lost }
  expected[bad] = none
  expect_sags(log_of(settings_for(sags.size), samples), expected)
}

test "a cell keeps its sag while it has no good readings, though another's changes" {
  lost = each(lost_readings)
  var samples = copy ride([12, 18], 1200, 6)[..600] + ride([12, 40], 1200, 6)[600..]
  for time in 600..1300 { samples[time].voltages_mv[0] = lost }
  log = log_of(two_cells, samples, flushes: if each(false, true) { [900] } else { [] })
  rows = rows_of(log)
  expect rows[1300].sags[0] == rows[599].sags[0]
  expect_sags(log, [12, 40])
}

test "a stray reading moves its cell's offset and the average, but no sag" {
  var samples = ride([12, 18], 600, 0)
  samples[610].voltages_mv[0] = 0
  log = log_of(Settings { ..two_cells, max_error_mv: 0 }, samples[..611])
  var reader = Reader.new(log)
  before = sags_after(edit reader, 610)
  expect sags_after(edit reader, 1) == before
  expect reader.fit(0)?.offset_mv == -1950 and reader.fit(1)?.offset_mv == 1950
}

test "a cell that's connected late starts with no sag, and both are right after 15 jumps" {
  var samples = copy ride([12, 40], 700, 0)[..700]
  for time in 0..600 { samples[time].voltages_mv[1] = none }
  rows = rows_of(log_of(two_cells, samples))
  expect rows[600].sags == [try rows[599].sags[0], 0]
  for row in rows[615..] {
    for cell, real in [12, 40] { expect ((try row.sags[cell]) - 1000 * real).abs() <= 2000 }
  }
}

type SmallPack = Int where 1 <= it <= 6

fn is_good(sample: Sample, cell: Size) -> Bool { (sample.voltages_mv[cell] else 0) >= 750 }

fn some_times(edit rng: random.Rng, samples: [Sample]) -> List<Int> {
  samples.map(sample => sample.time).filter(_ => rng.below(8) == 0)
}

test "a sag starts at zero, and changes only between two good readings at different loads" (
  seed: Int,
  cell_count: SmallPack,
  max_error_mv: u16,
  spare_bytes: u8,
) {
  var rng = random.new(seed)
  samples = rough_road(edit rng, 0, List.filled_by(cell_count, _ => rng.between(5, 50)))
  settings = Settings { ..settings_for(cell_count), max_error_mv }
  rows = rows_of(log_of(settings, samples, 70 + Int(spare_bytes), some_times(edit rng, samples)))
  for cell in 0..cell_count {
    var known = 0
    for at, row in rows {
      sag = row.sags[cell] else continue
      may_change = at > 0
        and is_good(samples[at - 1], cell)
        and is_good(samples[at], cell)
        and samples[at - 1].current_ma != samples[at].current_ma
      expect may_change or sag == known
      known = sag
    }
  }
}

// The voltages are exact, and only flushes end pages, so that the two logs can be just alike.
test "no sag depends on what a bad wire reads, or on where its cell is when it mends" (
  seed: Int,
  cell_count: SmallPack,
) {
  var rng = random.new(seed)
  samples = rough_road(edit rng, 0, List.filled_by(cell_count, _ => rng.between(5, 50)))
  var unplugged = copy samples, moved_mv = List.filled(cell_count, 0)
  for at, edit sample in unplugged {
    for cell, edit voltage in sample.voltages_mv {
      if is_good(samples[at], cell) {
        voltage = voltage.map(mv => u16(mv + moved_mv[cell]))
      } else {
        (voltage, moved_mv[cell]) = (none, rng.between(-500, 500))
      }
    }
  }

  flushes = some_times(edit rng, samples)
  exact = Settings { ..settings_for(cell_count), max_error_mv: 0 }
  expected = rows_of(log_of(exact, unplugged, 65_536, flushes))
  for at, row in rows_of(log_of(exact, samples, 65_536, flushes)) {
    for cell in 0..cell_count {
      expect not is_good(samples[at], cell) or row.sags[cell] == expected[at].sags[cell]
    }
  }
}

test "sags that have been learned stay right along a rough road, wherever pages end" (
  seed: Int,
  cell_count: SmallPack,
  spare_bytes: u8,
) {
  var rng = random.new(seed)
  sags = List.filled_by(cell_count, _ => rng.between(5, 50))
  smooth = List.filled_by(200, time => sagging(time, rng.between(1, 15), sags))
  rough = rough_road(edit rng, 200, sags)
  flushes = some_times(edit rng, rough)
  log = log_of(settings_for(cell_count), smooth + rough, 70 + Int(spare_bytes), flushes)
  for row in rows_of(log)[200..] {
    for cell, real in sags {
      if row.sags[cell] is some(given) { expect (given - 1000 * real).abs() <= 2000 }
    }
  }
}

test "a ride with sound wires teaches just what it did in version 2" (
  seed: Int,
  cell_count: SmallPack,
) {
  var rng = random.new(seed)
  sags = List.filled_by(cell_count, _ => rng.between(5, 50))
  samples = List.filled_by(60, time => sagging(time, rng.between(0, 15), sags))
  page = log_of(settings_for(cell_count), samples)

  var older = copy page
  older[2] = 2
  reseal(edit older)
  expect replay_of(older) == replay_of(page)
}
