import celllog { Reader, Ride, Sample, Settings }
import random
import ./helpers/faithful { expect_faithful }
import ./helpers/logger { Logger, Save, log_of, pages_of }
import ./helpers/reading { replay, replay_of }
import ./helpers/samples { jostling }

const five_cells = Settings { cell_count: 5, cutoff_mv: 3000 }

data Reading { time: Int, current_ma: i32, voltages_mv: [u16?; 3] }

test "any samples keep the rules, with any settings" (
  any_settings: Settings,
  readings: List<Reading>,
  spare_bytes: u8,
) {
  settings = Settings { ..any_settings, cell_count: 3 }
  samples = readings.map(reading => Sample {
    time: reading.time,
    current_ma: reading.current_ma,
    voltages_mv: copy reading.voltages_mv[..],
  })

  expect_faithful(settings, samples, replay(log_of(settings, samples, 58 + Int(spare_bytes))))
}

type Margin = u16 where it <= 12

test "cells that jostle around the cutoff keep the rules" (
  seed: Int,
  max_error_mv: Margin,
  fine_error_mv: Margin,
  near_cutoff_mv: Margin,
  contest_mv: Margin,
) {
  settings = Settings { ..five_cells, max_error_mv, fine_error_mv, near_cutoff_mv, contest_mv }
  samples = jostling(5, 100, seed)
  expect_faithful(settings, samples, replay(log_of(settings, samples, 200)))
}

test "cells that jostle around a quarter of the cutoff keep the rules" (
  seed: Int,
  max_error_mv: Margin,
  fine_error_mv: Margin,
  extra_mv: Margin,
) {
  settings = Settings { ..five_cells, cutoff_mv: 12_000 + extra_mv, max_error_mv, fine_error_mv }
  samples = jostling(5, 100, seed)
  expect_faithful(settings, samples, replay(log_of(settings, samples, 200)))
}

test "cells that jostle beside a bouncing wire keep the rules" (
  seed: Int,
  max_error_mv: Margin,
  fine_error_mv: Margin,
  contest_mv: u16,
) {
  settings = Settings { ..five_cells, cutoff_mv: 2500, max_error_mv, fine_error_mv, contest_mv }
  var samples = jostling(5, 100, seed), rng = random.new(seed)
  for edit sample in samples { sample.voltages_mv[rng.below(5)] = u16(rng.below(4)) }
  expect_faithful(settings, samples, replay(log_of(settings, samples, 200)))
}

test "the smallest and the largest packs keep the rules" {
  settings = Settings { cell_count: each(1, 2, 8, 9, 255), cutoff_mv: 3000 }
  samples = jostling(settings.cell_count, 40)
  expect_faithful(settings, samples, replay(log_of(settings, samples, each(1097, 65_536))))
}

test "a long run of extreme readings keeps the rules" {
  settings = Settings {
    cell_count: 3,
    cutoff_mv: each(u16(0), 65_535),
    max_error_mv: each(u16(8), 65_535),
    current_step_ma: each(u16(1), 65_535),
  }

  var rng = random.new(1)
  samples = List.filled_by(1000, _ => Sample {
    time: [Int.min_value(), 0, Int.max_value()][rng.below(3)],
    current_ma: [i32.min_value(), -8192, 0, 8192, i32.max_value()][rng.below(5)],
    voltages_mv: List<u16?>.filled_by(3, _ => [none, some(u16(0)), 65_534, 65_535][rng.below(4)]),
  })

  expect_faithful(settings, samples, replay(log_of(settings, samples, 65_536)))
}

test "with no error allowed, the log is exact" {
  samples = jostling(5, 300)
  expect replay(log_of(Settings { ..five_cells, max_error_mv: 0 }, samples)) == samples
}

test "an empty log has no samples" {
  expect log_of(five_cells, []).is_empty() and replay([]).is_empty()
}

test "each page can be read alone, so the oldest can be overwritten" {
  pages = pages_of(five_cells, jostling(5, 300), 200)
  expect pages.size > 5
  expect pages.flat_map(page => replay(page)) == replay(pages.join([]))
}

test "a reader follows a change of pack" {
  other = Settings { cell_count: 2, cutoff_mv: 2500 }
  log = log_of(five_cells, jostling(5, 1)) + log_of(other, jostling(2, 1))
  var reader = Reader.new(log)
  expect reader.settings() is none
  expect reader.next()?.voltages_mv.size == 5 and reader.settings() == five_cells
  expect reader.next()?.voltages_mv.size == 2 and reader.settings() == other
  expect reader.next() is none and reader.next() is none
}

test "a failed save loses nothing that was accepted, and what it refused is reported" (seed: Int) {
  var logger = Logger.new(five_cells, 120), rng = random.new(seed), accepted = List<Sample>()
  for sample in jostling(5, 150, seed) {
    save = if rng.below(2) == 0 { Save.refuses } else { :stores }
    if rng.below(20) == 0 { logger.flush(save) }
    if logger.add(sample, save) { accepted.push(sample) }
  }

  expect replay_of(logger.pages.join([])).rows.size + logger.writer.unsaved == accepted.size
  given = replay_of(logger.finish())
  expect_faithful(five_cells, accepted, given.rows.map(row => row.sample))

  var holes = 0
  for at, row in given.rows {
    if at > 0 and row.sample.time > accepted[at - 1].time + 1 { holes += 1 }
    expect row.reports == holes
  }

  expect given.reports == holes
}

test "a replayed ride blames the same cell as the sensors did" (seed: Int) {
  settings = Settings { ..five_cells, cutoff_mv: each(u16(2900), 2995) }
  samples = jostling(5, 60, seed)
  var measured = Ride.new(settings.cutoff_mv), replayed = Ride.new(settings.cutoff_mv)
  for sample in samples { measured.add(sample) }
  for sample in replay(log_of(settings, samples)) { replayed.add(sample) }
  expect replayed.limiting_cell() == measured.limiting_cell()
  expect replayed.first_cutoff == measured.first_cutoff
}
