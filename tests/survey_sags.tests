// The sags that a survey gives for each ride.

import celllog { Sample, Settings, SurveyedRide }
import random
import ./helpers/logger { log_of }
import ./helpers/reading { replay, rows_of }
import ./helpers/samples { loaded, resting, sagging, two_cells }
import ./helpers/surveys { loose_sensors, rides_in, spans, summary_of }

// Sags are learned from the logged voltages, so exact ones let these tests expect exact sags.
const three_cells = Settings { cell_count: 3, cutoff_mv: 3000, max_error_mv: 0 }

// A ride at random currents, on cells that sag by this many mV for each ampere.
fn riding(first: Int, sags: [Int], count: Size = 300) -> List<Sample> {
  var rng = random.new(1)
  List.filled_by(count, at => {
    current_ma = rng.between(2000, 15_000)
    voltages_mv = List<u16?>.filled_by(3, cell => u16(3900 - sags[cell] * current_ma / 1000))
    Sample { time: first + at, current_ma: i32(current_ma), voltages_mv }
  })
}

// Returns each cell's sag to the nearest mV/A.
fn rounded_sags(ride: SurveyedRide) -> List<Int?> {
  ride.cells.map(cell => cell.sag_micro_ohms.map(sag => (sag + 500) / 1000))
}

test "a ride's sags are those of its last loaded sample, whatever is learned as it stops" {
  log = log_of(three_cells, riding(0, [12, 24, 12]) + resting(300, 310, [3800, 3800, none]))
  ride = rides_in(log)[0]
  expect rounded_sags(ride) == [12, 24, 12]

  rows = rows_of(log)
  expect ride.cells.map(cell => cell.sag_micro_ohms) == rows[299].sags
  expect ride.cells[0].sag_micro_ohms != rows[300].sags[0]
}

test "a cell has no sag if it's missing at the last loaded sample, but may be missing before" {
  samples = loaded(0, 0, [none, 3780, 3840]) + riding(1, [12, 24, 12])
  rides = rides_in(log_of(three_cells, samples + loaded(301, 301, [3840, none, 3840])))
  expect rounded_sags(rides[0]) == [12, none, 12]
}

test "a cell has no sag unless it's above zero" {
  expect rounded_sags(rides_in(log_of(three_cells, riding(0, [12, -12, 12])))[0]) == [12, none, 12]
  expect rides_in(loose_sensors()).all(ride => rounded_sags(ride) == [none, none, none])
}

test "the summary has each cell's sag from the latest ride that has one" {
  second = riding(1000, [15, 30, 15]) + loaded(1300, 1300, [3825, none, 3825])
  log = log_of(three_cells, riding(0, [12, 24, 12]) + second)
  [earlier, later] = rides_in(log).map(ride => ride.cells.map(cell => cell.sag_micro_ohms))
    else panic("there are two rides")
  expect earlier[0] != later[0] and earlier[1] is not none and later[1] is none
  expect summary_of(log).cells.map(cell => cell.sag_micro_ohms) == [later[0], earlier[1], later[2]]
}

test "a stray reading in the last loaded sample leaves its cell with no sag" {
  var samples = riding(0, [12, 24, 12], 600) + riding(10_000, [12, 24, 12], 600)
  samples[1199].voltages_mv[0] = 0
  log = log_of(Settings { cell_count: 3, cutoff_mv: 3000 }, samples)
  rides = rides_in(log)
  expect spans(rides) == [(0, 599, 600), (10_000, 10_599, 600)]
  expect rides.all(ride => ride.first_cutoff is none and ride.limiting_cell == 1)

  [earlier, later] =
    rides.map(ride => ride.cells.map(cell => cell.sag_micro_ohms)) else panic("there are two rides")
  expect earlier.all(sag => sag is not none)
    and later.map(sag => sag is none) == [true, false, false]
  expect summary_of(log).cells.map(cell => cell.sag_micro_ohms) == [earlier[0], later[1], later[2]]
}

test "a stray reading earlier in a ride leaves its cell a sag" {
  var samples = riding(0, [12, 24, 12])
  samples[100].voltages_mv[0] = 0
  expect rounded_sags(rides_in(log_of(three_cells, samples))[0]) == [12, 24, 12]
}

test "a logger that flushes after every sample learns no sags, but still has a suspect" {
  samples = List.filled_by(600, time => sagging(time, 2 + time % 2 * 10, [12, 18]))
  log = log_of(two_cells, samples, flushes: samples.map(sample => sample.time))
  expect log.size == 32_400 and replay(log) == samples
  summary = summary_of(log)
  expect summary.cells.map(cell => cell.sag_micro_ohms) == [none, none] and summary.suspect() == 1

  taught = summary_of(log_of(two_cells, samples))
  for cell, real in [12, 18] {
    expect ((try taught.cells[cell].sag_micro_ohms) - 1000 * real).abs() <= 2000
  }
}
