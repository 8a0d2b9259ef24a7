// What a survey makes of readings below a quarter of the cutoff.

import celllog { Cutoff, Ride, Settings, SurveyedRide }
import ./helpers/logger { log_of }
import ./helpers/reading { replay }
import ./helpers/samples { loaded, resting }
import ./helpers/surveys { rides_in, spans, summary_of, times_lowest }

const three_cells = Settings { cell_count: 3, cutoff_mv: 3000 }
const c: List<u16?> = [3600, 3500, 3700]

// Five loaded samples, in which cell 0 reads this at time 2.
fn pothole(mv: u16, cutoff_mv: u16 = 3000) -> List<u8> {
  samples = loaded(0, 1, c) + loaded(2, 2, [mv, 3500, 3700]) + loaded(3, 4, c)
  log_of(Settings { ..three_cells, cutoff_mv }, samples)
}

fn only_ride(log: [u8]) -> SurveyedRide {
  [ride] = rides_in(log) else panic("there should be one ride")
  ride
}

fn missing(ride: SurveyedRide) -> List<Bool> { ride.cells.map(cell => cell.was_missing) }

fn strays(log: [u8]) -> List<Size> { summary_of(log).cells.map(cell => cell.stray_readings) }

test "a stray reading makes its cell missing, and not the suspect" {
  log = each(pothole(0), pothole(700), pothole(749), pothole(750, cutoff_mv: 3001))
  ride = only_ride(log)
  expect spans([ride]) == [(0, 4, 5)] and ride.first_cutoff is none
  expect times_lowest(ride) == [0, 5, 0] and missing(ride) == [true, false, false]
  expect ride.limiting_cell == 1 and summary_of(log).suspect() == 1
  expect strays(log) == [1, 0, 0]
}

test "a replay and a Ride still take a stray reading as a voltage" {
  samples = replay(pothole(0))
  expect samples[2].voltages_mv[0] is not none and samples[2].lowest_cell() == 0

  var plain = Ride.new(3000)
  for sample in samples { plain.add(sample) }
  expect plain.limiting_cell() == 0 and plain.first_cutoff == Cutoff { time: 2, cell: 0 }
}

test "a reading of a quarter of the cutoff, or more, is a cutoff" {
  log = each(pothole(800), pothole(750), pothole(700, cutoff_mv: 1000))
  ride = only_ride(log)
  expect spans([ride]) == [(0, 4, 5)] and ride.first_cutoff == Cutoff { time: 2, cell: 0 }
  expect times_lowest(ride) == [1, 4, 0] and missing(ride) == [false, false, false]
  expect ride.limiting_cell == 0 and summary_of(log).suspect() == 0
  expect strays(log) == [0, 0, 0]
}

test "a stray reading hides no other cell's cutoff" {
  log = log_of(three_cells, loaded(0, 0, c) + loaded(1, 1, [37, 3500, 2900]))
  ride = only_ride(log)
  expect ride.first_cutoff == Cutoff { time: 1, cell: 2 } and times_lowest(ride) == [0, 1, 1]
  expect ride.limiting_cell == 2 and summary_of(log).suspect() == 2
}

test "a stray reading at rest isn't a cutoff, below cutoff or missing" {
  samples = resting(0, 2, [0, 2900, 3700]) + loaded(3, 3, c) + resting(4, 4, [3600, 3500, 0])
  log = log_of(three_cells, samples)
  ride = only_ride(log)
  expect spans([ride]) == [(3, 3, 1)] and ride.first_cutoff is none and ride.limiting_cell == 1
  expect missing(ride) == [false, false, false]
  expect summary_of(log).cells.map(cell => cell.idle_samples_below) == [0, 3, 0]
  expect strays(log) == [3, 0, 1]
}

test "a sample of just stray and missing readings makes a ride with no limiting cell" {
  log = log_of(three_cells, loaded(0, 0, [0, 0, none]))
  ride = only_ride(log)
  expect ride.loaded_count == 1 and missing(ride) == [true, true, true]
  expect ride.limiting_cell is none and summary_of(log).suspect() is none
  expect strays(log) == [1, 1, 0]
}

test "with a cutoff of 0, no reading is stray" {
  log = log_of(Settings { ..three_cells, cutoff_mv: 0 }, loaded(0, 0, [0, 0, none]))
  ride = only_ride(log)
  expect ride.limiting_cell == 0 and ride.first_cutoff is none
  expect missing(ride) == [false, false, true] and strays(log) == [0, 0, 0]
}

test "another cell count starts the count of stray readings afresh" {
  log = pothole(0) + log_of(Settings { ..three_cells, cell_count: 2 }, loaded(5, 5, [3500, 0]))
  expect rides_in(log).size == 2 and strays(log) == [0, 1] and summary_of(log).suspect() == 0
}

test "with another cutoff the count carries on, and each reading is judged by its own" {
  later = log_of(Settings { ..three_cells, cutoff_mv: 1000 }, loaded(5, 5, [249, 700, 3700]))
  expect strays(pothole(700) + later) == [2, 0, 0]
}
