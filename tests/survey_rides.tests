// Where a survey's rides start and end, and what each says.

import celllog { Cutoff, Ride, Settings, Survey }
import ./helpers/logger { log_of }
import ./helpers/samples { a, b, loaded, resting, two_cells }
import ./helpers/surveys {
  late_cutoff, loose_sensors, mostly_coasting, restarted, rides_in, spans, times_lowest,
}

fn loaded_at(times: [Int]) -> List<u8> {
  log_of(two_cells, times.flat_map(time => loaded(time, time, a)))
}

test "a ride runs from its first loaded sample to its last" {
  log = log_of(two_cells, mostly_coasting())
  var survey = Survey.new(log)
  ride = try survey.next()
  expect survey.next() is none
  expect spans([ride]) == [(6, 20, 4)]
}

test "only loaded samples count toward blame, though a Ride still counts them all" {
  ride = rides_in(log_of(two_cells, mostly_coasting()))[0]
  expect times_lowest(ride) == [1, 3] and ride.first_cutoff is none and ride.limiting_cell == 1

  var plain = Ride.new(3000)
  for sample in mostly_coasting() { plain.add(sample) }
  expect plain.limiting_cell() == 0
}

test "it's the logged current that makes a sample loaded" {
  rides = rides_in(log_of(Settings { ..two_cells, current_step_ma: 50 }, mostly_coasting()))
  expect spans(rides) == [(6, 20, 5)] and times_lowest(rides[0]) == [2, 3]
}

test "a log with nothing loaded has no ride" {
  log = each(log_of(two_cells, mostly_coasting()), [])
  expect rides_in(log, load_ma: 5001) == []
}

test "a load or a pause is refused unless it's above zero" {
  refused = each(0, -1, Int.min_value())
  expect Survey.new([], load_ma: refused) fails :load
  expect Survey.new([], pause: refused) fails :pause
  expect Survey.new([], 1, 1) succeeds
  expect "{celllog.NotAboveZero.pause}" == "a survey's pause has to be above zero"
}

test "a pause ends a ride, and so does a time that goes backward" {
  log = loaded_at([0, 299, 599, 599, 598])
  var survey = Survey.new(log)
  expect spans(List.filled_by(3, _ => survey.next() else panic("there are three rides")))
    == [(0, 299, 2), (599, 599, 2), (598, 598, 1)]
  expect survey.next() is none
  expect spans(rides_in(log, pause: 301)) == [(0, 599, 4), (598, 598, 1)]
}

test "a time is backward if it's before a resting sample's" {
  log = log_of(two_cells, loaded(0, 0, a) + resting(10, 10, a) + loaded(9, 9, a))
  expect spans(rides_in(log)) == [(0, 0, 1), (9, 9, 1)]
}

test "times may be as far apart as they can be" {
  (least, most) = (Int.min_value(), Int.max_value())
  expect spans(rides_in(loaded_at([least, most - 1, most]), pause: each(300, most)))
    == [(least, least, 1), (most - 1, most, 2)]
}

test "a restart ends no ride" {
  rides = rides_in(restarted(each(two_cells, Settings { ..two_cells, max_error_mv: 0 }), a))
  expect spans(rides) == [(0, 5, 6)]
}

test "another cutoff starts another ride" {
  rides = rides_in(restarted(Settings { ..two_cells, cutoff_mv: 3550 }, a))
  expect spans(rides) == [(0, 2, 3), (3, 5, 3)]
  expect rides.map(ride => ride.first_cutoff) == [none, Cutoff { time: 3, cell: 0 }]
}

test "another cell count starts another ride" {
  log = restarted(Settings { ..two_cells, cell_count: 3 }, [3600, 3600, 3500])
  expect spans(rides_in(log)) == [(0, 2, 3), (3, 5, 3)]
}

test "a cutoff counts even at rest, until the pause is over" {
  rides = rides_in(late_cutoff(2990))
  expect spans(rides) == [(0, 2, 3), (1000, 1000, 1), (2000, 2000, 1)]
  expect times_lowest(rides[0]) == [3, 0] and rides[0].first_cutoff == Cutoff { time: 3, cell: 1 }
  expect rides.map(ride => ride.limiting_cell) == [1, 0, 0]
}

test "a cell that's exactly at the cutoff hasn't fallen below it" {
  rides = rides_in(late_cutoff(3000))
  expect rides.size == 3
    and rides.all(ride => ride.first_cutoff is none and ride.limiting_cell == 0)
}

test "of cells that are lowest equally often, the smallest index limits a ride" {
  expect rides_in(log_of(two_cells, loaded(0, 1, b) + loaded(2, 3, a)))[0].limiting_cell == 0
}

test "a cell counts as missing only under load, and a ride with no voltages has no limiting cell" {
  rides = rides_in(loose_sensors())
  expect spans(rides) == [(0, 1, 2), (1000, 1000, 1)]
  expect rides.map(ride => ride.limiting_cell) == [2, none]
  expect rides[0].cells.map(cell => cell.was_missing) == [false, true, false]
  expect rides[1].cells.map(cell => cell.was_missing) == [true, true, true]
}
