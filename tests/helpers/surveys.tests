// Logs to survey, and what a survey says of them.

import celllog { Sample, Settings, Summary, Survey, SurveyedRide }
import ./logger { log_of }
import ./samples { a, b, drawing, loaded, resting, two_cells }

// Cell 1 is the lower under load, and cell 0 while the bike stands, coasts and brakes.
pub fn mostly_coasting() -> List<Sample> {
  resting(0, 5, a)
    + loaded(6, 8, b)
    + resting(9, 18, a)
    + drawing(999, 19, 19, a)
    + drawing(1000, 20, 20, a)
    + drawing(-2000, 21, 30, a)
}

// Returns a log in which a new writer takes over at time 3.
pub fn restarted(settings: Settings, voltages_mv: [u16?]) -> List<u8> {
  log_of(two_cells, loaded(0, 2, a)) + log_of(settings, loaded(3, 5, voltages_mv))
}

// Three rides. Cell 1 rests at this voltage just after the first, and cell 0 is below cutoff just
// when that ride is over.
pub fn late_cutoff(resting_mv: u16) -> List<u8> {
  first = loaded(0, 2, a) + resting(3, 3, [3100, resting_mv]) + resting(302, 302, [2990, 3100])
  log_of(two_cells, first + loaded(1000, 1000, a) + loaded(2000, 2000, a))
}

// Two rides of three cells, whose sensors come and go.
pub fn loose_sensors() -> List<u8> {
  first = loaded(0, 1, [3600, none, 3500]) + resting(2, 2, [none, 3600, 3500])
  log_of(Settings { ..two_cells, cell_count: 3 }, first + loaded(1000, 1000, [none, none, none]))
}

// Two rides and a rest between them. The second of these has the first ride's cutoff.
pub fn five_groups(rest_time: Int = 700) -> List<List<Sample>> {
  [
    loaded(0, 2, a),
    loaded(3, 5, [3100, 2950]),
    loaded(6, 8, a),
    resting(rest_time, rest_time, a),
    loaded(1000, 1002, b),
  ]
}

pub fn rides_in(log: [u8], load_ma: Int = 1000, pause: Int = 300) -> List<SurveyedRide> {
  var survey = Survey.new(log, load_ma, pause), rides = List<SurveyedRide>()
  while survey.next() is some(ride) { rides.push(ride) }
  expect survey.next() is none
  rides
}

pub fn summary_of(log: [u8]) -> Summary { Survey.new(log).summary() }

// Returns each ride's first and last times, and how many of its samples were loaded.
pub fn spans(rides: [SurveyedRide]) -> List<(Int, Int, Int)> {
  rides.map(ride => (ride.first_time, ride.last_time, Int(ride.loaded_count)))
}

pub fn times_lowest(ride: SurveyedRide) -> List<Size> { ride.cells.map(cell => cell.times_lowest) }
