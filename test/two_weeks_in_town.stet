// Surveys two weeks of town rides, in which the motor is on for 30% of the time. The cell that sags
// most is only the lowest under load, since another rests below it. Each fortnight is surveyed
// again with one reading of 0 mV from a healthy cell.

import celllog { Sample, Settings, Survey, Writer }
import random

const resting_mv = [3890, 3900, 3900]
const sags_milli_ohms = [12, 24, 12]
const days = 14
const seconds_a_day = 86_400

fn record(seed: Int, pothole_time: Int?) -> List<u8> {
  var writer = Writer.new(Settings { cell_count: 3, cutoff_mv: 3000 })
  var log = List<u8>(), rng = random.new(seed)
  for time in 0..days * seconds_a_day {
    is_motor_on = time % seconds_a_day < 20 * 60 and time % 60 < 18
    current_ma = if is_motor_on { rng.between(2000, 15_000) } else { 0 }
    var voltages_mv = List<u16?>.filled_by(3, cell => {
      u16(resting_mv[cell] - sags_milli_ohms[cell] * current_ma / 1000)
    })

    if time == pothole_time { voltages_mv[2] = 0 }
    writer.add(Sample { time, current_ma: i32(current_ma), voltages_mv }, page => log.extend(page))
  }

  writer.flush(page => log.extend(page))
  log
}

fn check_sags(title: Str, sags: [Int?]) {
  for cell, real in sags_milli_ohms {
    sag = sags[cell] else panic("{title} has no sag for cell {cell}")
    if (sag - 1000 * real).abs() > 2000 { panic("{title} has {sag} microohms for cell {cell}") }
  }
}

fn check_survey(log: [u8], strays: Size) {
  var survey = Survey.new(log)
  for day in 0..days {
    ride = survey.next() else panic("day {day} has no ride")
    start = day * seconds_a_day
    if (ride.first_time, ride.last_time, ride.loaded_count) != (start, start + 1157, 360) {
      panic("day {day} has {ride.loaded_count} samples from {ride.first_time} to {ride.last_time}")
    }

    if ride.limiting_cell != 1 { panic("cell 1 didn't limit day {day}") }
    check_sags("day {day}", ride.cells.map(cell => cell.sag_micro_ohms))
  }

  if survey.next() is not none { panic("there are too many rides") }
  summary = survey.summary()
  if summary.rides != days or summary.cells[1].rides_limited != days or summary.suspect() != 1 {
    panic("the summary doesn't blame cell 1 for every ride")
  }

  counted = summary.cells.map(cell => cell.stray_readings)
  if counted != [0, 0, strays] { panic("the cells had {counted} stray readings") }
  check_sags("the summary", summary.cells.map(cell => cell.sag_micro_ohms))
}

fn main() {
  for seed in 1..=3 {
    check_survey(record(seed, none), strays: 0)
    check_survey(record(seed, seed * seconds_a_day + 605), strays: 1)
  }
}
