// Logs eight weeks at one sample a second, and compares every replayed sample with the sensors.
// Then it surveys the log.

import celllog { Reader, Sample, Settings, Survey, Writer }
import ../demo/bike { Bike, cutoff_mv, seconds_a_day }

const samples = 56 * seconds_a_day

// Version 1 took 324,448 bytes, and later versions are allowed 3% more.
const largest_log = 334_181

fn agrees(real: Sample, logged: Sample) -> Bool {
  if logged.time != real.time or (logged.current_ma - real.current_ma).abs() > 25 { return false }
  for cell, voltage in real.voltages_mv {
    if (voltage is none) != (logged.voltages_mv[cell] is none) { return false }
    real_mv = Int(voltage else continue)
    logged_mv = Int(logged.voltages_mv[cell] else continue)
    if (logged_mv - real_mv).abs() > 8 { return false }
    if (logged_mv - cutoff_mv).sign() != (real_mv - cutoff_mv).sign() { return false }
  }

  logged.lowest_cell() == real.lowest_cell()
}

fn main() {
  settings = Settings { cell_count: bike.cell_count, cutoff_mv, current_step_ma: 50 }
  var sensors = Bike.new(1), writer = Writer.new(settings), log = List<u8>()
  for _ in 0..samples { writer.add(sensors.next(), page => log.extend(page)) }
  writer.flush(page => log.extend(page))
  if log.size > largest_log { panic("the log has grown to {log.size} bytes") }

  sensors = Bike.new(1)
  var reader = Reader.new(log)
  for at in 0..samples {
    logged = reader.next() else panic("the log ends at sample {at}")
    if not agrees(sensors.next(), logged) { panic("sample {at} breaks a rule") }
  }

  if reader.next() is not none { panic("the log has too many samples") }

  summary = Survey.new(log).summary()
  if summary.rides != 2 * 56 or summary.incomplete_rides != 0 or summary.reports != 0 {
    panic("the survey has {summary.rides} rides, and {summary.reports} reports")
  }

  if summary.suspect() != bike.worn_cell { panic("the worn cell isn't the suspect") }
}
