// Logs four days of a made-up bike, and then replays each ride as a repairer would.

import celllog { Reader, Ride, Settings, Writer }
import ./bike { Bike, seconds_a_day }

const days = 4

// A ride starts when the motor draws this much, and ends when it hasn't for this long.
const riding_ma = 500
const parked_seconds = 300

fn record() -> List<u8> {
  settings = Settings {
    cell_count: bike.cell_count,
    cutoff_mv: bike.cutoff_mv,
    current_step_ma: 50,
  }

  var sensors = Bike.new(1), writer = Writer.new(settings), flash = List<u8>()
  for _ in 0..days * seconds_a_day { writer.add(sensors.next(), page => flash.extend(page)) }
  writer.flush(page => flash.extend(page))
  flash
}

fn report(log: [u8]) {
  var reader = Reader.new(log)
  while reader.next() is some(sample) {
    if sample.current_ma >= riding_ma { report_ride(edit reader, sample) }
  }
}

fn report_ride(edit reader: Reader, first: celllog.Sample) {
  settings = reader.settings() else panic("the reader has just given a sample")
  var ride = Ride.new(settings.cutoff_mv), last_moved = first.time
  ride.add(first)
  while reader.next() is some(sample) and sample.time < last_moved + parked_seconds {
    ride.add(sample)
    if sample.current_ma >= riding_ma { last_moved = sample.time }
  }

  cell = ride.limiting_cell() else {
    Console.print("{clock(first.time)}  every sensor was disconnected")
    return
  }

  verdict = if ride.first_cutoff is some(cutoff) {
    "cell {cell} fell below cutoff after {(cutoff.time - first.time) / 60} minutes"
  } else {
    "cell {cell} was lowest for {ride.times_lowest(cell) / 60} minutes"
  }

  details = if reader.fit(cell) is some(fit) {
    "offset {fit.offset_mv} mV, sag {fit.sag_micro_ohms / 1000} mV/A"
  } else {
    "now disconnected"
  }

  Console.print("{clock(first.time)}  {verdict} ({details})")
}

fn clock(seconds: Int) -> Text {
  minutes = seconds % seconds_a_day / 60
  "day {seconds / seconds_a_day + 1} {(minutes / 60).zero_pad(2)}:{(minutes % 60).zero_pad(2)}"
}

fn main() {
  log = record()
  samples = days * seconds_a_day
  Console.print("{samples.with_commas()} samples took {log.size.with_commas()} bytes.")
  report(log)
}
