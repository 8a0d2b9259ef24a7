// Logs four days of a made-up bike, and then surveys the log as a repairer would.

import celllog { CellSummary, Settings, Summary, Survey, SurveyedRide, Writer }
import ./bike { Bike, seconds_a_day }

const days = 4

// A pothole bounces this healthy cell's sense wire during the first ride, and it reads 0 mV.
const bounced_cell = 5
const pothole_time = 8 * 3600 + 600

fn record() -> List<u8> {
  settings = Settings {
    cell_count: bike.cell_count,
    cutoff_mv: bike.cutoff_mv,
    current_step_ma: 50,
  }

  var sensors = Bike.new(1), writer = Writer.new(settings), flash = List<u8>()
  for _ in 0..days * seconds_a_day {
    var sample = sensors.next()
    if sample.time == pothole_time { sample.voltages_mv[bounced_cell] = 0 }
    writer.add(sample, page => flash.extend(page))
  }

  writer.flush(page => flash.extend(page))
  flash
}

fn report(log: [u8]) {
  var survey = Survey.new(log)
  while survey.next() is some(ride) {
    warning = if ride.is_incomplete { " (incomplete)" } else { "" }
    Console.print("{clock(ride.first_time)}  {verdict(ride)}{warning}")
  }

  report_summary(survey.summary())
}

fn verdict(ride: SurveyedRide) -> Text {
  cell = ride.limiting_cell else return "every reading was missing or stray"
  if ride.first_cutoff is some(cutoff) {
    "cell {cell} fell below cutoff after {(cutoff.time - ride.first_time) / 60} minutes"
  } else {
    "cell {cell} was lowest in {ride.cells[cell].times_lowest} of {ride.loaded_count} loaded samples"
  }
}

fn report_summary(summary: Summary) {
  Console.print(
    "\n{summary.rides} rides, {summary.incomplete_rides} incomplete, "
      + "{summary.reports} reports of damage or holes"
  )

  print_row(["cell", "limited", "cutoffs", "missing", "mV/A", "low idle", "strays"])
  for cell, figures in summary.cells { print_row(row_of(cell, figures)) }
  Console.print(
    if summary.suspect() is some(cell) {
      "The suspect is cell {cell}."
    } else {
      "There's no suspect."
    }
  )
}

fn row_of(cell: Size, figures: CellSummary) -> List<Text> {
  sag = figures.sag_micro_ohms.map(sag => (F64(sag) / 1000.0).to_fixed(1)) else "-"
  [
    "{cell}",
    "{figures.rides_limited}",
    "{figures.cutoffs}",
    "{figures.rides_missing}",
    sag,
    "{figures.idle_samples_below}",
    "{figures.stray_readings}",
  ]
}

fn print_row(columns: [Text]) {
  Console.print(columns.map(text => text.pad_start(9)).join(""))
}

fn clock(seconds: Int) -> Text {
  minutes = seconds % seconds_a_day / 60
  "day {seconds / seconds_a_day + 1} {(minutes / 60).zero_pad(2)}:{(minutes % 60).zero_pad(2)}"
}

fn main() {
  log = record()
  samples = days * seconds_a_day
  Console.print("{samples.with_commas()} samples took {log.size.with_commas()} bytes.")
  report(log)
}
