// Checks the size of eight weeks' log when one cell is disconnected, or stuck at 0 mV, throughout.

import celllog { Settings, Writer }
import ../demo/bike { Bike, cutoff_mv, seconds_a_day, worn_cell }

// Version 3 is allowed 10% more than version 2 took.
fn check_size(cell: Size, voltage: u16?, size_in_version_2: Size) {
  settings = Settings { cell_count: bike.cell_count, cutoff_mv, current_step_ma: 50 }
  var sensors = Bike.new(1), writer = Writer.new(settings), log = List<u8>()
  for _ in 0..56 * seconds_a_day {
    var sample = sensors.next()
    sample.voltages_mv[cell] = voltage
    writer.add(sample, page => log.extend(page))
  }

  writer.flush(page => log.extend(page))
  if 10 * log.size > 11 * size_in_version_2 {
    panic(
      "with a bad wire on cell {cell}, the log has grown from {size_in_version_2} to {log.size}"
    )
  }
}

fn main() {
  check_size(0, none, 326_728)
  check_size(0, 0, 416_115)
  check_size(worn_cell, none, 1_288_437)
  check_size(worn_cell, 0, 1_735_716)
}
