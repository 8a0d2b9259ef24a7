// Teaches three cells' sags in a ten-minute ride, and checks them after two weeks of standing still
// with a current sensor that's up to 250 mA out.

import celllog { Reader, Sample, Settings, Writer }
import random
import ../tests/helpers/sags { sags_after }

const sags_milli_ohms = [12, 18, 11]
const ten_minutes = 600
const two_weeks = 14 * 86_400

fn record(settings: Settings, steady_ma: Int, flushes_each_minute: Bool) -> List<u8> {
  var writer = Writer.new(settings), log = List<u8>(), rng = random.new(1)
  for time in 0..2 * ten_minutes + two_weeks {
    current_ma = if time < ten_minutes { rng.between(0, 15_000) } else { steady_ma }
    voltages_mv = List<u16?>.filled_by(3, cell => {
      u16(3900 - sags_milli_ohms[cell] * current_ma / 1000 + rng.between(-1, 1))
    })

    sample = Sample { time, current_ma: i32(current_ma + rng.between(-250, 250)), voltages_mv }
    writer.add(sample, page => log.extend(page))
    if flushes_each_minute and time % 60 == 59 { writer.flush(page => log.extend(page)) }
  }

  writer.flush(page => log.extend(page))
  log
}

fn check_sags(
  title: Str,
  settings: Settings,
  steady_ma: Int = 0,
  flushes_each_minute: Bool = false,
) {
  log = record(settings, steady_ma, flushes_each_minute)
  var reader = Reader.new(log)
  taught = sags_after(edit reader, 2 * ten_minutes)
  kept = sags_after(edit reader, two_weeks)
  for cell, real in sags_milli_ohms {
    if (taught[cell] - 1000 * real).abs() > 2000 or (kept[cell] - taught[cell]).abs() > 100 {
      panic("with {title}, the ride taught {taught} microohms, and two weeks left {kept}")
    }
  }
}

fn main() {
  defaults = Settings { cell_count: 3, cutoff_mv: 3000 }
  check_sags("the defaults", defaults)
  check_sags("nothing rounded", Settings { ..defaults, max_error_mv: 0 })
  check_sags("50 mA steps", Settings { ..defaults, current_step_ma: 50 })
  check_sags("a flush each minute", defaults, flushes_each_minute: true)
  check_sags("a steady charge", defaults, steady_ma: -2000)
}
