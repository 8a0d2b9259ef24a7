// Times eight weeks of one sample a second, and says how large their log is.

import celllog { Reader, Settings, Writer }
import ../demo/bike { Bike, seconds_a_day }

const days = 56

fn measure(title: Str, settings: Settings, page_size: Int) {
  var sensors = Bike.new(1), writer = Writer.new(settings, page_size), log = List<u8>()
  var writing = 0s
  for _ in 0..days * 24 {
    hour = List.filled_by(3600, _ => sensors.next())
    start = Clock.monotonic()
    for sample in hour { writer.add(sample, page => log.extend(page)) }
    writing += Clock.monotonic() - start
  }

  writer.flush(page => log.extend(page))

  var reader = Reader.new(log), count = 0
  start = Clock.monotonic()
  while reader.next() is not none { count += 1 }
  reading = Clock.monotonic() - start
  if count != days * seconds_a_day { panic("the log has {count} samples") }

  bits = (8.0 * F64(log.size) / F64(count)).to_fixed(2)
  Console.print(
    "{title}: {log.size.with_commas()} bytes, {bits} bits a sample, "
      + "{writing.micros() * 1000 / count} ns to write, {reading.micros() * 1000 / count} ns to read"
  )
}

fn main() {
  defaults = Settings { cell_count: bike.cell_count, cutoff_mv: bike.cutoff_mv }
  stepped = Settings { ..defaults, current_step_ma: 50 }
  measure("nothing rounded", Settings { ..defaults, max_error_mv: 0 }, 1024)
  measure("the defaults", defaults, 1024)
  measure("current in 50 mA steps", stepped, 1024)
  measure("the same, in 4 KB pages", stepped, 4096)
}
