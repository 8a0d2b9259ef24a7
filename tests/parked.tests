import celllog { Reader, Sample, Settings, Writer }
import random
import ./helpers { log_of }

type Limit = u16 where it <= 8
type Interval = Int where 2 <= it <= 500

const sags_milli_ohms = [12, 18, 11]

// The current's sensor is up to noise_ma out, and each cell's up to 1 mV.
fn reading(edit rng: random.Rng, time: Int, current_ma: Int, noise_ma: Int = 10) -> Sample {
  Sample {
    time,
    current_ma: i32(current_ma + rng.between(-noise_ma, noise_ma)),
    voltages_mv: List<u16?>.filled_by(3, cell => {
      u16(3900 - sags_milli_ohms[cell] * current_ma / 1000 + rng.between(-1, 1))
    }),
  }
}

// Returns each cell's sag at the end of the next `count` samples.
fn sags_after(edit reader: Reader, count: Size) -> List<Int> {
  for _ in 0..count { _ = reader.next() }
  List.filled_by(3, cell => reader.fit(cell)?.sag_micro_ohms else panic("no sensor is loose"))
}

test "a parked bike keeps its sags, however often its pages end" (
  seed: Int,
  max_error_mv: Limit,
  flush_every: Interval,
  spare_bytes: u8,
) {
  (riding, settling, parked) = (300, 200, 2000)
  settings = Settings { cell_count: 3, cutoff_mv: 3000, max_error_mv }
  var writer = Writer.new(settings, 64 + Int(spare_bytes)), log = List<u8>(), rng = random.new(seed)
  for time in 0..riding + settling + parked {
    current_ma = if time < riding { rng.between(0, 15_000) } else { 0 }
    writer.add(reading(edit rng, time, current_ma), page => log.extend(page))
    if time % flush_every == 0 { writer.flush(page => log.extend(page)) }
  }

  writer.flush(page => log.extend(page))
  var reader = Reader.new(log)
  taught = sags_after(edit reader, riding + settling)
  for cell, sag in sags_after(edit reader, parked) {
    expect (taught[cell] - 1000 * sags_milli_ohms[cell]).abs() < 2000

    // A page's header keeps a sag to the nearest 31 microohms.
    expect (sag - taught[cell]).abs() <= 31
  }
}

test "a day in the shed with a noisy current sensor doesn't fade the sags" {
  (riding, parked) = (600, 86_400)
  var rng = random.new(1)
  samples = List.filled_by(riding + parked, time => {
    current_ma = if time < riding { rng.between(0, 15_000) } else { 0 }
    reading(edit rng, time, current_ma, noise_ma: 100)
  })

  log = log_of(Settings { cell_count: 3, cutoff_mv: 3000 }, samples)
  var reader = Reader.new(log)
  taught = sags_after(edit reader, riding)
  for cell, sag in sags_after(edit reader, parked) { expect (sag - taught[cell]).abs() <= 100 }
}
