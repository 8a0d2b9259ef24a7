import celllog { Reader, Sample, Settings }
import random
import ./helpers/logger { Logger, log_of }
import ./helpers/sags { sags_after }

type Limit = u16 where it <= 8
type Interval = Int where 2 <= it <= 500

const sags_milli_ohms = [12, 18, 11]

// The current's sensor is up to noise_ma out, and each cell's up to 1 mV.
fn reading(edit rng: random.Rng, time: Int, current_ma: Int, noise_ma: Int = 10) -> Sample {
  Sample {
    time,
    current_ma: i32(current_ma + rng.between(-noise_ma, noise_ma)),
    voltages_mv: List<u16?>.filled_by(3, cell => {
      u16(3900 - sags_milli_ohms[cell] * current_ma / 1000 + rng.between(-1, 1))
    }),
  }
}

test "a parked bike keeps its sags, however often its pages end" (
  seed: Int,
  max_error_mv: Limit,
  flush_every: Interval,
  spare_bytes: u8,
) {
  (riding, settling, parked) = (300, 200, 2000)
  settings = Settings { cell_count: 3, cutoff_mv: 3000, max_error_mv }
  var logger = Logger.new(settings, 64 + Int(spare_bytes)), rng = random.new(seed)
  for time in 0..riding + settling + parked {
    current_ma = if time < riding { rng.between(0, 15_000) } else { 0 }
    expect logger.add(reading(edit rng, time, current_ma))
    if time % flush_every == 0 { logger.flush() }
  }

  log = logger.finish()
  var reader = Reader.new(log)
  taught = sags_after(edit reader, riding + settling)
  for cell, sag in sags_after(edit reader, parked) {
    expect (taught[cell] - 1000 * sags_milli_ohms[cell]).abs() < 2000
    expect sag == taught[cell]
  }
}

test "a day in the shed with a noisy current sensor doesn't fade the sags" {
  (riding, parked) = (600, 86_400)
  var rng = random.new(1)
  samples = List.filled_by(riding + parked, time => {
    current_ma = if time < riding { rng.between(0, 15_000) } else { 0 }
    reading(edit rng, time, current_ma, noise_ma: 100)
  })

  log = log_of(Settings { cell_count: 3, cutoff_mv: 3000 }, samples)
  var reader = Reader.new(log)
  taught = sags_after(edit reader, riding)
  for cell, sag in sags_after(edit reader, parked) { expect (sag - taught[cell]).abs() <= 100 }
}

type Noise = Int where -250 <= it <= 250
type Steady = Int where -30_000 <= it <= 30_000

// What the sensors say while the bike stands still. The voltages may do anything.
data Still { noise_ma: Noise, voltages_mv: [u16; 3], ends_page: Bool }

test "standing still changes no sag, whatever the voltages do and wherever pages end" (
  seed: Int,
  max_error_mv: u16,
  fine_error_mv: u16,
  spare_bytes: u8,
  steady_ma: Steady,
  first: Still,
  more: List<Still>,
) {
  settings = Settings { cell_count: 3, cutoff_mv: 3000, max_error_mv, fine_error_mv }
  var logger = Logger.new(settings, 58 + Int(spare_bytes)), rng = random.new(seed)

  // A sudden stop is seen at once. A gentle one takes 64 samples to tell from a change of speed.
  (slowing_ma, settling) = each((5000, 1), (-700, 1), (100, 64), (-20, 64))
  var ride = List.filled_by(50, _ => rng.between(0, 15_000))
  for left in reverse 1..=6 { ride.push(steady_ma + first.noise_ma + left * slowing_ma) }
  for current_ma in ride {
    sample = Sample { ..reading(edit rng, 0, current_ma), current_ma: i32(current_ma) }
    expect logger.add(sample)
  }

  (stills, parked) = ([first] + more, 200)
  for at in 0..parked {
    still = stills[at % stills.size]
    current_ma = i32(steady_ma + still.noise_ma)
    sample = Sample { time: at, current_ma, voltages_mv: still.voltages_mv.map(mv => mv) }
    expect logger.add(sample)
    if still.ends_page { logger.flush() }
  }

  log = logger.finish()
  var reader = Reader.new(log)
  taught = sags_after(edit reader, ride.size + settling)
  for _ in settling..parked { expect sags_after(edit reader, 1) == taught }
}

type Riding = jumps(Int) | ramps(Int) | eases(Int)

// Returns the worst error in a sag after ten minutes of riding, in microohms, as the mean of ten
// rides.
fn error_after(riding: Riding) -> Int {
  var total = 0
  for seed in 0..10 {
    var rng = random.new(seed), current_ma = 0, demand_ma = 0
    samples = List.filled_by(600, time => {
      match riding {
        :jumps(hold) => if time % hold == 0 { current_ma = rng.between(0, 15_000) }
        :ramps(step_ma) => current_ma = (time * step_ma % 30_000 - 15_000).abs()
        :eases(lag) => {
          if time % (4 * lag) == 0 { demand_ma = rng.between(0, 15_000) }
          current_ma += (demand_ma - current_ma) / lag
        }
      }

      reading(edit rng, time, current_ma)
    })

    log = log_of(Settings { cell_count: 3, cutoff_mv: 3000 }, samples)
    var reader = Reader.new(log), worst = 0
    for cell, sag in sags_after(edit reader, samples.size) {
      worst = max(worst, (sag - 1000 * sags_milli_ohms[cell]).abs())
    }

    total += worst
  }

  total / 10
}

test "a ride teaches as well as it did in version 1, even if its current changes gently" {
  (riding, error_in_version_1) = each(
    (Riding.jumps(1), 188),
    (Riding.jumps(20), 664),
    (Riding.jumps(60), 3148),
    (Riding.ramps(50), 14_980),
    (Riding.ramps(400), 6011),
    (Riding.eases(3), 1441),
    (Riding.eases(10), 10_921),
  )

  expect error_after(riding) <= error_in_version_1 + 100
}

test "a load that creeps by 7 mA a sample soon teaches nothing, and one of 8 may go on" {
  creep_ma = each(1..=8)
  var rng = random.new(1)
  samples = List.filled_by(1520, time => {
    current_ma = 1000 + 100 * min(time, 19) + creep_ma * max(time - 19, 0)
    reading(edit rng, time, current_ma, noise_ma: 0)
  })

  log = log_of(Settings { cell_count: 3, cutoff_mv: 3000 }, samples, 65_536)
  var reader = Reader.new(log)
  taught = sags_after(edit reader, 20 + 8)
  expect (sags_after(edit reader, samples.size - 28) == taught) == (creep_ma < 8)
}
