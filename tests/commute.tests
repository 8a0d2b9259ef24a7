import celllog { Reader, Sample, Settings }
import random
import ../demo/bike { Bike }
import ./helpers/faithful { expect_faithful }
import ./helpers/logger { log_of }
import ./helpers/reading { replay }
import ./helpers/sags { sags_after }

const commuter = Settings { cell_count: 13, cutoff_mv: 3000, current_step_ma: 50 }

// Returns the half hour of the bike's first ride.
fn first_ride(edit sensors: Bike) -> List<Sample> {
  for _ in 0..8 * 3600 { _ = sensors.next() }
  List.filled_by(1800, _ => sensors.next())
}

test "a ride keeps the rules, in under two bytes a sample" {
  var sensors = Bike.new(1)
  samples = first_ride(edit sensors)
  log = log_of(commuter, samples)
  expect_faithful(commuter, samples, replay(log))
  expect log.size < 2 * samples.size
}

test "one ride is enough to learn each cell's sag to within 1 mV/A" {
  var sensors = Bike.new(2)
  log = log_of(commuter, first_ride(edit sensors))
  var reader = Reader.new(log)
  sags = sags_after(edit reader, 1800)
  for cell in 0..13 {
    expect (sags[cell] - sensors.sag_micro_ohms(cell)).abs() < 1000
  }
}

test "a day in the shed doesn't change the sag that a ride taught" {
  var sensors = Bike.new(2), rng = random.new(1)
  var samples = first_ride(edit sensors)
  for _ in 0..600 { samples.push(sensors.next()) }
  resting = sensors.next()
  for second in 0..86_400 {
    samples.push(Sample {
      time: resting.time + second,
      current_ma: i32(rng.between(-10, 10)),
      voltages_mv: resting.voltages_mv.map(cell => cell.map(mv => u16(mv + rng.between(-1, 1)))),
    })
  }

  log = log_of(Settings { cell_count: 13, cutoff_mv: 3000, max_error_mv: 1 }, samples)
  var reader = Reader.new(log)
  taught = sags_after(edit reader, 2400)
  for cell, sag in sags_after(edit reader, 86_400) { expect (sag - taught[cell]).abs() < 100 }
}
