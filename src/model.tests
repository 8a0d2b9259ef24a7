import random

const offsets_mv = [0, 30, -40, 10]
const sags_milli_ohms = [30, 32, 55, 28]

fn sample_at(level_mv: Int, current_ma: Int) -> Sample {
  voltages_mv = List<u16?>.filled_by(4, cell => {
    u16(level_mv + offsets_mv[cell] - sags_milli_ohms[cell] * current_ma / 1000)
  })

  Sample { time: 0, current_ma: i32(current_ma), voltages_mv }
}

// Shows the model a sample, and returns its worst miss.
fn Model.see(edit self, seen: Sample) -> Int {
  var predicted = [u16(0); 4]
  shift = @shared_shift(seen.current_ma, seen.voltages_mv)
  @predict(seen.current_ma, shift, edit predicted)
  @learn(seen.current_ma, shift, predicted, seen.voltages_mv)
  var worst = 0
  for cell, voltage in seen.voltages_mv {
    if voltage is some(mv) { worst = max(worst, (Int(mv) - predicted[cell]).abs()) }
  }

  worst
}

fn trained() -> Model {
  var model = Model.new(4, 3000), rng = random.new(1)
  model.start_page(sample_at(4000, 0), _ => 0)
  for _ in 0..500 { _ = model.see(sample_at(4000, rng.between(-3000, 20_000))) }
  model
}

test "it learns each cell's offset and sag" {
  model = trained()
  for cell in 0..4 {
    fit = try model.fit(cell, sample_at(4000, 0).voltages_mv)
    expect (fit.offset_mv - offsets_mv[cell]).abs() <= 1
    expect (fit.sag_micro_ohms - sags_milli_ohms[cell] * 1000).abs() <= 300
  }
}

test "one shift explains a move that every cell makes" {
  var model = trained()
  expect (model.shared_shift(5000, sample_at(3700, 5000).voltages_mv) + 300).abs() <= 1
  expect model.see(sample_at(3700, 5000)) <= 2
}

// A reading of 0 is left out for being stray, and the others only for being extreme.
test "one wild sensor doesn't shift the pack" {
  var wild = sample_at(4000, 0)
  wild.voltages_mv[1] = each(u16(0), 750, 9000)
  expect trained().shared_shift(0, wild.voltages_mv).abs() <= 1
}

test "the sags survive the start of a page" {
  before = trained()
  var model = Model.new(4, 3000)
  model.start_page(sample_at(3800, 2000), cell => before.stored_sag(cell))
  expect model.see(sample_at(3800, 18_000)) <= 3
}

test "a missing cell has no fit, and is left out of the average" {
  model = trained()
  voltages: List<u16?> = [4000, 4030, none, none]
  expect model.fit(2, voltages) is none and model.fit(4, voltages) is none
  expect ((try model.fit(1, voltages)).offset_mv - 15).abs() <= 1
}
