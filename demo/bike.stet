// A made-up commuter's bike, for the demo, the benchmark and the tests. It's sampled once a second,
// is ridden twice a day, and is charged every other night.

import celllog { Sample }
import random

pub const cell_count = 13
pub const cutoff_mv = 3000
pub const seconds_a_day = 86_400

// This cell has lost a tenth of its capacity, and sags half as much again as the others.
pub const worn_cell = 8

// This cell's sensor comes loose for part of every third day.
const loose_cell = 3

// A lithium cell's resting voltage, for each tenth of its charge.
const resting_mv = [
  2800.0, 3400.0, 3520.0, 3590.0, 3640.0, 3700.0, 3790.0, 3880.0, 3970.0, 4070.0, 4190.0,
]

type Cell { capacity_ah: F64, ohms: F64, charge: F64 }

pub type Bike {
  rng: random.Rng,
  cells: List<Cell>,
  seconds: Int = 0,
  demand_amps: F64 = 0.0,
  amps: F64 = 0.0,
  // The current of the last half minute or so, from which the cells haven't yet recovered.
  recent_amps: F64 = 0.0,
  has_cut_out: Bool = false,
}

pub fn Bike.new(seed: Int) -> Bike {
  var rng = random.new(seed)
  var cells = List.filled_by(cell_count, _ => Cell {
    capacity_ah: 14.0 + 0.08 * rng.normal(),
    ohms: 0.012 + 0.0008 * rng.normal(),
    charge: 0.95 + 0.004 * rng.normal(),
  })

  cells[worn_cell] = Cell { capacity_ah: 12.6, ohms: 0.018, charge: 0.96 }
  Bike { rng, cells }
}

pub fn Bike.sag_micro_ohms(self, cell: Size) -> Int { whole(@cells[cell].ohms * 1_000_000.0) }

// Moves on by a second, and reads the sensors. Each has a little noise.
pub fn Bike.next(edit self) -> Sample {
  @amps = @choose_amps()
  @recent_amps += (@amps - @recent_amps) / 30.0
  is_loose = @seconds / seconds_a_day % 3 == 2 and @is_between(8 * 60 + 10, 12 * 60)
  var voltages_mv = List<u16?>()
  for index, edit cell in @cells {
    cell.charge -= @amps / 3600.0 / cell.capacity_ah
    drop_mv = 1000.0 * cell.ohms * (@amps + 0.3 * @recent_amps)
    mv = whole(at_rest_mv(cell.charge) - drop_mv + 0.7 * @rng.normal())
    if mv < cutoff_mv { @has_cut_out = true }
    voltages_mv.push(if is_loose and index == loose_cell { none } else { u16(mv) })
  }

  current_ma = i32(whole(1000.0 * @amps + 5.0 * @rng.normal()))
  @seconds += 1
  Sample { time: @seconds - 1, current_ma, voltages_mv }
}

fn Bike.choose_amps(edit self) -> F64 {
  if @is_between(8 * 60, 8 * 60 + 30) or @is_between(17 * 60, 17 * 60 + 30) {
    if @has_cut_out { return 0.0 }
    if @rng.below(20) == 0 {
      @demand_amps = if @rng.below(4) == 0 { 0.0 } else { 1.0 + 15.0 * @rng.float() }
    }

    return (@amps + @demand_amps * (1.0 + 0.05 * @rng.normal())) / 2.0
  }

  @has_cut_out = false
  is_plugged_in = @seconds / seconds_a_day % 2 == 1 and @is_between(19 * 60, 24 * 60)
  if is_plugged_in and @cells.all(cell => cell.charge < 0.96) { -3.0 } else { 0.0 }
}

fn Bike.is_between(self, from_minute: Int, to_minute: Int) -> Bool {
  from_minute <= @seconds % seconds_a_day / 60 < to_minute
}

fn at_rest_mv(charge: F64) -> F64 {
  tenth = (charge * 10.0).floor().to_int_clamped(0, 9)
  resting_mv[tenth] + (resting_mv[tenth + 1] - resting_mv[tenth]) * (charge * 10.0 - F64(tenth))
}

fn whole(number: F64) -> Int {
  number.round().to_int() else panic("the bike's numbers are small")
}
