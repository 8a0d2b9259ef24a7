// A voltage is stored as a whole number of steps from what was expected. Large steps make for small
// numbers, so this module finds the largest that will do.

import ./settings { Settings }

pub type Step = coarse | fine | exact

pub type StepSize = Int where 1 <= it < 1 << 17

// The voltages from low to high, with both ends included.
pub data Window { low: u16, high: u16 }

// Steps of this size can't jump over a window that's the error limit wide on both sides.
pub fn Step.size_mv(self, settings: Settings) -> StepSize {
  match self {
    :coarse => 2 * Int(settings.max_error_mv) + 1
    :fine => 2 * Int(settings.fine_limit_mv()) + 1
    :exact => 1
  }
}

// Returns the voltage in the window that's cheapest to store. That's the expected one if possible,
// and otherwise the nearest that the largest possible step lands on.
pub inline fn Window.cheapest(self, expected: u16, settings: Settings) -> u16 {
  claim if @low <= @high { @low <= result <= @high }

  if (@low <= expected) & (expected <= @high) { return expected }
  @landing(expected, Step.coarse.size_mv(settings))
    else @landing(expected, Step.fine.size_mv(settings))
    else if expected < @low { @low } else { @high }
}

// Returns where steps of this size, from a voltage outside the window, first land in it.
fn Window.landing(self, start: u16, size: StepSize) -> u16? {
  claim if result is some(mv) { @low <= mv <= @high }

  mv = if start < @low {
    Int(start) + (Int(@low) - start).round_up(size)
  } else {
    Int(start) - (Int(start) - @high).round_up(size)
  }

  if @low <= mv <= @high { u16(mv) } else { none }
}
