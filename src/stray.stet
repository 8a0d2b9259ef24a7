// A sense wire that bounces reads about 0 mV. A reading is stray if it's below a quarter of the
// cutoff, and is otherwise trusted.

import ./sample { above_any_voltage, names_lowest, or_above_any }

must not panic

pub fn least_trusted_mv(cutoff_mv: u16) -> u16 { cutoff_mv.ceil_div(4) }

pub fn is_stray(voltage: u16?, cutoff_mv: u16) -> Bool {
  claim result == reads_stray(voltage, cutoff_mv)

  voltage is some(mv) and mv < least_trusted_mv(cutoff_mv)
}

// Returns the cell that would be the lowest if the stray readings were missing.
pub fn find_lowest_trusted(voltages: [u16?], cutoff_mv: u16) -> Size? {
  claim names_lowest(trusted_of(voltages, cutoff_mv), result)

  lowest = try voltages.find_min_by(voltage => {
    if is_stray(voltage, cutoff_mv) { above_any_voltage } else { or_above_any(voltage) }
  })

  if voltages[lowest] is none or is_stray(voltages[lowest], cutoff_mv) { none } else { lowest }
}

// The rule again, for claims.
pub spec fn reads_stray(voltage: u16?, cutoff_mv: u16) -> Bool {
  voltage is some(mv) and 4 * mv < cutoff_mv
}

pub spec fn reads_trusted(voltage: u16?, cutoff_mv: u16) -> Bool {
  voltage is not none and not reads_stray(voltage, cutoff_mv)
}

// These voltages, with each stray one missing.
pub spec fn trusted_of(voltages: [u16?], cutoff_mv: u16) -> [u16?] {
  voltages.map(voltage => if reads_stray(voltage, cutoff_mv) { none } else { voltage })
}
