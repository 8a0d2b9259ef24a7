// One reading of a whole pack, and the rule that says which of its cells is the lowest.

pub data Sample {
  // This is in any unit that the logger likes, and is kept exactly.
  time: Int,
  // This is positive while the pack discharges, and negative while it charges.
  current_ma: i32,
  // Each cell's voltage, or none if its sensor is disconnected.
  voltages_mv: List<u16?>,
}

// Returns the index of the cell with the lowest voltage, or none if every sensor is disconnected.
// In a tie, the smallest index wins.
pub fn Sample.lowest_cell(self) -> Size? {
  claim names_lowest(@voltages_mv, result)

  find_lowest(@voltages_mv)
}

pub fn find_lowest(voltages: [u16?]) -> Size? {
  claim names_lowest(voltages, result)
  claim if result is some(cell) { cell < voltages.size }

  var lowest: Size = 0, lowest_mv = above_any_voltage
  for cell, voltage in voltages {
    invariant if lowest_mv == above_any_voltage {
      names_lowest(voltages[..cell], none)
    } else {
      names_lowest(voltages[..cell], lowest) and voltages[lowest] is some(mv) and mv == lowest_mv
    }

    mv = or_above_any(voltage)
    if mv < lowest_mv { (lowest, lowest_mv) = (cell, mv) }
  }

  if lowest_mv == above_any_voltage { none } else { lowest }
}

// A search for a minimum counts a missing cell as this, so that it needs no branch for one.
pub const above_any_voltage = 1 << 16

pub fn or_above_any(voltage: u16?) -> Int {
  if voltage is some(mv) { Int(mv) } else { above_any_voltage }
}

// Whether `answer` is the right answer to "which cell is the lowest?".
pub spec fn names_lowest(voltages: [u16?], answer: Size?) -> Bool {
  lowest = answer else return every voltage in voltages { voltage is none }
  lowest < voltages.size
    and voltages[lowest] is some(lowest_mv)
    and every cell, voltage in voltages {
      if voltage is some(mv) { lowest_mv < mv or (lowest_mv == mv and lowest <= cell) }
    }
}
