// Works out which cell limited a ride. It only looks at which cell is lowest and at sides of the
// cutoff, so given the log's own cutoff, it answers as the sensors' own readings would.

import ./sample { Sample, names_lowest }

must only panic explicitly

// The moment when a cell first fell below the cutoff, and the cell that was lowest then.
pub data Cutoff { time: Int, cell: Size }

pub type Ride {
  pub readonly cutoff_mv: u16,
  lowest_counts: List<Size> = [],
  pub readonly first_cutoff: Cutoff? = none,
}
  claim @lowest_counts.size == 0 or @lowest_counts[@lowest_counts.size - 1] > 0
  claim if @first_cutoff is some(cutoff) {
    cutoff.cell < @lowest_counts.size and @lowest_counts[cutoff.cell] > 0
  }

pub fn Ride.new(cutoff_mv: u16) -> Ride {
  claim result.cutoff_mv == cutoff_mv and result.first_cutoff is none
  claim every cell: Size { result.times_lowest(cell) == 0 }

  Ride { cutoff_mv }
}

pub fn Ride.add(edit self, latest: Sample) {
  claim @cutoff_mv == old @cutoff_mv
  claim every cell: Size {
    @times_lowest(cell)
      == (old self).times_lowest(cell) + Int(names_lowest(latest.voltages_mv, cell))
  }

  claim if old @first_cutoff is none and has_cell_below(latest, @cutoff_mv) {
    @first_cutoff is some(cutoff) and describes(cutoff, latest)
  } else {
    @first_cutoff == old @first_cutoff
  }

  cell = latest.lowest_cell() else return
  @lowest_counts.grow_to(cell + 1, 0)
  @lowest_counts[cell] += 1
  if @first_cutoff is none and latest.voltages_mv[cell] is some(mv) and mv < @cutoff_mv {
    @first_cutoff = Cutoff { time: latest.time, cell }
  }
}

// Returns how many samples had this cell as their lowest.
pub fn Ride.times_lowest(self, cell: Int) -> Size { @lowest_counts.get(cell) else 0 }

// Returns the cell that first fell below the cutoff, or if none did, the one that was most often
// the lowest. In a tie, the smallest index wins. It's none if no sensor was ever connected.
pub fn Ride.limiting_cell(self) -> Size? {
  claim if @first_cutoff is some(cutoff) {
    result == cutoff.cell
  } else if result is some(blamed) {
    every cell: Size {
      @times_lowest(cell) < @times_lowest(blamed)
        or (@times_lowest(cell) == @times_lowest(blamed) and blamed <= cell)
    }
  } else {
    every cell: Size { @times_lowest(cell) == 0 }
  }

  // A cell that was never the lowest is never blamed.
  claim if result is some(blamed) { @times_lowest(blamed) > 0 }

  if @first_cutoff is some(cutoff) { return cutoff.cell }
  try @lowest_counts.find_min_by(count => -count)
}

pub spec fn has_cell_below(reading: Sample, cutoff_mv: u16) -> Bool {
  any voltage in reading.voltages_mv { voltage is some(mv) and mv < cutoff_mv }
}

// Whether this has the sample's time and its lowest cell.
pub spec fn describes(cutoff: Cutoff, reading: Sample) -> Bool {
  cutoff.time == reading.time and names_lowest(reading.voltages_mv, cutoff.cell)
}

// A Ride holds nothing but what it tells.
pub proof fn same_answers_same_ride(one: Ride, other: Ride) {
  claim if one.cutoff_mv == other.cutoff_mv
      and one.first_cutoff == other.first_cutoff
      and every cell: Size { one.times_lowest(cell) == other.times_lowest(cell) } {
    one == other
  }
}
