// Works out which cell limited a ride. It only looks at which cell is lowest and at sides of the
// cutoff, so a log gives the same answer as the sensors' own readings would.

import ./sample { Sample }

must only panic explicitly

// The moment when a cell first fell below the cutoff, and the cell that was lowest then.
pub data Cutoff { time: Int, cell: Size }

pub type Ride {
  cutoff_mv: u16,
  lowest_counts: List<Size> = [],
  pub readonly first_cutoff: Cutoff? = none,
}

pub fn Ride.new(cutoff_mv: u16) -> Ride { Ride { cutoff_mv } }

pub fn Ride.add(edit self, latest: Sample) {
  cell = latest.lowest_cell() else return
  @lowest_counts.grow_to(cell + 1, 0)
  @lowest_counts[cell] += 1
  if @first_cutoff is none and latest.voltages_mv[cell] is some(mv) and mv < @cutoff_mv {
    @first_cutoff = Cutoff { time: latest.time, cell }
  }
}

// Returns how many samples had this cell as their lowest.
pub fn Ride.times_lowest(self, cell: Int) -> Size { @lowest_counts.get(cell) else 0 }

// Returns the cell that first fell below the cutoff, or if none did, the one that was most often
// the lowest. In a tie, the smallest index wins. It's none if no sensor was ever connected.
pub fn Ride.limiting_cell(self) -> Size? {
  if @first_cutoff is some(cutoff) { return cutoff.cell }
  try @lowest_counts.find_min_by(count => -count)
}
