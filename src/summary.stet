// Sums up a log's rides for each cell, and names the one to suspect.

import ./sample { Sample }
import ./stray { is_stray, reads_stray, trusted_of }
import ./surveyed_ride { SurveyedRide }

must only panic explicitly

pub data Summary {
  // These three are of the whole log. A report is of damage, or of a hole.
  rides: Size = 0,
  incomplete_rides: Size = 0,
  reports: Size = 0,
  // These are of the log's last pack, so they go back to the latest change of cell count.
  cells: List<CellSummary> = [],
}

pub data CellSummary {
  // This leaves out an incomplete ride with no cutoff, since its lost part may have held one.
  rides_limited: Size = 0,
  // How many of those rides had a cutoff.
  cutoffs: Size = 0,
  rides_missing: Size = 0,
  // This is from the latest ride that has a sag for the cell.
  sag_micro_ohms: Int? = none,
  // How many samples outside any ride had the cell below cutoff.
  idle_samples_below: Size = 0,
  // How many of its readings, in rides or outside them, were below a quarter of the cutoff. The
  // figures above take those as missing.
  stray_readings: Size = 0,
}

// Returns the cell with the most cutoffs, then the most rides limited, then the smallest index.
// It's none if no cell has limited a ride.
pub fn Summary.suspect(self) -> Size? {
  claim (result is none) == @cells.all(figures => figures.rides_limited == 0)
  claim if result is some(blamed) {
    blamed < @cells.size and @cells[blamed].rides_limited > 0 and every cell, figures in @cells {
      if figures.rides_limited > 0 and cell != blamed {
        (figures.cutoffs, figures.rides_limited, -cell)
          < (@cells[blamed].cutoffs, @cells[blamed].rides_limited, -blamed)
      }
    }
  }

  worst =
    try @cells.find_min_by(cell => (cell.rides_limited == 0, -cell.cutoffs, -cell.rides_limited))
  if @cells[worst].rides_limited > 0 { worst } else { none }
}

internal fn Summary.start_pack(edit self, cell_count: Size) {
  @cells = List.filled(cell_count, CellSummary {})
}

internal fn Summary.add_ride(edit self, ride: SurveyedRide) {
  require ride.cells.size == @cells.size

  @rides += 1
  if ride.is_incomplete { @incomplete_rides += 1 }
  for cell, edit figures in @cells {
    if ride.limiting_cell == cell {
      if ride.first_cutoff is not none or not ride.is_incomplete { figures.rides_limited += 1 }
      if ride.first_cutoff is not none { figures.cutoffs += 1 }
    }

    if ride.cells[cell].was_missing { figures.rides_missing += 1 }
    if ride.cells[cell].sag_micro_ohms is some(sag) { figures.sag_micro_ohms = sag }
  }
}

// Takes a sample that's outside any ride.
internal fn Summary.add_idle(edit self, idle: Sample, cutoff_mv: u16) {
  require idle.voltages_mv.size == @cells.size
  claim @cells.size == old @cells.size
  claim every cell, before in old @cells {
    @cells[cell].idle_samples_below
        == before.idle_samples_below + Int(idle.voltages_mv[cell] is some(mv) and mv < cutoff_mv)
      and CellSummary { ..@cells[cell], idle_samples_below: before.idle_samples_below } == before
  }

  for cell, voltage in idle.voltages_mv {
    if voltage is some(mv) and mv < cutoff_mv { @cells[cell].idle_samples_below += 1 }
  }
}

// Counts a sample's stray readings, and makes each a missing one.
internal fn Summary.take_strays(edit self, edit voltages: [u16?], cutoff_mv: u16) {
  require voltages.size == @cells.size
  claim voltages == trusted_of(old voltages, cutoff_mv)
  claim @cells.size == old @cells.size
  claim every cell, before in old @cells {
    @cells[cell].stray_readings
        == before.stray_readings + Int(reads_stray((old voltages)[cell], cutoff_mv))
      and CellSummary { ..@cells[cell], stray_readings: before.stray_readings } == before
  }

  for cell, edit voltage in voltages {
    if is_stray(voltage, cutoff_mv) {
      @cells[cell].stray_readings += 1
      voltage = none
    }
  }
}
