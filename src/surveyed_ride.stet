// What a survey says of one ride, and how that's gathered from the ride's samples.

import ./ride { Cutoff, Ride }
import ./sample { Sample }

must only panic explicitly

pub data SurveyedRide {
  // The times of its first and last loaded samples.
  first_time: Int,
  last_time: Int,
  loaded_count: Size,
  cells: List<CellInRide>,
  // This may be in any of its samples, loaded or not.
  first_cutoff: Cutoff?,
  // The first cutoff's cell, or else the one that was most often lowest under load. In a tie, the
  // smallest index wins. It's none if there's neither.
  limiting_cell: Size?,
  // Whether it may have lost samples to damage or a hole that was reported.
  is_incomplete: Bool,
}

// What a cell did in a ride's loaded samples. A stray reading counts as a missing one.
pub data CellInRide {
  times_lowest: Size,
  was_missing: Bool,
  // Its sag at the last of them. It's none if the cell is missing there, or the sag isn't above
  // zero.
  sag_micro_ohms: Int?,
}

// A ride that may still take more samples.
pub type OpenRide {
  pub readonly first_time: Int,
  pub readonly last_loaded_time: Int,
  // The time of its latest sample, loaded or not.
  pub readonly latest_time: Int,
  pub readonly loaded_count: Size = 0,
  // Any sample may have the cutoff, but only the loaded ones say which cell is usually lowest.
  pub readonly all: Ride,
  pub readonly loaded: Ride,
  pub readonly was_missing: List<Bool>,
  pub readonly sags: List<Int?>,
  pub is_incomplete: Bool = false,
} where sags.size == was_missing.size
  claim @loaded.cutoff_mv == @all.cutoff_mv

// Makes a ride that's ready to be given its first sample.
pub fn OpenRide.new(time: Int, cell_count: Size, cutoff_mv: u16) -> OpenRide {
  OpenRide {
    first_time: time,
    last_loaded_time: time,
    latest_time: time,
    all: Ride.new(cutoff_mv),
    loaded: Ride.new(cutoff_mv),
    was_missing: List.filled(cell_count, false),
    sags: List<Int?>.filled(cell_count, none),
  }
}

pub fn OpenRide.cell_count(self) -> Size { @was_missing.size }

pub fn OpenRide.is_ended_by(self, next: Sample, cutoff_mv: u16, pause: Int) -> Bool {
  is_pause_after(next.time, @last_loaded_time, pause)
    or next.time < @latest_time
    or next.voltages_mv.size != @cell_count()
    or cutoff_mv != @all.cutoff_mv
}

// The same rule, for claims.
pub spec fn OpenRide.stops_at(self, next: Sample, cutoff_mv: u16, pause: Int) -> Bool {
  not (@latest_time <= next.time < @last_loaded_time + pause
    and (next.voltages_mv.size, cutoff_mv) == (@was_missing.size, @all.cutoff_mv))
}

// Two times may be further apart than an Int can hold.
pub fn is_pause_after(time: Int, earlier: Int, pause: Int) -> Bool { i128(time) - earlier >= pause }

// `sag_of` gives what had been learned of a cell's sag by this sample.
pub fn OpenRide.add(edit self, next: Sample, is_loaded: Bool, sag_of: fn(Size) -> Int?) {
  require next.voltages_mv.size == @cell_count()
  claim @cell_count() == (old self).cell_count()
  claim every cell, voltage in next.voltages_mv {
    @was_missing[cell] == ((old @was_missing)[cell] or (is_loaded and voltage is none))
  }

  claim every cell in 0..@cell_count() {
    @sags[cell]
      == if not is_loaded {
        (old @sags)[cell]
      } else if next.voltages_mv[cell] is not none and (sag_of(cell) else 0) > 0 {
        sag_of(cell)
      } else {
        none
      }
  }

  @latest_time = next.time
  @all.add(next)
  if not is_loaded { return }

  @last_loaded_time = next.time
  @loaded_count += 1
  @loaded.add(next)
  for cell, voltage in next.voltages_mv {
    @was_missing[cell] |= voltage is none
    sag = if voltage is none { none } else { sag_of(cell) }
    @sags[cell] = if (sag else 0) > 0 { sag } else { none }
  }
}

pub fn OpenRide.surveyed(self) -> SurveyedRide {
  SurveyedRide {
    first_time: @first_time,
    last_time: @last_loaded_time,
    loaded_count: @loaded_count,
    cells: List.filled_by(@cell_count(), cell => CellInRide {
      times_lowest: @loaded.times_lowest(cell),
      was_missing: @was_missing[cell],
      sag_micro_ohms: @sags[cell],
    }),
    first_cutoff: @all.first_cutoff,
    limiting_cell: @all.first_cutoff?.cell else @loaded.limiting_cell(),
    is_incomplete: @is_incomplete,
  }
}
