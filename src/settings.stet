// What a log is allowed to lose. Each page records these, so a reader needs no settings.

// A page stores this in one byte.
pub type CellCount = Int where 1 <= it <= 255

pub type CurrentStep = u16 where it >= 1

pub data Settings {
  cell_count: CellCount,
  // No voltage moves across this one, onto it or off it. Nor does one cross a quarter of it.
  cutoff_mv: u16,
  // No voltage moves further than this. With 0, the log keeps every voltage exactly.
  max_error_mv: u16 = 8,
  // The error limit for a cell that's near cutoff, or that competes for lowest place. If
  // max_error_mv is smaller, that applies instead.
  fine_error_mv: u16 = 2,
  // A cell is near cutoff if it's at most this far above it, or anywhere below it.
  near_cutoff_mv: u16 = 100,
  // A cell that's at most this far above the lowest competes with it, and both get the fine limit.
  contest_mv: u16 = 5,
  // The current is rounded to the nearest multiple of this.
  current_step_ma: CurrentStep = 1,
}

pub fn Settings.fine_limit_mv(self) -> u16 { min(@fine_error_mv, @max_error_mv) }
