// What a survey says of one ride, and how that's gathered from the ride's samples.

import ./sample { Sample }

must only panic explicitly

pub data SurveyedRide {
  // The times of its first and last loaded samples.
  first_time: Int,
  last_time: Int,
  loaded_count: Size,
}

// A ride that may still take more samples.
pub type OpenRide {
  cell_count: Size,
  cutoff_mv: u16,
  first_time: Int,
  last_loaded_time: Int,
  // The time of its latest sample, loaded or not.
  latest_time: Int,
  loaded_count: Size = 0,
}

// Makes a ride that's ready to be given its first sample.
pub fn OpenRide.new(time: Int, cell_count: Size, cutoff_mv: u16) -> OpenRide {
  OpenRide { cell_count, cutoff_mv, first_time: time, last_loaded_time: time, latest_time: time }
}

pub fn OpenRide.is_ended_by(self, next: Sample, cutoff_mv: u16, pause: Int) -> Bool {
  is_pause_after(next.time, @last_loaded_time, pause)
    or next.time < @latest_time
    or next.voltages_mv.size != @cell_count
    or cutoff_mv != @cutoff_mv
}

// Two times may be further apart than an Int can hold.
pub fn is_pause_after(time: Int, earlier: Int, pause: Int) -> Bool { i128(time) - earlier >= pause }

pub fn OpenRide.add(edit self, next: Sample, is_loaded: Bool) {
  @latest_time = next.time
  if not is_loaded { return }

  @last_loaded_time = next.time
  @loaded_count += 1
}

pub fn OpenRide.surveyed(self) -> SurveyedRide {
  SurveyedRide {
    first_time: @first_time,
    last_time: @last_loaded_time,
    loaded_count: @loaded_count,
  }
}
