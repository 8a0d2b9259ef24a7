// Splits samples into rides as they come. It keeps just the ride that's open, and reads no bytes.

import ./sample { Sample }
import ./surveyed_ride { OpenRide, SurveyedRide }

must only panic explicitly

pub type Surveyor { load_ma: Int, pause: Int, open: OpenRide? = none }

pub fn Surveyor.new(load_ma: Int, pause: Int) -> Surveyor { Surveyor { load_ma, pause } }

// Takes the next sample, with the log's cutoff and sags there. Returns the ride that it ends.
pub fn Surveyor.add(
  edit self,
  next: Sample,
  cutoff_mv: u16,
  sag_of: fn(Size) -> Int?,
) -> SurveyedRide? {
  is_over = @open is some(ride) and ride.is_ended_by(next, cutoff_mv, @pause)
  ended = if is_over { @end_ride() } else { none }

  is_loaded = next.current_ma >= @load_ma
  if is_loaded and @open is none {
    @open = OpenRide.new(next.time, next.voltages_mv.size, cutoff_mv)
  }

  if edit @open is some(ride) { ride.add(next, is_loaded, sag_of) }
  ended
}

// Ends the open ride and returns it, if there is one.
pub fn Surveyor.end_ride(edit self) -> SurveyedRide? { (try @open.take()).surveyed() }
