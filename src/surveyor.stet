// Splits samples into rides as they come, and sums them up. It keeps just the ride that's open, and
// reads no bytes.

import ./sample { Sample }
import ./stray { reads_stray }
import ./summary { Summary }
import ./surveyed_ride { OpenRide, SurveyedRide, is_pause_after }

must only panic explicitly

// What's known of any samples that were lost since a ride last started. They may have been loaded,
// and are no later than the first sample after the latest report, once that has come.
type Loss = nothing | just_reported | until(Int)

pub type Surveyor {
  pub readonly load_ma: Int,
  pub readonly pause: Int,
  pub readonly open: OpenRide? = none,
  loss: Loss = :nothing,
  // This doesn't have the open ride yet.
  pub readonly summary: Summary = Summary {},
}
  claim if @open is some(ride) { ride.cell_count() == @summary.cells.size }

pub fn Surveyor.new(load_ma: Int, pause: Int) -> Surveyor { Surveyor { load_ma, pause } }

// Takes the next sample, with the log's cutoff and sags there. Returns the ride that it ends.
pub fn Surveyor.add(
  edit self,
  take next: Sample,
  cutoff_mv: u16,
  sag_of: fn(Size) -> Int?,
) -> SurveyedRide? {
  spec before = old @open

  claim @load_ma == old @load_ma and @pause == old @pause
  claim (result is not none) == (before is some(ride) and ride.stops_at(next, cutoff_mv, @pause))
  claim (@open is not none)
    == (next.current_ma >= @load_ma or (before is not none and result is none))

  // The sample after this will be judged by the right times and settings.
  claim if @open is some(ride) {
    (ride.latest_time, ride.all.cutoff_mv) == (next.time, cutoff_mv)
      and ride.cell_count() == next.voltages_mv.size
      and if next.current_ma >= @load_ma {
        ride.last_loaded_time == next.time
      } else {
        before?.last_loaded_time == ride.last_loaded_time
      }
  }

  // A loaded sample joins just one ride, and a ride that ends has all of those that joined it.
  claim (result?.loaded_count else 0)
    == if result is none { 0 } else { before?.loaded_count else 0 }
  claim (result?.loaded_count else 0) + (@open?.loaded_count else 0)
    == (before?.loaded_count else 0) + Int(next.current_ma >= @load_ma)

  // Each stray reading is counted once, and the count starts afresh with another cell count.
  claim @summary.cells.size == next.voltages_mv.size and every cell, voltage in next.voltages_mv {
    earlier = old @summary.cells
    @summary.cells[cell].stray_readings
      == Int(reads_stray(voltage, cutoff_mv))
        + if earlier.size == next.voltages_mv.size { earlier[cell].stray_readings } else { 0 }
  }

  if @loss is :just_reported { @loss = :until(next.time) }

  is_over = @open is some(ride) and ride.is_ended_by(next, cutoff_mv, @pause)
  ended = if is_over { @end_ride() } else { none }

  // The ride that has just ended was the old pack's, so this has to come after it.
  if next.voltages_mv.size != @summary.cells.size { @summary.start_pack(next.voltages_mv.size) }

  @summary.take_strays(edit next.voltages_mv, cutoff_mv)

  is_loaded = next.current_ma >= @load_ma
  if is_loaded and @open is none { @start_ride(next, cutoff_mv) }

  if edit @open is some(ride) {
    ride.add(next, is_loaded, sag_of)
  } else {
    @summary.add_idle(next, cutoff_mv)
  }

  ended
}

// Takes a report of damage or of a hole.
pub fn Surveyor.add_report(edit self) {
  @summary.reports += 1
  @loss = :just_reported
  if edit @open is some(ride) { ride.is_incomplete = true }
}

fn Surveyor.start_ride(edit self, first: Sample, cutoff_mv: u16) {
  proved require first.voltages_mv.size == @summary.cells.size

  var ride = OpenRide.new(first.time, first.voltages_mv.size, cutoff_mv)
  ride.is_incomplete = @loss is :until(time) and not is_pause_after(first.time, time, @pause)
  (@open, @loss) = (ride, :nothing)
}

// Ends the open ride and returns it, if there is one.
pub fn Surveyor.end_ride(edit self) -> SurveyedRide? {
  claim @open is none and result?.loaded_count == (old @open)?.loaded_count

  ended = (try @open.take()).surveyed()
  @summary.add_ride(ended)
  ended
}

// How a surveyor that has been told of losses stands to one that has been given every sample, when
// no sample so far has been later than `now`.
pub spec fn Surveyor.shadows(self, whole: Surveyor, now: Int) -> Bool {
  (@load_ma, @pause) == (whole.load_ma, whole.pause)
    and whole.loss is :nothing
    and (if @open is some(ride) { ride.latest_time <= now })
    and (if whole.open is some(ride) { max(ride.latest_time, ride.last_loaded_time) <= now })
    and (if @open is some(ride) and not ride.is_incomplete {
      whole.open == ride and @loss is :nothing
    })
    and match @loss {
      :nothing => end_together(@open, whole.open)
      :just_reported => true
      :until(time) =>
        end_together(@open, whole.open) or (whole.open?.last_loaded_time else time) <= time
    }
}

// Whether two surveyors' open rides have the same times and loaded counts, and will end together.
pub spec fn Surveyor.keeps_pace_with(self, other: Surveyor) -> Bool {
  (@load_ma, @pause) == (other.load_ma, other.pause)
    and end_together(@open, other.open)
    and @open?.first_time == other.open?.first_time
    and @open?.latest_time == other.open?.latest_time
    and @open?.loaded_count == other.open?.loaded_count
}

// Whether any later sample would end both of these rides, or neither.
spec fn end_together(one: OpenRide?, other: OpenRide?) -> Bool {
  one?.last_loaded_time == other?.last_loaded_time
    and one?.cell_count() == other?.cell_count()
    and one?.all.cutoff_mv == other?.all.cutoff_mv
}

pub spec fn Surveyor.has_just_reported(self) -> Bool { @loss is :just_reported }
