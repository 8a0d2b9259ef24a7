// Reads a whole log, ride by ride.

import ./reader { Reader, salvage_of }
import ./summary { Summary }
import ./surveyed_ride { SurveyedRide }
import ./surveyor { Surveyor }

must only panic explicitly

// Which of a survey's two choices was refused.
pub type NotAboveZero = load | pause

NotAboveZero is Shown {
  fn text(self) -> Text { "a survey's {@name} has to be above zero" }
}

pub type Survey { reader: Reader, surveyor: Surveyor }

// A sample is loaded if its logged current is at least `load_ma`. A ride ends when none has been
// for `pause`, which is in the log's own unit of time.
pub fn Survey.new(log: [u8], load_ma: Int = 1000, pause: Int = 300) -> Survey fails NotAboveZero {
  claim succeeds == (load_ma > 0 and pause > 0)
  claim if succeeds {
    (result.surveyor.load_ma, result.surveyor.pause) == (load_ma, pause)
  }

  claim if succeeds and salvage_of(log) is some(samples) {
    result.loaded_left() == samples.count(each => each.current_ma >= load_ma)
  }

  if load_ma <= 0 { fail NotAboveZero.load }
  if pause <= 0 { fail NotAboveZero.pause }
  Survey { reader: Reader.new(log), surveyor: Surveyor.new(load_ma, pause) }
}

// Returns the next ride, or none at the end of the log. It reads on past damage.
pub fn Survey.next(edit self) -> SurveyedRide? {
  claim terminates
  claim if result is not none { @work_left() < (old self).work_left() }
  claim if (old self).loaded_left() is some(count) {
    if result is some(ride) { @loaded_left() == count - ride.loaded_count } else { count == 0 }
  }

  loop {
    invariant @work_left() <= (old self).work_left()
    invariant if (old self).loaded_left() is some(count) { @loaded_left() == count }
    decreases @reader.work_left()

    next = @reader.next() catch _ {
      @surveyor.add_report()
      continue
    }

    sample = next else return @surveyor.end_ride()
    settings = @reader.settings() else never
    ended = @surveyor.add(sample, settings.cutoff_mv, cell => @reader.fit(cell)?.sag_micro_ohms)
    if ended is not none { return ended }
  }
}

// Sums up the whole log, whichever rides `next` has given so far. It reads any that are left, but
// `next` still gives them.
pub fn Survey.summary(self) -> Summary {
  claim terminates

  var rest = self
  loop {
    decreases rest.work_left()

    if rest.next() is none { return rest.surveyor.summary }
  }
}

// How many loaded samples are in the rides that are yet to be given. It's none only if a page ahead
// has the right checksum and impossible contents.
pub spec fn Survey.loaded_left(self) -> Int? {
  unread = try @reader.salvageable()
  (@surveyor.open?.loaded_count else 0) + unread.count(each => each.current_ma >= @surveyor.load_ma)
}

// This falls with each ride, so a survey always comes to the end.
pub spec fn Survey.work_left(self) -> Int {
  2 * @reader.work_left() + Int(@surveyor.open is not none)
}
