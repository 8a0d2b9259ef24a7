// Reads a whole log, ride by ride.

import ./reader { Reader }
import ./summary { Summary }
import ./surveyed_ride { SurveyedRide }
import ./surveyor { Surveyor }

must only panic explicitly

// Which of a survey's two choices was refused.
pub type NotAboveZero = load | pause

NotAboveZero is Shown {
  fn text(self) -> Text { "a survey's {@name} has to be above zero" }
}

pub type Survey { reader: Reader, surveyor: Surveyor }

// A sample is loaded if its logged current is at least `load_ma`. A ride ends when none has been
// for `pause`, which is in the log's own unit of time.
pub fn Survey.new(log: [u8], load_ma: Int = 1000, pause: Int = 300) -> Survey fails NotAboveZero {
  if load_ma <= 0 { fail NotAboveZero.load }
  if pause <= 0 { fail NotAboveZero.pause }
  Survey { reader: Reader.new(log), surveyor: Surveyor.new(load_ma, pause) }
}

// Returns the next ride, or none at the end of the log. It reads on past damage.
pub fn Survey.next(edit self) -> SurveyedRide? {
  loop {
    next = @reader.next() catch _ {
      @surveyor.add_report()
      continue
    }

    sample = next else return @surveyor.end_ride()
    settings = @reader.settings() else never
    ended = @surveyor.add(sample, settings.cutoff_mv, cell => @reader.fit(cell)?.sag_micro_ohms)
    if ended is not none { return ended }
  }
}

// Sums up the whole log, whichever rides `next` has given so far. It reads any that are left, but
// `next` still gives them.
pub fn Survey.summary(self) -> Summary {
  var rest = self
  while rest.next() is not none {}

  rest.surveyor.summary
}
