// Laws about a survey's rides and its summary.

import ../celllog { CellSummary, Sample, Settings, Summary, Survey, SurveyedRide }
import ../src/reader { salvage_of }
import ../src/ride { same_answers_same_ride }
import ../src/rounding { keeps_rules }
import ../src/sample { names_lowest }
import ../src/stray { reads_stray, trusted_of }
import ../src/surveyor { Surveyor }

part proofs/surveys

// A survey of any bytes comes to an end, and its rides have just as many loaded samples as the log.
pub fn survey_rides(log: [u8], load_ma: Int, pause: Int) -> List<SurveyedRide> {
  claim terminates
  claim succeeds == (load_ma > 0 and pause > 0)
  claim if succeeds and salvage_of(log) is some(samples) {
    result.sum(ride => ride.loaded_count) == samples.count(each => each.current_ma >= load_ma)
  }

  var survey = Survey.new(log, load_ma, pause), rides = List<SurveyedRide>()
  loop {
    invariant if salvage_of(log) is some(samples) {
      survey.loaded_left()
        == samples.count(each => each.current_ma >= load_ma) - rides.sum(ride => ride.loaded_count)
    }

    decreases survey.work_left()

    rides.push(survey.next() else return rides)
  }
}

// Whatever a survey has seen so far, a logged sample has the same effect on its rides and its
// summary as the sensors' own voltages would, given the same current and sags.
pub fn compare_surveys(
  so_far: Surveyor,
  settings: Settings,
  measured: Sample,
  logged: Sample,
  sags: [Int?],
) -> Bool {
  proved require keeps_rules(settings, measured, logged) and sags.size == logged.voltages_mv.size
  claim result

  sensed = Sample { ..measured, current_ma: logged.current_ma }
  proof surveys_the_same(settings, measured, logged)

  var real = so_far, replayed = so_far
  real_ride = real.add(sensed, settings.cutoff_mv, cell => sags[cell])
  replayed_ride = replayed.add(logged, settings.cutoff_mv, cell => sags[cell])

  // The open ride is kept in two Rides, and neither sees anything that rounding may change.
  proof if real.open is some(one) and replayed.open is some(other) {
    same_answers_same_ride(one.all, other.all)
    same_answers_same_ride(one.loaded, other.loaded)
  }

  prove real.summary == replayed.summary
  prove (real.open is none) == (replayed.open is none)
  prove if real.open is some(a) and replayed.open is some(b) { a.was_missing == b.was_missing }
  prove if real.open is some(a) and replayed.open is some(b) { a.all == b.all }
  real_ride == replayed_ride and real == replayed
}

// A sample, with the log's cutoff and sags there.
pub data Logged { sample: Sample, cutoff_mv: u16, sags: List<Int?> }
  where sags.size == sample.voltages_mv.size

// Whatever a survey has seen so far, a stray reading does just what a missing one would, whatever
// sag comes with it, except that it's counted.
pub fn compare_with_missing(so_far: Surveyor, bounced: Logged, unplugged: Logged) -> Bool {
  proved require unplugged.cutoff_mv == bounced.cutoff_mv
    and unplugged.sample.time == bounced.sample.time
    and unplugged.sample.current_ma == bounced.sample.current_ma
    and unplugged.sample.voltages_mv == trusted_of(bounced.sample.voltages_mv, bounced.cutoff_mv)
  proved require every cell, voltage in unplugged.sample.voltages_mv {
    voltage is none or unplugged.sags[cell] == bounced.sags[cell]
  }

  claim result

  var one = so_far, other = so_far
  add_to(edit one, bounced) == add_to(edit other, unplugged)
    and one.open == other.open
    and uncounted(one.summary) == uncounted(other.summary)
}

fn uncounted(summary: Summary) -> Summary {
  Summary { ..summary, cells: summary.cells.map(cell => CellSummary { ..cell, stray_readings: 0 }) }
}

// A cell whose readings are all stray or missing limits no ride, and is never the suspect.
pub fn spare_bad_wire(load_ma: Int, pause: Int, events: [Event], bad: Size) -> Bool {
  proved require every event in events {
    if event is :given(logged) and logged.sample.voltages_mv.get(bad) is some(some(mv)) {
      4 * mv < logged.cutoff_mv
    }
  }

  claim result

  var surveyor = Surveyor.new(load_ma, pause)
  for event in events {
    invariant is_blameless(surveyor, bad)

    match event {
      :given(logged) => if add_to(edit surveyor, logged)?.limiting_cell == bad { return false }
      :lost(_) => {}
      :report => surveyor.add_report()
    }
  }

  surveyor.end_ride()?.limiting_cell != bad and surveyor.summary.suspect() != bad
}

// Voltages, stray or not, change neither where rides start and end, nor their loaded counts.
pub fn compare_spans(load_ma: Int, pause: Int, one: [Logged], other: [Logged]) -> Bool {
  proved require other.size == one.size and every at, logged in one {
    (other[at].sample.time, other[at].sample.current_ma)
        == (logged.sample.time, logged.sample.current_ma)
      and (other[at].sags.size, other[at].cutoff_mv) == (logged.sags.size, logged.cutoff_mv)
  }

  claim result

  var first = Surveyor.new(load_ma, pause), second = Surveyor.new(load_ma, pause)
  for at, logged in one {
    invariant first.keeps_pace_with(second)

    if span_of(add_to(edit first, logged)) != span_of(add_to(edit second, other[at])) {
      return false
    }
  }

  span_of(first.end_ride()) == span_of(second.end_ride())
}

fn span_of(ride: SurveyedRide?) -> (Int, Int, Size)? {
  ride.map(each => (each.first_time, each.last_time, each.loaded_count))
}

// A damaged log gives some of the whole log's samples, loses others, and has reports.
pub type Event = given(Logged) | lost(Logged) | report

spec fn time_of(event: Event) -> Int? {
  match event {
    :given(logged) | :lost(logged) => logged.sample.time
    :report => none
  }
}

// If times never go backward, and each run of lost samples is reported, then a complete ride is
// just what the whole log gives at that point.
pub fn compare_with_whole(load_ma: Int, pause: Int, events: [Event]) -> Bool {
  proved require every later in 0..events.size {
    every earlier in 0..later {
      if time_of(events[earlier]) is some(first) and time_of(events[later]) is some(second) {
        first <= second
      }
    }
  }

  proved require every at, event in events {
    if event is :lost(_) { at > 0 and events[at - 1] is not :given(_) }
  }

  claim result

  var damaged = Surveyor.new(load_ma, pause), whole = Surveyor.new(load_ma, pause)
  spec var now = Int.min_value()
  for at, event in events {
    // This is why the two agree on each complete ride.
    invariant damaged.shadows(whole, now)
    invariant every later in at..events.size { (time_of(events[later]) else now) >= now }
    invariant if at > 0 and events[at - 1] is not :given(_) { damaged.has_just_reported() }

    match event {
      :given(logged) => if not add_to_both(edit damaged, edit whole, logged, proof_only(now)) {
        return false
      }
      :lost(logged) => _ = add_to(edit whole, logged)
      :report => damaged.add_report()
    }

    spec now = time_of(event) else now
  }

  is_same_if_complete(damaged.end_ride(), whole.end_ride())
}

fn add_to(edit surveyor: Surveyor, logged: Logged) -> SurveyedRide? {
  surveyor.add(logged.sample, logged.cutoff_mv, cell => logged.sags[cell])
}

fn is_same_if_complete(ride: SurveyedRide?, expected: SurveyedRide?) -> Bool {
  (ride?.is_incomplete else true) or ride == expected
}
