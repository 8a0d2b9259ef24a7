// Laws about the calls that a logger and a repairer make. This file is only here for its proofs.

import ./celllog {
  CellSummary, Reader, Ride, Sample, Settings, Summary, Survey, SurveyedRide, Writer,
}
import ./src/band { is_near }
import ./src/model { Model, Shift }
import ./src/page {
  Mark, count_in, holds, mark_in, min_size, samples_of_page, settings_in, size_of_page,
}
import ./src/reader {
  Past, is_all_pages, is_hole_between, no_past, page_joins, past_after, salvage_of, samples_in,
}
import ./src/ride { describes, has_cell_below, same_answers_same_ride }
import ./src/rounding { all_keep_rules, keeps_rules }
import ./src/sample { names_lowest }
import ./src/stray { reads_stray, reads_trusted, trusted_of }
import ./src/surveyor { Surveyor }
import ./src/writer { first_refused, next_mark }

// What a logger does with a writer. Its save may fail, whether or not it has stored the page, and
// may leave erased bytes after a page.
pub data Call { action: Action, save: Save, padding: u16 }
pub type Action = add(Sample) | flush
pub type Save = stores | refuses | stores_and_fails

data FlashBusy {}

fn Call.report(self) {
  if @save != :stores { fail FlashBusy {} }
}

// A logger's memory doesn't grow, however long it runs.
pub fn log_in_fixed_memory(edit writer: Writer, calls: [Call]) {
  claim never allocates
  claim terminates

  for call in calls {
    match call.action {
      :add(reading) => writer.add(reading, _ => call.report()) catch _ {}
      :flush => writer.flush(_ => call.report()) catch _ {}
    }
  }
}

// A page that was passed to `save`. Its samples have the numbers from the start up to the end, if
// they're counted from zero, and each hole takes a number too.
pub data NumberedPage { bytes: List<u8>, start_number: Int, end_number: Int }

pub data Outcome {
  accepted: List<Sample>,
  unsaved: u16,
  // How many of the accepted samples reached the flash.
  stored: Int,
  // The first accepted sample that followed refused ones, and didn't have the time of the first.
  first_hole: Int?,
  pages: List<NumberedPage>,
  replayed: List<Sample>,
  has_report: Bool,
}

// Whatever a logger does, and wherever it stops, its flash replays each sample that reached it
// once, in order and within the rules.
pub fn log_and_replay(settings: Settings, page_size: Int, calls: [Call]) -> Outcome {
  claim succeeds == (min_size(settings.cell_count) <= page_size <= 65_536)
  claim if succeeds {
    0 <= result.accepted.size - result.unsaved <= result.stored <= result.accepted.size
      and all_keep_rules(settings, result.accepted[..result.stored], result.replayed)
  }

  // There's a report just if the logger dropped samples, and a later one reached the flash.
  claim if succeeds {
    result.has_report == (result.first_hole is some(at) and at < result.stored)
  }

  // Only a save that stores its page and fails can put one of the last `unsaved` there.
  claim if succeeds and calls.all(call => call.save != :stores_and_fails) {
    result.replayed.size + result.unsaved == result.accepted.size
  }

  // No page spills into the next one's flash, and each has the logger's own settings.
  claim if succeeds { all_suit(result.pages, settings, page_size) }

  // Any two pages with samples between them show a hole, unless the numbers have wrapped around.
  claim if succeeds {
    every earlier in result.pages {
      every later in result.pages {
        if earlier.end_number < later.start_number < earlier.start_number + (1 << 32) {
          is_hole_between(earlier.bytes, later.bytes)
        }
      }
    }
  }

  // If no save fails, every sample for this pack is accepted, and a last flush leaves none unsaved.
  claim if succeeds and calls.all(call => call.save == :stores) {
    result.accepted == calls.flat_map(call => added_in(call, settings)) and not result.has_report
  }

  claim if succeeds
      and calls.last() is some(call)
      and call.action is :flush
      and call.save == :stores {
    result.unsaved == 0
  }

  var logger = Logger { settings, page_size, writer: Writer.new(settings, page_size) }
  for at, call in calls {
    invariant logger.settings == settings and logger.page_size == page_size
    invariant if calls[..at].all(each => each.save != :stores_and_fails) { logger.copied() == 0 }
    invariant if calls[..at].all(each => each.save == :stores) {
      logger.accepted == calls[..at].flat_map(each => added_in(each, settings))
        and logger.refused is none
        and logger.first_hole is none
    }

    invariant if at > 0 and calls[at - 1].action is :flush and calls[at - 1].save == :stores {
      logger.writer.unsaved == 0
    }

    match call.action {
      :add(reading) => logger.add(reading, call)
      :flush => logger.flush(call)
    }
  }

  var has_report = false
  _ = replay(logger.flash.bytes) catch _ { has_report = true }
  Outcome {
    accepted: logger.accepted,
    unsaved: logger.writer.unsaved,
    stored: logger.flash.stored,
    first_hole: logger.first_hole,
    pages: logger.flash.pages,
    replayed: salvage(logger.flash.bytes),
    has_report,
  }
}

spec fn all_suit(pages: [NumberedPage], settings: Settings, page_size: Int) -> Bool {
  every page in pages {
    size_of_page(page.bytes) == page.bytes.size
      and page.bytes.size <= page_size
      and settings_in(page.bytes) == settings
  }
}

// Whether each page is numbered as its writer's first sample was, plus the samples before it.
spec fn all_numbered(pages: [NumberedPage], origin: u32) -> Bool {
  every page in pages {
    mark_in(page.bytes) is some(mark)
      and mark.number == u32.wrap(origin + page.start_number)
      and (page.start_number == 0 or mark.place == :later)
      and 0 <= page.start_number < page.end_number
      and count_in(page.bytes) == page.end_number - page.start_number
  }
}

// The sample that a call adds, if it has one for this pack.
spec fn added_in(call: Call, settings: Settings) -> [Sample] {
  if call.action is :add(reading) and reading.voltages_mv.size == settings.cell_count {
    [reading]
  } else {
    []
  }
}

// Reading a log to its end gives all of its samples, or else reports damage.
pub fn replay(log: [u8]) -> List<Sample> {
  claim samples_in(log) == if succeeds { some(result) } else { none }

  var from = Reader.new(log), samples = List<Sample>()
  loop {
    invariant if from.remaining() is some(rest) {
      samples_in(log) == some(samples + rest)
    } else {
      samples_in(log) is none
    }

    samples.push(from.next() else return samples)
  }
}

// A reader that carries on past damage gives the samples of every good page, and no others.
pub fn salvage(log: [u8]) -> List<Sample> {
  claim if salvage_of(log) is some(samples) { result == samples }
  claim terminates

  var from = Reader.new(log), samples = List<Sample>()
  loop {
    invariant if salvage_of(log) is some(all) {
      from.salvageable() is some(rest) and all == samples + rest
    }

    decreases from.work_left()

    next = from.next() catch _ { continue }
    samples.push(next else return samples)
  }
}

// A writer, the flash that it saves to, and each sample that it has accepted.
type Logger {
  settings: Settings,
  page_size: Int,
  writer: Writer,
  flash: Flash = Flash {},
  accepted: List<Sample> = [],
  // The time of the first sample that has been refused since one was last accepted.
  refused: Int? = none,
  // How many holes there have been, and the accepted samples that followed the first and the
  // latest.
  holes: Size = 0,
  first_hole: Int? = none,
  latest_hole: Int? = none,
}
  claim @writer.chosen_settings() == @settings and @writer.page_size() == @page_size
  claim all_suit(@flash.pages, @settings, @page_size)
  claim all_numbered(@flash.pages, @origin())
  claim if next_mark(@writer).place == :first { @flash.pages.size == 0 }
  claim next_mark(@writer).place == :later or (@accepted.size == @writer.unsaved and @holes == 0)
  claim @refused == first_refused(@writer) and (@refused is none or @accepted.size > 0)
  claim 0 <= @accepted.size - @writer.unsaved <= @flash.stored <= @accepted.size
  claim @holes <= @accepted.size and (@first_hole is none) == (@latest_hole is none)
  claim if @first_hole is some(first) and @latest_hole is some(latest) {
    (first == latest or first < @flash.stored)
      and first <= latest <= @accepted.size - @writer.unsaved
      and latest < @accepted.size
  }
  claim is_all_pages(@flash.bytes)
  claim (samples_in(@flash.bytes) is none) == (@first_hole is some(at) and at < @flash.stored)
  claim salvage_of(@flash.bytes) is some(saved)
    and saved.size == @flash.stored
    and all_keep_rules(@settings, @accepted, saved + @writer.logged[@copied()..])
  claim awaits(
    past_after(no_past(), @flash.bytes),
    next_mark(@writer),
    @writer.logged[..@copied()],
    @latest_hole == @flash.stored,
  )

// The number of the writer's first sample.
spec fn Logger.origin(self) -> u32 {
  u32.wrap(next_mark(@writer).number - (@accepted.size - @writer.unsaved + @holes))
}

// How many of the open page's samples a failed save has stored.
spec fn Logger.copied(self) -> Int { @flash.stored - (@accepted.size - @writer.unsaved) }

data Flash {
  bytes: List<u8> = [],
  // Each page that was passed to it, whether or not it was stored.
  pages: List<NumberedPage> = [],
  // How many of the accepted samples have reached it.
  stored: Int = 0,
}

// Whether a log is ready for a page with this mark, and already has these of its samples.
spec fn awaits(past: Past, mark: Mark, copied: [Sample], is_at_hole: Bool) -> Bool {
  if copied.size > 0 {
    not is_at_hole
      and mark.place != :first
      and mark_in(past.latest)?.number == mark.number
      and samples_of_page(past.latest) == some(copied)
  } else if mark.place == :later {
    not past.allows_hole
      and count_in(past.latest) > 0
      and mark_in(past.latest) is some(earlier)
      and mark.number == u32.wrap(earlier.number + count_in(past.latest) + Int(is_at_hole))
  } else {
    not is_at_hole and past.latest.size == 0
  }
}

fn Logger.add(edit self, reading: Sample, call: Call) {
  claim @settings == old @settings
  claim @accepted == old @accepted + [reading] or @accepted == old @accepted
  claim if call.save == :stores and reading.voltages_mv.size == @settings.cell_count {
    @accepted == old @accepted + [reading]
  }

  claim if call.save == :stores and old @refused is none {
    @refused is none and @first_hole == old @first_hole
  }

  claim if (old self).copied() == 0 and call.save != :stores_and_fails { @copied() == 0 }

  unsaved = @unsaved()
  @writer.add(reading, bytes => @flash.save(bytes, call, unsaved)) catch _ {
    if reading.voltages_mv.size == @settings.cell_count and @refused is none {
      @refused = reading.time
    }

    return
  }

  is_hole = @refused is some(time) and time != reading.time

  // The sample either joins the open page, or starts one with all before it in the flash.
  prove if @writer.unsaved == 1 {
    @flash.stored == @accepted.size
      and awaits(past_after(no_past(), @flash.bytes), next_mark(@writer), [], is_hole)
  } else {
    not is_hole and @flash == old @flash and next_mark(@writer) == next_mark(old @writer)
  }

  prove all_numbered(@flash.pages, (old self).origin())

  // The flash and the open page have what they had between them, and then this sample.
  spec before = (salvage_of(old @flash.bytes) else []) + (old @writer.logged)[(old self).copied()..]
  spec latest = @writer.logged[@writer.logged.size - 1]
  prove salvage_of(@flash.bytes) is some(saved)
    and saved.size == @flash.stored
    and saved + @writer.logged[@flash.stored - (@accepted.size + 1 - @writer.unsaved)..]
      == before + [latest]
  prove all_keep_rules(@settings, @accepted + [reading], before + [latest])

  // A page that's stored adds a report just if it follows a hole.
  prove (@flash.bytes == old @flash.bytes and @flash.stored == old @flash.stored)
    or (@flash.stored == @accepted.size
      and (samples_in(@flash.bytes) is none)
        == (samples_in(old @flash.bytes) is none or unsaved.is_at_hole))

  // Any new hole is ahead of what the flash has, so it's only an earlier one that can be reported.
  prove (samples_in(@flash.bytes) is none) == (@first_hole is some(at) and at < @flash.stored)
  if is_hole {
    @holes += 1
    (@first_hole, @latest_hole) = (@first_hole else @accepted.size, @accepted.size)
  }

  @refused = none
  @accepted.push(reading)
}

fn Logger.flush(edit self, call: Call) {
  claim @settings == old @settings and @accepted == old @accepted
  claim if call.save == :stores { @writer.unsaved == 0 }
  claim if (old self).copied() == 0 and call.save != :stores_and_fails { @copied() == 0 }

  unsaved = @unsaved()
  @writer.flush(bytes => @flash.save(bytes, call, unsaved)) catch _ {}
}

// What the writer holds in memory. Its indexes are among the accepted samples, so unlike a page's
// numbers, they don't count holes.
data Unsaved {
  start_index: Size,
  end_index: Size,
  holes_before: Size,
  // Whether there's a hole between it and what the flash has.
  is_at_hole: Bool,
  mark: ProofOnly<Mark>,
  samples: ProofOnly<List<Sample>>,
}

fn Logger.unsaved(self) -> Unsaved {
  Unsaved {
    start_index: @accepted.size - @writer.unsaved,
    end_index: @accepted.size,
    holes_before: @holes,
    is_at_hole: @latest_hole == @flash.stored,
    mark: proof_only(next_mark(@writer)),
    samples: @writer.logged,
  }
}

fn Unsaved.numbered(self, page: [u8]) -> NumberedPage {
  NumberedPage {
    bytes: page,
    start_number: @start_index + @holes_before,
    end_number: @end_index + @holes_before,
  }
}

fn Flash.save(edit self, page: [u8], call: Call, unsaved: Unsaved) {
  spec copied = old @stored - unsaved.start_index

  claim @pages == old @pages + [unsaved.numbered(page)]
  claim fails == (call.save != :stores)
  claim if call.save == :refuses {
    @bytes == old @bytes and @stored == old @stored
  } else {
    @stored == unsaved.end_index
  }

  claim if call.save != :refuses
      and holds(page, unsaved.mark, unsaved.samples)
      and 0 <= copied <= unsaved.samples.size
      and awaits(
        past_after(no_past(), old @bytes),
        unsaved.mark,
        unsaved.samples[..copied],
        unsaved.is_at_hole,
      )
      and is_all_pages(old @bytes)
      and salvage_of(old @bytes) is some(saved) {
    is_all_pages(@bytes)
      and salvage_of(@bytes) == some(saved + unsaved.samples[copied..])
      and (samples_in(@bytes) is none) == (samples_in(old @bytes) is none or unsaved.is_at_hole)
      and past_after(no_past(), @bytes) == Past { latest: page, allows_hole: false }
  }

  @pages.push(unsaved.numbered(page))
  if call.save != :refuses {
    padding = List.filled(call.padding, u8(0xff))
    proof if size_of_page(page) == page.size and is_all_pages(@bytes) {
      page_joins(@bytes, page, padding)
    }

    @bytes.extend(page + padding)
    @stored = unsaved.end_index
  }

  call.report()
}

// A sample as a model of the pack meets it, either in a page's header or after other samples.
pub data Seen { sample: Sample, starts_page: Bool, shift: Shift, predicted: List<u16> }

// Once the bike has stopped, no sag changes while the current stays within 250 mA of a steady
// value, whatever the voltages do and wherever pages end. A stop is known within 64 samples, and at
// once if it's sudden or a page starts.
pub fn stand_still(
  take model: Model,
  steady_ma: Int,
  stopping: [Seen],
  parked: [Seen],
  cell: Size,
) -> Bool {
  proved require model.version > 1 and cell < model.cells.size <= 255
  proved require all_steady(stopping, steady_ma, model.cells.size)
    and all_steady(parked, steady_ma, model.cells.size)
  proved require stopping.size >= 64
    or (stopping.first() is some(first)
      and (first.starts_page or model.is_jump_to(first.sample.current_ma)))
  claim result

  spec is_at_once = stopping.size < 64
  for at, seen in stopping {
    invariant if at == 0 {
      model == old model
    } else if is_at_once {
      model.settling(steady_ma) == 0
    } else {
      model.settling(steady_ma) <= max(0, 64 - at)
    }

    see(edit model, seen)
  }

  stopped = model
  for seen in parked {
    invariant model.settling(steady_ma) == 0 and model.stored_sag(cell) == stopped.stored_sag(cell)

    see(edit model, seen)
  }

  sag_of(model, cell) == sag_of(stopped, cell)
}

spec fn all_steady(samples: [Seen], steady_ma: Int, cell_count: Int) -> Bool {
  every seen in samples {
    is_near(seen.sample.current_ma, steady_ma)
      and seen.sample.voltages_mv.size == cell_count
      and seen.predicted.size == cell_count
  }
}

// A cell's sag never changes while its readings are missing or stray, nor with the reading that
// comes next, whatever the load and the other cells do and wherever pages end.
pub fn lose_readings(take model: Model, samples: [Seen], cell: Size) -> Bool {
  proved require model.version > 2 and cell < model.cells.size <= 255
  proved require every seen in samples {
    seen.sample.voltages_mv.size == model.cells.size and seen.predicted.size == model.cells.size
  }

  // Of any two readings in a row, one is missing or stray. So is the first.
  proved require every at, seen in samples {
    if reads_trusted(seen.sample.voltages_mv[cell], model.cutoff_mv) {
      at > 0 and not reads_trusted(samples[at - 1].sample.voltages_mv[cell], model.cutoff_mv)
    }
  }

  claim result

  before = model
  for at, seen in samples {
    invariant model.stored_sag(cell) == before.stored_sag(cell)
    invariant if at > 0 {
      model.has_trusted(cell)
        == reads_trusted(samples[at - 1].sample.voltages_mv[cell], model.cutoff_mv)
    }

    see(edit model, seen)
  }

  sag_of(model, cell) == sag_of(before, cell)
}

// Returns the sag that `fit` would give for a cell, even while it's missing. `fit` gives none for a
// missing cell, and doesn't look at the voltages otherwise, so it's told that each one reads 0.
fn sag_of(model: Model, cell: Size) -> Int? {
  require model.cells.size <= 255

  model.fit(cell, List<u16?>.filled(model.cells.size, 0))?.sag_micro_ohms
}

fn see(edit model: Model, seen: Seen) {
  if seen.starts_page {
    before = model
    model.start_page(seen.sample, cell => before.stored_sag(cell))
  } else {
    model.learn(seen.sample.current_ma, seen.shift, seen.predicted, seen.sample.voltages_mv)
  }
}

// What a Ride says of the samples that it was given.
pub fn ride_of(cutoff_mv: u16, samples: [Sample]) -> Ride {
  claim sums_up(result, cutoff_mv, samples)

  var summary = Ride.new(cutoff_mv)
  for reading in samples { summary.add(reading) }

  summary
}

spec fn sums_up(summary: Ride, cutoff_mv: u16, samples: [Sample]) -> Bool {
  (every cell: Size {
    summary.times_lowest(cell) == samples.count(each => names_lowest(each.voltages_mv, cell))
  })
    and if samples.find_where(each => has_cell_below(each, cutoff_mv)) is some(first) {
      summary.first_cutoff is some(cutoff) and describes(cutoff, samples[first])
    } else {
      summary.first_cutoff is none
    }
}

// A replayed ride blames the same cell as the sensors did, and for the same reasons.
pub fn compare_rides(settings: Settings, measured: [Sample], logged: [Sample]) -> Bool {
  proved require all_keep_rules(settings, measured, logged)
  claim result

  var real = Ride.new(settings.cutoff_mv), replayed = Ride.new(settings.cutoff_mv)
  for at, reading in measured {
    invariant every cell: Size { real.times_lowest(cell) == replayed.times_lowest(cell) }

    // A Ride sees nothing that rounding may change.
    proof looks_the_same(settings, reading, logged[at])
    real.add(reading)
    replayed.add(logged[at])
  }

  real.first_cutoff == replayed.first_cutoff and real.limiting_cell() == replayed.limiting_cell()
}

proof fn looks_the_same(settings: Settings, measured: Sample, logged: Sample) {
  require keeps_rules(settings, measured, logged)
  claim logged.time == measured.time
  claim has_cell_below(logged, settings.cutoff_mv) == has_cell_below(measured, settings.cutoff_mv)
  claim every cell: Size {
    names_lowest(logged.voltages_mv, cell) == names_lowest(measured.voltages_mv, cell)
  }
}

// A survey of any bytes comes to an end, and its rides have just as many loaded samples as the log.
pub fn survey_rides(log: [u8], load_ma: Int, pause: Int) -> List<SurveyedRide> {
  claim terminates
  claim succeeds == (load_ma > 0 and pause > 0)
  claim if succeeds and salvage_of(log) is some(samples) {
    result.sum(ride => ride.loaded_count) == samples.count(each => each.current_ma >= load_ma)
  }

  var survey = Survey.new(log, load_ma, pause), rides = List<SurveyedRide>()
  loop {
    invariant if salvage_of(log) is some(samples) {
      survey.loaded_left()
        == samples.count(each => each.current_ma >= load_ma) - rides.sum(ride => ride.loaded_count)
    }

    decreases survey.work_left()

    rides.push(survey.next() else return rides)
  }
}

// Whatever a survey has seen so far, a logged sample has the same effect on its rides and its
// summary as the sensors' own voltages would, given the same current and sags.
pub fn compare_surveys(
  so_far: Surveyor,
  settings: Settings,
  measured: Sample,
  logged: Sample,
  sags: [Int?],
) -> Bool {
  proved require keeps_rules(settings, measured, logged) and sags.size == logged.voltages_mv.size
  claim result

  sensed = Sample { ..measured, current_ma: logged.current_ma }
  proof surveys_the_same(settings, measured, logged)

  var real = so_far, replayed = so_far
  real_ride = real.add(sensed, settings.cutoff_mv, cell => sags[cell])
  replayed_ride = replayed.add(logged, settings.cutoff_mv, cell => sags[cell])

  // The open ride is kept in two Rides, and neither sees anything that rounding may change.
  proof if real.open is some(one) and replayed.open is some(other) {
    same_answers_same_ride(one.all, other.all)
    same_answers_same_ride(one.loaded, other.loaded)
  }

  prove real.summary == replayed.summary
  prove (real.open is none) == (replayed.open is none)
  prove if real.open is some(a) and replayed.open is some(b) { a.was_missing == b.was_missing }
  prove if real.open is some(a) and replayed.open is some(b) { a.all == b.all }
  real_ride == replayed_ride and real == replayed
}

// A survey only judges the trusted readings, and rounding keeps all that it sees of those.
proof fn surveys_the_same(settings: Settings, measured: Sample, logged: Sample) {
  spec cutoff_mv = settings.cutoff_mv
  spec real = trusted_of(measured.voltages_mv, cutoff_mv)
  spec rounded = trusted_of(logged.voltages_mv, cutoff_mv)

  require keeps_rules(settings, measured, logged)

  claim logged.time == measured.time and logged.voltages_mv.size == measured.voltages_mv.size
  claim every cell: Size { names_lowest(rounded, cell) == names_lowest(real, cell) }
  claim every cell in 0..real.size {
    reads_stray(logged.voltages_mv[cell], cutoff_mv)
        == reads_stray(measured.voltages_mv[cell], cutoff_mv)
      and (rounded[cell] is none) == (real[cell] is none)
      and ((rounded[cell] else cutoff_mv) < cutoff_mv) == ((real[cell] else cutoff_mv) < cutoff_mv)
  }
}

// A sample, with the log's cutoff and sags there.
pub data Logged { sample: Sample, cutoff_mv: u16, sags: List<Int?> }
  where sags.size == sample.voltages_mv.size

// Whatever a survey has seen so far, a stray reading does just what a missing one would, whatever
// sag comes with it, except that it's counted.
pub fn compare_with_missing(so_far: Surveyor, bounced: Logged, unplugged: Logged) -> Bool {
  proved require unplugged.cutoff_mv == bounced.cutoff_mv
    and unplugged.sample.time == bounced.sample.time
    and unplugged.sample.current_ma == bounced.sample.current_ma
    and unplugged.sample.voltages_mv == trusted_of(bounced.sample.voltages_mv, bounced.cutoff_mv)
  proved require every cell, voltage in unplugged.sample.voltages_mv {
    voltage is none or unplugged.sags[cell] == bounced.sags[cell]
  }

  claim result

  var one = so_far, other = so_far
  add_to(edit one, bounced) == add_to(edit other, unplugged)
    and one.open == other.open
    and uncounted(one.summary) == uncounted(other.summary)
}

fn uncounted(summary: Summary) -> Summary {
  Summary { ..summary, cells: summary.cells.map(cell => CellSummary { ..cell, stray_readings: 0 }) }
}

// A cell whose readings are all stray or missing limits no ride, and is never the suspect.
pub fn spare_bad_wire(load_ma: Int, pause: Int, events: [Event], bad: Size) -> Bool {
  proved require every event in events {
    if event is :given(logged) and logged.sample.voltages_mv.get(bad) is some(some(mv)) {
      4 * mv < logged.cutoff_mv
    }
  }

  claim result

  var surveyor = Surveyor.new(load_ma, pause)
  for event in events {
    invariant is_blameless(surveyor, bad)

    match event {
      :given(logged) => if add_to(edit surveyor, logged)?.limiting_cell == bad { return false }
      :lost(_) => {}
      :report => surveyor.add_report()
    }
  }

  surveyor.end_ride()?.limiting_cell != bad and surveyor.summary.suspect() != bad
}

spec fn is_blameless(surveyor: Surveyor, cell: Size) -> Bool {
  (if surveyor.open is some(ride) {
    ride.all.times_lowest(cell) == 0 and ride.loaded.times_lowest(cell) == 0
  }) and (surveyor.summary.cells.get(cell)?.rides_limited else 0) == 0
}

// Voltages, stray or not, change neither where rides start and end, nor their loaded counts.
pub fn compare_spans(load_ma: Int, pause: Int, one: [Logged], other: [Logged]) -> Bool {
  proved require other.size == one.size and every at, logged in one {
    (other[at].sample.time, other[at].sample.current_ma)
        == (logged.sample.time, logged.sample.current_ma)
      and (other[at].sags.size, other[at].cutoff_mv) == (logged.sags.size, logged.cutoff_mv)
  }

  claim result

  var first = Surveyor.new(load_ma, pause), second = Surveyor.new(load_ma, pause)
  for at, logged in one {
    invariant first.keeps_pace_with(second)

    if span_of(add_to(edit first, logged)) != span_of(add_to(edit second, other[at])) {
      return false
    }
  }

  span_of(first.end_ride()) == span_of(second.end_ride())
}

fn span_of(ride: SurveyedRide?) -> (Int, Int, Size)? {
  ride.map(each => (each.first_time, each.last_time, each.loaded_count))
}

// A damaged log gives some of the whole log's samples, loses others, and has reports.
pub type Event = given(Logged) | lost(Logged) | report

spec fn time_of(event: Event) -> Int? {
  match event {
    :given(logged) | :lost(logged) => logged.sample.time
    :report => none
  }
}

// If times never go backward, and each run of lost samples is reported, then a complete ride is
// just what the whole log gives at that point.
pub fn compare_with_whole(load_ma: Int, pause: Int, events: [Event]) -> Bool {
  proved require every later in 0..events.size {
    every earlier in 0..later {
      if time_of(events[earlier]) is some(first) and time_of(events[later]) is some(second) {
        first <= second
      }
    }
  }

  proved require every at, event in events {
    if event is :lost(_) { at > 0 and events[at - 1] is not :given(_) }
  }

  claim result

  var damaged = Surveyor.new(load_ma, pause), whole = Surveyor.new(load_ma, pause)
  spec var now = Int.min_value()
  for at, event in events {
    // This is why the two agree on each complete ride.
    invariant damaged.shadows(whole, now)
    invariant every later in at..events.size { (time_of(events[later]) else now) >= now }
    invariant if at > 0 and events[at - 1] is not :given(_) { damaged.has_just_reported() }

    match event {
      :given(logged) => if not add_to_both(edit damaged, edit whole, logged, proof_only(now)) {
        return false
      }
      :lost(logged) => _ = add_to(edit whole, logged)
      :report => damaged.add_report()
    }

    spec now = time_of(event) else now
  }

  is_same_if_complete(damaged.end_ride(), whole.end_ride())
}

fn add_to_both(
  edit damaged: Surveyor,
  edit whole: Surveyor,
  logged: Logged,
  now: ProofOnly<Int>,
) -> Bool {
  proved require damaged.shadows(whole, now) and now <= logged.sample.time
  claim result and damaged.shadows(whole, logged.sample.time)

  is_same_if_complete(add_to(edit damaged, logged), add_to(edit whole, logged))
}

fn add_to(edit surveyor: Surveyor, logged: Logged) -> SurveyedRide? {
  surveyor.add(logged.sample, logged.cutoff_mv, cell => logged.sags[cell])
}

fn is_same_if_complete(ride: SurveyedRide?, expected: SurveyedRide?) -> Bool {
  (ride?.is_incomplete else true) or ride == expected
}
