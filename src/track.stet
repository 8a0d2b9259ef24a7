// Codes each sample against the ones before it. The writer and the reader each have a Track, and
// the two stay alike, because a Track only remembers what's in the log.
//
// Each `write_` method is followed by the `read_` method that undoes it.

import ./model { Model, Shift }
import ./range_coder { Decoder, Encoder, NumberOdds, Odds }
import ./rounding { floor_of, keeps_rules, round_voltages }
import ./sample { Sample }
import ./settings { CurrentStep, Settings }
import ./steps { Step }
import ./version { Version, latest_version }

part proofs/track

must not panic

// The bytes decoded to something that no writer writes.
pub data Impossible {}

type CellOdds {
  connection_changed: Odds = Odds {},
  stays_lowest: Odds = Odds {},
  becomes_lowest: Odds = Odds {},
  misses: Odds = Odds {},
}

type StepOdds { is_coarse: Odds = Odds {}, is_fine: Odds = Odds {} }

type PackOdds {
  gap_change: NumberOdds = NumberOdds {},
  // These two are chosen by a Motion.
  current_change: [NumberOdds; 3] = [NumberOdds {}; 3],
  shift: [NumberOdds; 3] = [NumberOdds {}; 3],
  any_connection_changed: Odds = Odds {},
  lowest_misses: Odds = Odds {},
  any_other_misses: Odds = Odds {},
  // This is chosen by a Standing.
  step: [StepOdds; 3] = [StepOdds {}; 3],
  // This is chosen by a Step.
  step_count: [NumberOdds; 3] = [NumberOdds {}; 3],
}

// Each page starts with these, and to copy them is quicker than to build them.
const starting_odds = PackOdds {}

// How much the current last changed.
type Motion = steady | drifting | jumping

// Where a cell is expected to be, which hints at the size of step that it needs.
type Standing = lowest | watched | clear

pub type Track {
  pub readonly settings: Settings,
  pub readonly model: Model,
  // The latest sample, as the log has it.
  pub readonly last: Sample,
  gap: Int = 0,
  current_steps: i32 = 0,
  motion: Motion = :steady,
  // A Size here would take a Writer into the allocator's next size, which is 320 bytes larger.
  lowest: u8 = 0,
  predicted: List<u16>,
  cell_odds: List<CellOdds>,
  odds: PackOdds = PackOdds {},
}
  where model.cells.size == settings.cell_count
    and last.voltages_mv.size == settings.cell_count
    and predicted.size == settings.cell_count
    and cell_odds.size == settings.cell_count
  claim @model.cutoff_mv == @settings.cutoff_mv

pub fn Track.new(settings: Settings, version: Version = latest_version) -> Track {
  claim result.settings == settings and result.model.version == version

  count = settings.cell_count
  Track {
    settings,
    model: Model.new(count, settings.cutoff_mv, version),
    last: Sample { time: 0, current_ma: 0, voltages_mv: List<u16?>.filled(count, none) },
    predicted: List.filled(count, u16(0)),
    cell_odds: List.filled(count, CellOdds {}),
  }
}

// Forgets everything, and starts again from what a page's header has.
pub inline fn Track.start_page(
  edit self,
  time: Int,
  current_steps: i32,
  voltage: fn(Size) -> u16?,
  stored_sag: fn(Size) -> i16,
) {
  claim @is_at(@as_start()) and @settings == old @settings
  claim @as_start().time == time and @as_start().current_steps == current_steps
  claim every cell in 0..@settings.cell_count {
    @last.voltages_mv[cell] == voltage(cell) and @model.stored_sag(cell) == stored_sag(cell)
  }

  (@gap, @motion, @lowest, @current_steps) = (0, :steady, 0, current_steps)
  @odds = starting_odds
  @cell_odds.fill(CellOdds {})
  @last.time = time
  @last.current_ma = from_steps(current_steps, @settings.current_step_ma)
  for cell in 0..@settings.cell_count { @last.voltages_mv[cell] = voltage(cell) }
  @model.start_page(@last, stored_sag)
}

pub fn Track.write(edit self, edit to: Encoder, edit output: [u8], measured: Sample) {
  require measured.voltages_mv.size == @settings.cell_count
  claim @settings == old @settings and keeps_rules(@settings, measured, @last)
  claim to.follows(output, old to, old output)
  claim every input: [u8] {
    if to.leads_to(output, input) {
      (old self).parser((old to).decoder(input)).parse_sample()
        == some((@last, @parser(to.decoder(input))))
    }
  }

  @write_time(edit to, edit output, measured.time)
  @write_current(edit to, edit output, measured.current_ma)
  @write_connections(edit to, edit output, measured.voltages_mv)

  current_ma = @last.current_ma
  var shift = @model.shared_shift(current_ma, measured.voltages_mv)
  if shift.abs() <= @settings.fine_limit_mv() / 2 { shift = 0 }  // It's not worth its bits.
  to.number(edit output, edit @odds.shift[Int(@motion)], shift)
  @model.predict(current_ma, shift, edit @predicted)

  lowest = round_voltages(@settings, measured.voltages_mv, @predicted, edit @last.voltages_mv)
  prove connections(@last.voltages_mv) == connections(measured.voltages_mv)

  // A reader gets this far with the same shift, and then the rest gives it the rounded voltages.
  spec (rounded, rounded_to, rounded_output) = (self, to, output)
  prove every input: [u8] {
    if to.leads_to(output, input) {
      (old self).parser((old to).decoder(input)).parse_time().parse_current() is some(rest)
        and rest.parse_connections().parse_shift() == some((shift, @parser(to.decoder(input))))
    }
  }

  if lowest is some(cell) {
    @write_lowest(edit to, edit output, cell)
    @write_voltages(edit to, edit output, cell)
  }

  prove every input: [u8] {
    if to.leads_to(output, input) {
      rounded_to.leads_to(rounded_output, input)
        and rounded.parser(rounded_to.decoder(input)).parse_any_voltages(@predicted)
          == some((@last.voltages_mv, @parser(to.decoder(input))))
    }
  }

  @model.learn(current_ma, shift, @predicted, @last.voltages_mv)
  prove @predicted == (old @model).predictions(current_ma, shift)
  prove @model == (old @model).learned(current_ma, shift, @predicted, @last.voltages_mv)
}

pub fn Track.read(edit self, edit from: Decoder) fails Impossible {
  claim (old self).parser(old from).parse_sample()
    == if succeeds { some((@last, @parser(from))) } else { none }

  @read_time(edit from)
  @read_current(edit from)
  @read_connections(edit from)

  current_ma = @last.current_ma
  shift = Shift.of(from.number(edit @odds.shift[Int(@motion)])) else fail Impossible {}
  @model.predict(current_ma, shift, edit @predicted)

  if @last.voltages_mv.any(voltage => voltage is not none) {
    @read_voltages(edit from, @read_lowest(edit from))
  }

  @model.learn(current_ma, shift, @predicted, @last.voltages_mv)
}

// Samples usually come evenly, so this stores how the gap between them changed. The arithmetic
// wraps, so that any time can follow any other.
fn Track.write_time(edit self, edit to: Encoder, edit output: [u8], time: Int) {
  claim @last.time == time
  claim to.follows(output, old to, old output)
  claim every input: [u8] {
    if to.leads_to(output, input) {
      (old self).parser((old to).decoder(input)).parse_time() == @parser(to.decoder(input))
    }
  }

  gap = time -% @last.time
  to.number(edit output, edit @odds.gap_change, gap -% @gap)
  (@gap, @last.time) = (gap, time)
}

fn Track.read_time(edit self, edit from: Decoder) {
  claim (old self).parser(old from).parse_time() == @parser(from)

  @gap = @gap +% from.number(edit @odds.gap_change)
  @last.time = @last.time +% @gap
}

fn Track.write_current(edit self, edit to: Encoder, edit output: [u8], current_ma: i32) {
  claim 2 * (Int(@last.current_ma) - current_ma).abs() <= @settings.current_step_ma
  claim to.follows(output, old to, old output)
  claim every input: [u8] {
    if to.leads_to(output, input) {
      (old self).parser((old to).decoder(input)).parse_current() == some(@parser(to.decoder(input)))
    }
  }

  steps = to_steps(current_ma, @settings.current_step_ma)
  to.number(edit output, edit @odds.current_change[Int(@motion)], Int(steps) - @current_steps)
  @set_current(steps)
}

fn Track.read_current(edit self, edit from: Decoder) fails Impossible {
  claim (old self).parser(old from).parse_current()
    == if succeeds { some(@parser(from)) } else { none }

  change = from.number(edit @odds.current_change[Int(@motion)])
  @set_current(i32.of(i128(change) + @current_steps) else fail Impossible {})
}

fn Track.set_current(edit self, steps: i32) {
  current_ma = from_steps(steps, @settings.current_step_ma)
  change_ma = (Int(current_ma) - @last.current_ma).abs()
  @motion = if change_ma == 0 { :steady } else if change_ma < 128 { :drifting } else { :jumping }
  (@current_steps, @last.current_ma) = (steps, current_ma)
}

// Rounds to the nearest step, and away from zero in a tie.
pub fn to_steps(current_ma: i32, step: CurrentStep) -> i32 {
  claim 2 * (Int(from_steps(result, step)) - current_ma).abs() <= step

  half = Int(step / 2)
  i32((if current_ma < 0 { current_ma - half } else { current_ma + half }) / Int(step))
}

// The nearest step to a current at the very end of its range may be past that end.
fn from_steps(steps: i32, step: CurrentStep) -> i32 {
  i32((Int(steps) * Int(step)).clamp(i32.min_value(), i32.max_value()))
}

fn Track.write_connections(edit self, edit to: Encoder, edit output: [u8], measured: [u16?]) {
  require measured.size == @settings.cell_count
  claim to.follows(output, old to, old output)
  claim every input: [u8] {
    if to.leads_to(output, input) {
      (old self).parser((old to).decoder(input)).parse_connections()
        == Parser { ..@parser(to.decoder(input)), connected: connections(measured) }
    }
  }

  var any_changed = false
  for cell, voltage in measured {
    any_changed |= (voltage is none) != (@last.voltages_mv[cell] is none)
  }

  to.answer(edit output, edit @odds.any_connection_changed, any_changed)
  if not any_changed { return }
  for cell, voltage in measured {
    invariant to.follows(output, old to, old output)
    invariant every input: [u8] {
      if to.leads_to(output, input) {
        (old self).parser((old to).decoder(input)).parse_connections()
          == Parser {
            ..@parser(to.decoder(input)),
            connected: connections(measured[..cell] + @last.voltages_mv[cell..]),
          }.parse_changes(cell)
      }
    }

    changed = (voltage is none) != (@last.voltages_mv[cell] is none)
    to.answer(edit output, edit @cell_odds[cell].connection_changed, changed)
  }
}

// A cell that has come back has a voltage of 0 until read_voltages fills it in.
fn Track.read_connections(edit self, edit from: Decoder) {
  claim (old self).parser(old from).parse_connections() == @parser(from)

  if not from.answer(edit @odds.any_connection_changed) { return }
  for cell in 0..@settings.cell_count {
    invariant @parser(from).parse_changes(cell) == (old self).parser(old from).parse_connections()

    if from.answer(edit @cell_odds[cell].connection_changed) {
      @last.voltages_mv[cell] = if @last.voltages_mv[cell] is none { 0 } else { none }
    }
  }
}

fn Track.write_lowest(edit self, edit to: Encoder, edit output: [u8], lowest: Size) {
  proved require @is_connected(lowest)
  claim @lowest == lowest
  claim to.follows(output, old to, old output)
  claim every input: [u8] {
    if to.leads_to(output, input) {
      (old self).parser((old to).decoder(input)).parse_lowest() == some(@parser(to.decoder(input)))
    }
  }

  before = Size(replace(edit @lowest, u8(lowest)))
  if @is_connected(before) {
    to.answer(edit output, edit @cell_odds[before].stays_lowest, lowest == before)
    if lowest == before { return }
  }

  for cell in 0..lowest + 1 {
    invariant to.follows(output, old to, old output)
    invariant every input: [u8] {
      if to.leads_to(output, input) {
        (old self).parser((old to).decoder(input)).parse_lowest()
          == if cell <= lowest {
            Parser { ..@parser(to.decoder(input)), lowest: before }.parse_new_lowest(cell)
          } else {
            some(@parser(to.decoder(input)))
          }
      }
    }

    if cell != before and @is_connected(cell) {
      to.answer(edit output, edit @cell_odds[cell].becomes_lowest, cell == lowest)
    }
  }
}

fn Track.read_lowest(edit self, edit from: Decoder) -> Size fails Impossible {
  claim if succeeds { result < @settings.cell_count }
  claim if succeeds { result == @lowest and @is_connected(result) }
  claim (old self).parser(old from).parse_lowest()
    == if succeeds { some(@parser(from)) } else { none }

  before = Size(@lowest)
  if @is_connected(before) and from.answer(edit @cell_odds[before].stays_lowest) { return before }
  for cell in 0..@settings.cell_count {
    invariant @lowest == before
    invariant @parser(from).parse_new_lowest(cell) == (old self).parser(old from).parse_lowest()

    if cell != before
        and @is_connected(cell)
        and from.answer(edit @cell_odds[cell].becomes_lowest) {
      @lowest = u8(cell)
      return cell
    }
  }

  fail Impossible {}
}

fn Track.is_connected(self, cell: Size) -> Bool {
  cell < @settings.cell_count and @last.voltages_mv[cell] is not none
}

// The lowest cell goes first, since no other is then expected to be below it.
fn Track.write_voltages(edit self, edit to: Encoder, edit output: [u8], lowest: Size) {
  require @is_connected(lowest)
  proved require lowest == @lowest
  claim to.follows(output, old to, old output)
  claim every input: [u8] {
    if to.leads_to(output, input) {
      (old self).parser((old to).decoder(input)).parse_voltages(@predicted)
        == some((@last.voltages_mv, @parser(to.decoder(input))))
    }
  }

  lowest_mv = @last.voltages_mv[lowest] else never
  lowest_miss = Int(lowest_mv) - @predicted[lowest]
  to.answer(edit output, edit @odds.lowest_misses, lowest_miss != 0)
  if lowest_miss != 0 { @write_miss(edit to, edit output, :lowest, lowest_miss) }

  var any_misses = false
  for cell, voltage in @last.voltages_mv {
    mv = voltage else continue
    any_misses |= (cell != lowest) & (mv != @expected(cell, lowest, lowest_mv))
  }

  to.answer(edit output, edit @odds.any_other_misses, any_misses)
  if not any_misses {
    prove every input: [u8] {
      @parser(to.decoder(input)).parse_cells(@predicted, lowest_mv, false, [])
        == some((@last.voltages_mv, @parser(to.decoder(input))))
    } by {
      none_misses(self, to.decoder(input), lowest_mv, 0)
    }

    return
  }

  for cell in 0..@settings.cell_count {
    invariant to.follows(output, old to, old output)
    invariant every input: [u8] {
      if to.leads_to(output, input) {
        (old self).parser((old to).decoder(input)).parse_voltages(@predicted)
          == @parser(to.decoder(input))
            .parse_cells(@predicted, lowest_mv, true, @last.voltages_mv[..cell])
      }
    }

    @write_cell(edit to, edit output, cell, lowest, lowest_mv)
  }
}

inline fn Track.write_cell(
  edit self,
  edit to: Encoder,
  edit output: [u8],
  cell: Size,
  lowest: Size,
  lowest_mv: u16,
) {
  require cell < @settings.cell_count
  proved require lowest == @lowest and @last.voltages_mv.get(lowest) == some(some(lowest_mv))
  claim to.follows(output, old to, old output)
  claim every input: [u8] {
    if to.leads_to(output, input) {
      (old self).parser((old to).decoder(input)).parse_cell(cell, @predicted[cell], lowest_mv, true)
        == some((@last.voltages_mv[cell], @parser(to.decoder(input))))
    }
  }

  if cell == lowest { return }
  mv = @last.voltages_mv[cell] else return
  expected = @expected(cell, lowest, lowest_mv)
  to.answer(edit output, edit @cell_odds[cell].misses, mv != expected)
  if mv != expected {
    @write_miss(edit to, edit output, @standing(expected, lowest_mv), mv - expected)
  }
}

fn Track.read_voltages(edit self, edit from: Decoder, lowest: Size) fails Impossible {
  require lowest < @settings.cell_count
  proved require lowest == @lowest and @is_connected(lowest)
  claim (old self).parser(old from).parse_voltages(@predicted)
    == if succeeds { some((@last.voltages_mv, @parser(from))) } else { none }

  var lowest_miss = 0
  if from.answer(edit @odds.lowest_misses) { lowest_miss = @read_miss(edit from, :lowest) }
  lowest_mv = u16.of(@predicted[lowest] + lowest_miss) else fail Impossible {}
  @last.voltages_mv[lowest] = lowest_mv

  any_misses = from.answer(edit @odds.any_other_misses)
  for cell in 0..@settings.cell_count {
    invariant @last.voltages_mv[lowest] == lowest_mv
    invariant @parser(from)
        .parse_cells(@predicted, lowest_mv, any_misses, @last.voltages_mv[..cell])
      == (old self).parser(old from).parse_voltages(@predicted)

    if cell == lowest or @last.voltages_mv[cell] is none { continue }
    var mv = @expected(cell, lowest, lowest_mv)
    if any_misses and from.answer(edit @cell_odds[cell].misses) {
      mv += @read_miss(edit from, @standing(mv, lowest_mv))
    }

    @last.voltages_mv[cell] = u16.of(mv) else fail Impossible {}
  }
}

inline fn Track.expected(self, cell: Size, lowest: Size, lowest_mv: u16) -> Int {
  require cell < @settings.cell_count

  max(Int(@predicted[cell]), floor_of(cell, lowest, lowest_mv))
}

fn Track.standing(self, expected_mv: Int, lowest_mv: u16) -> Standing {
  is_watched = expected_mv <= Int(lowest_mv) + @settings.contest_mv
    or expected_mv <= Int(@settings.cutoff_mv) + @settings.near_cutoff_mv

  if is_watched { :watched } else { :clear }
}

// Stores a miss as a count of the largest step that divides it.
fn Track.write_miss(edit self, edit to: Encoder, edit output: [u8], standing: Standing, miss: Int) {
  proved require -0x1_0000 <= miss <= 0x1_0000
  claim to.follows(output, old to, old output)
  claim every input: [u8] {
    if to.leads_to(output, input) {
      (old self).parser((old to).decoder(input)).parse_miss(standing)
        == some((i32(miss), @parser(to.decoder(input))))
    }
  }

  edit odds = @odds.step[Int(standing)]
  var step = Step.coarse
  if miss % step.size_mv(@settings) != 0 { step = :fine }
  if miss % step.size_mv(@settings) != 0 { step = :exact }
  to.answer(edit output, edit odds.is_coarse, step == :coarse)
  if step != :coarse { to.answer(edit output, edit odds.is_fine, step == :fine) }
  prove every input: [u8] {
    if to.leads_to(output, input) {
      parse_step((old to).decoder(input), old @odds.step[Int(standing)])
        == (step, @odds.step[Int(standing)], to.decoder(input))
    }
  }

  to.number(edit output, edit @odds.step_count[Int(step)], miss / step.size_mv(@settings))
}

fn Track.read_miss(edit self, edit from: Decoder, standing: Standing) -> i32 fails Impossible {
  claim (old self).parser(old from).parse_miss(standing)
    == if succeeds { some((result, @parser(from))) } else { none }

  edit odds = @odds.step[Int(standing)]
  var step = Step.coarse
  if not from.answer(edit odds.is_coarse) {
    step = if from.answer(edit odds.is_fine) { :fine } else { :exact }
  }

  count = from.number(edit @odds.step_count[Int(step)])
  i32.of(i128(count) * step.size_mv(@settings)) else fail Impossible {}
}
