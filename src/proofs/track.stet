// What a page's body means. A Track's `read_` methods are proved to do just what these `parse_`
// functions do, and its `write_` methods to write bytes that they parse to what was logged.

part of track

// All that decides how the rest of a body is read. A function that finds something impossible
// returns none.
pub spec data Parser {
  from: Decoder,
  settings: Settings,
  model: Model,
  time: Int,
  gap: Int,
  current_ma: i32,
  current_steps: i32,
  motion: Motion,
  lowest: Size,
  connected: [Bool],
  cell_odds: [CellOdds],
  odds: PackOdds,
}
  where model.cells.size == settings.cell_count
    and connected.size == settings.cell_count
    and cell_odds.size == settings.cell_count
    and Int.min_value() <= time <= Int.max_value()
    and Int.min_value() <= gap <= Int.max_value()

// What a page's header has.
pub spec data Start {
  version: Version,
  settings: Settings,
  time: Int,
  current_steps: i32,
  voltages_mv: [u16?],
  sags: [i16],
}
  where voltages_mv.size == settings.cell_count
    and sags.size == settings.cell_count
    and Int.min_value() <= time <= Int.max_value()

pub spec fn Start.sample(self) -> Sample {
  current_ma = from_steps(@current_steps, @settings.current_step_ma)
  Sample { time: @time, current_ma, voltages_mv: @voltages_mv }
}

pub spec fn Start.parser(self, from: Decoder) -> Parser {
  current_ma = @sample().current_ma
  Parser {
    from,
    settings: @settings,
    model: Model.starting(@version, @settings.cutoff_mv, current_ma, @voltages_mv, @sags),
    time: @time,
    gap: 0,
    current_ma,
    current_steps: @current_steps,
    motion: :steady,
    lowest: 0,
    connected: connections(@voltages_mv),
    cell_odds: @sags.map(_ => CellOdds {}),
    odds: PackOdds {},
  }
}

// Whether a track is just as this start leaves it.
pub spec fn Track.is_at(self, start: Start) -> Bool {
  @last == start.sample() and every from: Decoder { @parser(from) == start.parser(from) }
}

pub spec fn Track.as_start(self) -> Start {
  Start {
    version: @model.version,
    settings: @settings,
    time: @last.time,
    current_steps: @current_steps,
    voltages_mv: @last.voltages_mv,
    sags: @model.stored_sags(),
  }
}

pub spec fn Track.parser(self, from: Decoder) -> Parser {
  Parser {
    from,
    settings: @settings,
    model: @model,
    time: @last.time,
    gap: @gap,
    current_ma: @last.current_ma,
    current_steps: @current_steps,
    motion: @motion,
    lowest: @lowest,
    connected: connections(@last.voltages_mv),
    cell_odds: @cell_odds,
    odds: @odds,
  }
}

spec fn connections(voltages: [u16?]) -> [Bool] { voltages.map(voltage => voltage is not none) }

// The rest of a body, which has to have just this many samples.
pub spec fn Parser.parse_samples(self, count: Int) -> [Sample]? {
  decreases count

  if count <= 0 {
    return if @from.is_at_end() { [] } else { none }
  }

  (next, rest) = try @parse_sample()
  if rest.from.has_run_out() { return none }
  [next] + try rest.parse_samples(count - 1)
}

// The parser after these samples, or none if they aren't what comes next.
pub spec fn Parser.past(self, samples: [Sample]) -> Parser? {
  decreases samples.size

  latest = samples.last() else return self
  (parsed, rest) = try (try @past(samples[..samples.size - 1])).parse_sample()
  if parsed == latest and not rest.from.has_run_out() { rest } else { none }
}

pub proof fn parses_what_it_passes(start: Parser, samples: [Sample], later: [Sample]) {
  require start.past(samples) is some(rest) and rest.parse_samples(later.size) == some(later)
  decreases samples.size
  claim start.parse_samples(samples.size + later.size) == some(samples + later)

  if samples.last() is some(latest) {
    parses_what_it_passes(start, samples[..samples.size - 1], [latest] + later)
  }
}

pub spec fn Parser.parse_sample(self) -> (Sample, Parser)? {
  opaque

  after_connections = (try @parse_time().parse_current()).parse_connections()
  (shift, after_shift) = try after_connections.parse_shift()
  current_ma = after_shift.current_ma
  predicted = @model.predictions(current_ma, shift)
  (voltages_mv, rest) = try after_shift.parse_any_voltages(predicted)
  model = @model.learned(current_ma, shift, predicted, voltages_mv)
  (Sample { time: rest.time, current_ma, voltages_mv }, Parser { ..rest, model })
}

spec fn Parser.parse_time(self) -> Parser {
  claim result.settings == @settings

  (change, gap_change, from) = @from.parse_number(@odds.gap_change)
  gap = @gap +% change
  Parser { ..self, from, odds: PackOdds { ..@odds, gap_change }, gap, time: @time +% gap }
}

spec fn Parser.parse_current(self) -> Parser? {
  claim if result is some(rest) { rest.settings == @settings }

  (change, learned, from) = @from.parse_number(@odds.current_change[Int(@motion)])
  var odds = @odds
  odds.current_change[Int(@motion)] = learned
  current_steps = try i32.of(change + @current_steps)
  current_ma = from_steps(current_steps, @settings.current_step_ma)
  change_ma = (Int(current_ma) - @current_ma).abs()
  motion = if change_ma == 0 {
    Motion.steady
  } else if change_ma < 128 {
    :drifting
  } else {
    :jumping
  }

  Parser { ..self, from, odds, current_steps, current_ma, motion }
}

spec fn Parser.parse_connections(self) -> Parser {
  claim result.settings == @settings

  (any_changed, any_connection_changed, from) = @from.parse_answer(@odds.any_connection_changed)
  rest = Parser { ..self, from, odds: PackOdds { ..@odds, any_connection_changed } }
  if any_changed { rest.parse_changes(0) } else { rest }
}

// Goes on from this cell, as the other functions that take one do.
spec fn Parser.parse_changes(self, cell: Int) -> Parser {
  require cell >= 0
  decreases @settings.cell_count - cell
  claim result.settings == @settings

  if cell >= @settings.cell_count { return self }
  (changed, connection_changed, from) = @from.parse_answer(@cell_odds[cell].connection_changed)
  cell_odds = @cell_odds.with_item_at(cell, CellOdds { ..@cell_odds[cell], connection_changed })
  connected = @connected.with_item_at(cell, @connected[cell] != changed)
  Parser { ..self, from, cell_odds, connected }.parse_changes(cell + 1)
}

spec fn Parser.parse_shift(self) -> (Shift, Parser)? {
  (shift, learned, from) = @from.parse_number(@odds.shift[Int(@motion)])
  var odds = @odds
  odds.shift[Int(@motion)] = learned
  (try Shift.of(shift), Parser { ..self, from, odds })
}

spec fn Parser.parse_any_voltages(self, predicted: [u16]) -> ([u16?], Parser)? {
  require predicted.size == @settings.cell_count
  claim if result is some((voltages, rest)) {
    voltages.size == predicted.size and rest.settings == @settings
  }

  if not @connected.has(true) { return (predicted.map(_ => none), self) }
  (try @parse_lowest()).parse_voltages(predicted)
}

spec fn Parser.parse_lowest(self) -> Parser? {
  claim if result is some(rest) {
    rest.settings == @settings and rest.lowest < @settings.cell_count
  }

  if @lowest >= @settings.cell_count or not @connected[@lowest] { return @parse_new_lowest(0) }
  (stays, stays_lowest, from) = @from.parse_answer(@cell_odds[@lowest].stays_lowest)
  cell_odds = @cell_odds.with_item_at(@lowest, CellOdds { ..@cell_odds[@lowest], stays_lowest })
  rest = Parser { ..self, from, cell_odds }
  if stays { rest } else { rest.parse_new_lowest(0) }
}

spec fn Parser.parse_new_lowest(self, cell: Int) -> Parser? {
  require cell >= 0
  decreases @settings.cell_count - cell
  claim if result is some(rest) {
    rest.settings == @settings and rest.lowest < @settings.cell_count
  }

  if cell >= @settings.cell_count { return none }
  if cell == @lowest or not @connected[cell] { return @parse_new_lowest(cell + 1) }
  (becomes, becomes_lowest, from) = @from.parse_answer(@cell_odds[cell].becomes_lowest)
  cell_odds = @cell_odds.with_item_at(cell, CellOdds { ..@cell_odds[cell], becomes_lowest })
  rest = Parser { ..self, from, cell_odds }
  if becomes { Parser { ..rest, lowest: Size(cell) } } else { rest.parse_new_lowest(cell + 1) }
}

spec fn Parser.parse_voltages(self, predicted: [u16]) -> ([u16?], Parser)? {
  require @lowest < predicted.size, predicted.size == @settings.cell_count
  claim if result is some((voltages, rest)) {
    voltages.size == predicted.size and rest.settings == @settings
  }

  (misses, lowest_misses, from) = @from.parse_answer(@odds.lowest_misses)
  asked = Parser { ..self, from, odds: PackOdds { ..@odds, lowest_misses } }
  (miss, rest) = if misses { try asked.parse_miss(:lowest) } else { (i32(0), asked) }
  lowest_mv = try u16.of(predicted[@lowest] + miss)
  (any_misses, any_other_misses, next) = rest.from.parse_answer(rest.odds.any_other_misses)
  Parser { ..rest, from: next, odds: PackOdds { ..rest.odds, any_other_misses } }.parse_cells(
    predicted,
    lowest_mv,
    any_misses,
    [],
  )
}

// Goes on from the cell after those that are done.
spec fn Parser.parse_cells(
  self,
  predicted: [u16],
  lowest_mv: u16,
  any_misses: Bool,
  done: [u16?],
) -> ([u16?], Parser)? {
  require done.size <= predicted.size, predicted.size == @settings.cell_count
  decreases predicted.size - done.size
  claim if result is some((voltages, rest)) {
    voltages.size == predicted.size and rest.settings == @settings
  }

  if done.size == predicted.size { return (done, self) }
  (voltage, rest) = try @parse_cell(done.size, predicted[done.size], lowest_mv, any_misses)
  rest.parse_cells(predicted, lowest_mv, any_misses, done + [voltage])
}

spec fn Parser.parse_cell(
  self,
  cell: Int,
  predicted_mv: u16,
  lowest_mv: u16,
  any_misses: Bool,
) -> (u16?, Parser)? {
  require 0 <= cell < @settings.cell_count
  claim if result is some((_, rest)) { rest.settings == @settings }

  if cell == @lowest { return (some(lowest_mv), self) }
  if not @connected[cell] { return (none, self) }
  expected = max(Int(predicted_mv), lowest_mv + Int(cell < @lowest))
  if not any_misses { return (some(try u16.of(expected)), self) }

  (is_missed, misses, from) = @from.parse_answer(@cell_odds[cell].misses)
  cell_odds = @cell_odds.with_item_at(cell, CellOdds { ..@cell_odds[cell], misses })
  asked = Parser { ..self, from, cell_odds }
  is_watched = expected <= lowest_mv + @settings.contest_mv
    or expected <= @settings.cutoff_mv + @settings.near_cutoff_mv
  standing = if is_watched { Standing.watched } else { :clear }
  (miss, rest) = if is_missed { try asked.parse_miss(standing) } else { (i32(0), asked) }
  (some(try u16.of(expected + miss)), rest)
}

spec fn Parser.parse_miss(self, standing: Standing) -> (i32, Parser)? {
  opaque

  claim if result is some((_, rest)) { rest == Parser { ..self, from: rest.from, odds: rest.odds } }

  (step, step_odds, after_step) = parse_step(@from, @odds.step[Int(standing)])
  (count, count_odds, from) = after_step.parse_number(@odds.step_count[Int(step)])
  var odds = @odds
  odds.step[Int(standing)] = step_odds
  odds.step_count[Int(step)] = count_odds
  (try i32.of(count * step.size_mv(@settings)), Parser { ..self, from, odds })
}

spec fn parse_step(from: Decoder, odds: StepOdds) -> (Step, StepOdds, Decoder) {
  (coarse, is_coarse, next) = from.parse_answer(odds.is_coarse)
  if coarse { return (:coarse, StepOdds { ..odds, is_coarse }, next) }
  (fine, is_fine, rest) = next.parse_answer(odds.is_fine)
  (if fine { :fine } else { :exact }, StepOdds { is_coarse, is_fine }, rest)
}

// If every other cell is where it was expected, their voltages take no answers.
proof fn none_misses(logged: Track, from: Decoder, lowest_mv: u16, cell: Size) {
  spec voltages = logged.last.voltages_mv

  require cell <= voltages.size, logged.lowest < voltages.size, voltages[logged.lowest] == lowest_mv
  require every other, voltage in voltages {
    if other != logged.lowest and voltage is some(mv) {
      mv == logged.expected(Size(other), logged.lowest, lowest_mv)
    }
  }

  decreases voltages.size - cell

  claim logged.parser(from).parse_cells(logged.predicted, lowest_mv, false, voltages[..cell])
    == some((voltages, logged.parser(from)))

  if cell < voltages.size { none_misses(logged, from, lowest_mv, cell + 1) }
}
