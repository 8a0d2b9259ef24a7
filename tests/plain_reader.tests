// A second reader of whole pages, written for plainness and with none of the package's own code.
// It's also the shortest full description of a page of version 2 or 3. It skips the mark, which is
// the five bytes before the body, and only says how the page stands to others.

import celllog { Sample, Settings }
import random
import ../demo/bike { Bike }
import ./helpers/logger { log_of, pages_of }
import ./helpers/reading { replay }
import ./helpers/samples { jostling, rough_road }

// The range coder. Each question has a name, under which its odds are learned.
type Answers {
  bytes: List<u8>,
  position: Int = 0,
  low: Int = 0,
  high: Int = (1 << 32) - 1,
  learned: Map<Text, (Int, Int)> = Map(),
}

fn Answers.at_odds(edit self, yes: Int) -> Bool {
  split = @low + (@high - @low) * yes / 65_536
  answer = @bytes.load_be32(@position) <= split
  if answer { @high = split } else { @low = split + 1 }
  while @low / (1 << 24) == @high / (1 << 24) {
    (@low, @high) = (@low % (1 << 24) * 256, @high % (1 << 24) * 256 + 255)
    @position += 1
  }

  answer
}

fn Answers.ask(edit self, question: Str) -> Bool {
  (yes, seen) = @learned.get(question) else (32_768, 0)
  answer = @at_odds(yes)
  var divisor = 2
  while divisor < 64 and 2 * divisor <= seen + 2 { divisor *= 2 }
  moved = if answer { yes + (65_535 - yes) / divisor } else { yes - yes / divisor }
  @learned[question] = (moved, seen + 1)
  answer
}

fn Answers.number(edit self, name: Str) -> Int {
  if @ask("is {name} zero?") { return 0 }
  sign = if @ask("is {name} negative?") { -1 } else { 1 }
  var width = 1, magnitude = 1
  while width < 64 and @ask("is {name} wider than {min(width, 16)}?") { width += 1 }
  for _ in 1..width { magnitude = 2 * magnitude + Int(@at_odds(32_768)) }
  sign * magnitude
}

fn Answers.miss(edit self, standing: Str, coarse_error: Int, fine_error: Int) -> Int {
  if @ask("coarse when {standing}?") { return @number("coarse") * (2 * coarse_error + 1) }
  if @ask("fine when {standing}?") { return @number("fine") * (2 * fine_error + 1) }
  @number("exact")
}

// Levels and offsets are in 1/256 mV, and sags in 2^-23 ohms. This leaves out that levels and
// offsets stop at the ends of an i32, which takes currents of thousands of amperes.
type Cell { mv: Int?, offset: Int, sag: Int }

fn lost_to_sag(sag: Int, ma: Int) -> Int { (sag * ma).floor_div(1 << 15) }

fn sag_lesson(mv: Int, change_ma: Int) -> Int {
  -mv * (change_ma * (1 << 23) / (change_ma * change_ma + 6144 * 6144)) / 2
}

fn Cell.turn(edit self, lesson: Int, about_ma: Int) {
  turned = (@sag + lesson).clamp(-(1 << 23), (1 << 23) - 1)
  @offset += lost_to_sag(turned - @sag, about_ma)
  @sag = turned
}

fn is_good(reading: Int?, cutoff: Int) -> Bool { reading is some(mv) and 4 * mv >= cutoff }

fn sample_of(time: Int, ma: Int, cells: [Cell]) -> Sample {
  Sample { time, current_ma: i32(ma), voltages_mv: cells.map(cell => cell.mv.map(mv => u16(mv))) }
}

pub fn read_plainly(log: [u8]) -> List<Sample> {
  var samples = List<Sample>(), start = 0
  while start < log.size {
    count = Int(log[start + 3])
    size = 32 + 4 * count + count.ceil_div(8) + 5 + log.load_le16(start + 4) + 4
    samples += read_page(log[start..start + size])
    start += size
  }

  samples
}

fn read_page(page: [u8]) -> List<Sample> {
  (version, count) = (page[2], Int(page[3]))
  fields = List.filled_by(8, i => Int(page.load_le16(4 + 2 * i)))
  [body_size, sample_count, cutoff, coarse, asked_fine, near, contest, step] = fields else never
  fine = min(asked_fine, coarse)
  var time = Int.wrap(page.load_le64(20)), ma = Int(i32.wrap(page.load_le32(28))) * step
  var cells = List.filled_by(count, i => {
    is_connected = (page[32 + 4 * count + i / 8] >> (i % 8)) & 1 == 1
    mv = if is_connected { some(Int(page.load_le16(32 + 4 * i))) } else { none }
    Cell { mv, offset: 0, sag: 256 * Int(i16.wrap(page.load_le16(34 + 4 * i))) }
  })

  at_rest = cells.map(cell => cell.mv.map(mv => 256 * mv + lost_to_sag(cell.sag, ma)))
  var level = at_rest.filter_map(rest => rest).first() else 0
  for i, edit cell in cells { cell.offset = (at_rest[i] else level) - level }

  var answers = Answers { bytes: copy page[page.size - 4 - body_size..page.size - 4] }
  var samples: List<Sample> = [sample_of(time, ma, cells)]
  var gap = 0, motion = "steady", lowest = 0, usual_ma = ma, low_ma = ma, high_ma = ma
  for _ in 1..sample_count {
    before = samples[samples.size - 1].voltages_mv.map(mv => mv.map(each => Int(each)))
    gap += answers.number("gap change")
    time += gap
    change = step * answers.number("current change when {motion}")
    ma += change
    motion = if change == 0 {
      "steady"
    } else if change.abs() < 128 {
      "drifting"
    } else {
      "jumping"
    }

    if answers.ask("any connection changed?") {
      for i, edit cell in cells {
        if answers.ask("{i} changed?") {
          cell.mv = if cell.mv is none { 0 } else { none }
        }
      }
    }

    shift = answers.number("shift when {motion}")
    level += 256 * shift
    predicted = List.filled_by(count, i => {
      // From version 3, a stray reading is expected again.
      if version >= 3 and before[i] is some(mv) and not is_good(mv, cutoff) { return mv }
      at_load = level + cells[i].offset - lost_to_sag(cells[i].sag, ma)
      (at_load + 128).floor_div(256).clamp(0, 65_535)
    })

    connected = List.filled_by(count, i => i).filter(i => cells[i].mv is not none)
    if not connected.is_empty() {
      if not (connected.has(lowest) and answers.ask("{lowest} stays lowest?")) {
        was_lowest = lowest
        for i in connected {
          lowest = i
          if i != was_lowest and answers.ask("{i} becomes lowest?") { break }
        }
      }

      var lowest_mv = predicted[lowest]
      if answers.ask("lowest misses?") { lowest_mv += answers.miss("lowest", coarse, fine) }
      cells[lowest].mv = lowest_mv
      any_misses = answers.ask("any other misses?")
      for i in connected.filter(i => i != lowest) {
        var mv = max(predicted[i], if i < lowest { lowest_mv + 1 } else { lowest_mv })
        standing = if mv <= max(lowest_mv + contest, cutoff + near) { "watched" } else { "clear" }
        if any_misses and answers.ask("{i} misses?") { mv += answers.miss(standing, coarse, fine) }
        cells[i].mv = mv
      }
    }

    // Sags are learned only if the current spans more than 500 mA, counting where it has lately
    // been.
    is_loaded = max(high_ma, ma) - min(low_ma, ma) > 500
    if change.abs() > 500 { (low_ma, high_ma) = (ma, ma) }
    low_ma = max(min(low_ma + 8, ma), ma - 500)
    high_ma = min(max(high_ma - 8, ma), ma + 500)

    for i, edit cell in cells {
      // From version 3, it takes two good readings in a row to teach a cell anything. Any other
      // reading just says where it is.
      if version >= 3 and not (is_good(before[i], cutoff) and is_good(cell.mv, cutoff)) {
        if cell.mv is some(mv) { cell.offset = 256 * mv + lost_to_sag(cell.sag, ma) - level }
        continue
      }

      miss = (cell.mv else predicted[i]) - predicted[i]
      lesson = miss.clamp(-64, 64)
      cell.offset += 256 * (miss - lesson) + 64 * lesson
      if not is_loaded { continue }
      cell.turn(sag_lesson(lesson, ma - usual_ma), usual_ma)
      cell.turn(sag_lesson(shift.clamp(-256, 256), change), ma)
    }

    usual_ma = (15 * usual_ma + ma) / 16
    samples.push(sample_of(time, ma, cells))
  }

  samples
}

test "the plain reader agrees on cells that jostle" (seed: Int) {
  for page in pages_of(Settings { cell_count: 9, cutoff_mv: 3000 }, jostling(9, 60, seed), 200) {
    expect read_plainly(page) == replay(page)
  }
}

test "the plain reader agrees on a ride" {
  var sensors = Bike.new(3)
  for _ in 0..8 * 3600 - 100 { _ = sensors.next() }
  settings = Settings { cell_count: 13, cutoff_mv: 3000, current_step_ma: 20 }
  for page in pages_of(settings, List.filled_by(2000, _ => sensors.next())) {
    expect read_plainly(page) == replay(page)
  }
}

test "the plain reader agrees on a rough road" (seed: Int) {
  var rng = random.new(seed)
  samples = rough_road(edit rng, 0, [12, 40, 18, 25])
  log = log_of(Settings { cell_count: 4, cutoff_mv: 3000 }, samples, 150)
  expect read_plainly(log) == replay(log)
}
