// The rules that every survey keeps, tried on made-up histories of several writers.

import celllog { Sample, Settings, Survey }
import random
import ./helpers/flash { erased, flipped, reseal }
import ./helpers/logger { Logger, Save, log_of }
import ./helpers/reading { replay_of }
import ./helpers/surveys { rides_in, spans }
import ./plain_survey { Findings, plain_survey }

// Times move in small steps, so with a short pause they often land on either side of it.
const pause = 6
const load_ma = 1000

// What the sensors read, and each writer's pages.
data History { measured: List<Sample> = [], writers: List<List<List<u8>>> = [] }

fn history(edit rng: random.Rng, may_go_back: Bool) -> History {
  var made = History {}, time = 0
  for _ in 0..rng.between(1, 4) {
    settings = Settings {
      cell_count: pick(edit rng, [3, 3, 3, 2]),
      cutoff_mv: u16(pick(edit rng, [3000, 3000, 3005])),
      current_step_ma: u16(pick(edit rng, [1, 50])),
    }

    var logger = Logger.new(settings)
    for _ in 0..rng.between(1, 60) {
      time += if may_go_back and rng.below(15) == 0 {
        -2
      } else {
        pick(edit rng, [0, 1, 1, 2, 5, 6])
      }

      sample = reading(edit rng, time, settings.cell_count)
      expect logger.add(sample)
      made.measured.push(sample)
      if rng.below(4) == 0 { logger.flush(Save.all[pick(edit rng, [0, 0, 0, 1, 2])]) }
    }

    logger.flush()
    made.writers.push(logger.pages)
  }

  made
}

fn pick(edit rng: random.Rng, choices: [Int]) -> Int { choices[rng.below(choices.size)] }

// The cells are close enough to each other, and to the cutoff, for rounding to matter. A few read
// about 0 mV, or about a quarter of the cutoff.
fn reading(edit rng: random.Rng, time: Int, cell_count: Size) -> Sample {
  current_ma = pick(edit rng, [-2000, 0, 0, 0, 990, 1000, 9000])
  level = pick(edit rng, [3004, 3020, 3020, 3500, 3500, 3500])
  voltages_mv = List<u16?>.filled_by(cell_count, _ => {
    match rng.below(16) {
      0 | 1 => none
      2 => u16(rng.below(40))
      3 if level == 3004 => u16(rng.between(747, 754))
      else => u16(level + rng.between(-6, 6))
    }
  })

  Sample { time, current_ma: i32(current_ma), voltages_mv }
}

fn History.whole_log(self) -> List<u8> { @writers.flat_map(pages => pages.join([])) }

// A reader can't know of holes at the log's start or at a writer's end. Unless `may_hide` is set,
// the pages there are only damaged in ways that leave something to report.
fn History.damaged_log(self, edit rng: random.Rng, may_hide: Bool) -> List<u8> {
  var log = List<u8>()
  for pages in @writers {
    for at, page in pages {
      may_vanish = may_hide or (log.size > 0 and at < pages.size - 1)
      log += match rng.below(24) {
        0 => flipped(page)
        1 => copy page[..page.size / 2]
        2 if may_vanish => erased(page.size)
        3 if may_vanish => []
        else => page
      }
    }
  }

  log
}

fn findings_in(log: [u8]) -> Findings {
  summary = Survey.new(log, load_ma, pause).summary()
  Findings { rides: rides_in(log, load_ma, pause), summary, suspect: summary.suspect() }
}

test "a survey agrees with the plain one, whatever is lost" (seed: Int) {
  var rng = random.new(seed)
  log = history(edit rng, may_go_back: true).damaged_log(edit rng, may_hide: true)
  expect findings_in(log) == plain_survey(replay_of(log), load_ma, pause)
}

test "a survey says what the sensors' own voltages would" (seed: Int) {
  var rng = random.new(seed)
  made = history(edit rng, may_go_back: true)
  var sensed = replay_of(made.whole_log())
  expect sensed.rows.size == made.measured.size
  for at, edit row in sensed.rows { row.sample.voltages_mv = made.measured[at].voltages_mv }
  expect findings_in(made.whole_log()) == plain_survey(sensed, load_ma, pause)
}

test "a wire that always reads 0 is never blamed, and moves no ride" (seed: Int) {
  var rng = random.new(seed)
  settings = Settings { cell_count: 3, cutoff_mv: 3000 }
  var samples = List.filled_by(60, at => reading(edit rng, 2 * at, 3))
  sound = findings_in(log_of(settings, samples))

  bad = rng.below(3)
  for edit sample in samples { sample.voltages_mv[bad] = 0 }
  found = findings_in(log_of(settings, samples))
  expect spans(found.rides) == spans(sound.rides)
  expect found.suspect != bad and found.rides.all(ride => ride.limiting_cell != bad)

  for edit sample in samples { sample.voltages_mv[bad] = none }
  var unplugged = findings_in(log_of(settings, samples))
  unplugged.summary.cells[bad].stray_readings = 60
  expect without_sags(found) == without_sags(unplugged)
}

fn without_sags(take found: Findings) -> Findings {
  for edit ride in found.rides {
    for edit cell in ride.cells { cell.sag_micro_ohms = none }
  }

  for edit cell in found.summary.cells { cell.sag_micro_ohms = none }
  found
}

test "a complete ride is just as it would be without the damage" (seed: Int) {
  var rng = random.new(seed)
  made = history(edit rng, may_go_back: false)
  whole = findings_in(made.whole_log()).rides
  expect whole.all(ride => not ride.is_incomplete)
  for ride in findings_in(made.damaged_log(edit rng, may_hide: false)).rides {
    expect ride.is_incomplete or whole.has(ride)
  }
}

test "forged pages in any order can't crash a survey, or lose a loaded sample" (seed: Int) {
  var rng = random.new(seed)
  var pages = history(edit rng, may_go_back: true).writers.join([])
  for edit page in pages {
    page[rng.below(page.size - 4)] = u8(rng.below(256))
    reseal(edit page)
  }

  rng.shuffle(edit pages)
  (found, given) = (findings_in(pages.join([])), replay_of(pages.join([])))
  expect found == plain_survey(given, load_ma, pause)
  expect found.rides.sum(ride => ride.loaded_count)
    == given.rows.count(row => row.sample.current_ma >= load_ma)
}
