// A `save` may store a page and still fail, and the page is then stored again.

import celllog { Reader, Ride, Sample }
import ./helpers/flash { Call, Fate, erased, flipped, stored_by }
import ./helpers/logger { Logger }
import ./helpers/reading { answers, replay, report, times }
import ./helpers/samples { a, b, jostling, loaded, two_cells }

// Returns a logger whose flash has stored times 0 to 2, and said that it hadn't.
fn timed_out() -> Logger {
  var logger = Logger.new()
  logger.add_all(loaded(0, 2, a))
  logger.flush(:stores_and_fails)
  logger
}

fn expect_whole_ride(log: [u8]) {
  expect answers(log) == times(0, 6)
  var ride = Ride.new(two_cells.cutoff_mv)
  for sample in replay(log) { ride.add(sample) }
  expect ride.times_lowest(0) == 3 and ride.times_lowest(1) == 4 and ride.limiting_cell() == 1
}

test "a page that's stored twice is replayed once, and either copy will do" {
  var logger = timed_out()
  logger.flush()
  logger.add_all(loaded(3, 6, b))
  logger.flush()

  [first, second, later] = logger.pages else panic("three pages were stored")
  expect_whole_ride(first + second + later)
  expect_whole_ride(erased(first.size) + second + later)
  expect_whole_ride(first + erased(second.size) + later)
}

test "a copy that more samples have joined gives just those" {
  var logger = timed_out()
  logger.add_all(loaded(3, 6, b))
  logger.flush()

  [first, second] = logger.pages else panic("two pages were stored")
  expect_whole_ride(first + second)
  expect answers(flipped(first) + second) == report(0, first.size) + times(0, 6)
  expect answers(first + flipped(second)) == times(0, 2) + report(first.size, second.size)
}

test "a copy that comes after a longer one is out of order, so its samples come again" {
  var logger = Logger.new()
  logger.add_all(loaded(0, 2, a))
  logger.flush()
  logger.add_all(loaded(3, 5, a))
  logger.flush(:stores_and_fails)
  logger.add_all(loaded(6, 8, a))
  logger.flush()

  [first, shorter, longer] = logger.pages else panic("three pages were stored")
  expect answers(first + shorter + longer) == times(0, 8)
  expect answers(first + longer + shorter)
    == times(0, 8) + report(first.size + longer.size, 0) + times(3, 5)
}

test "a new writer's samples are kept, even if they're the same" {
  var logger = Logger.new()
  logger.add_all(loaded(0, 2, a))
  logger.flush()

  var restarted = Logger.new()
  restarted.add_all(loaded(0, 2, a))
  restarted.flush()
  expect answers((logger.pages + restarted.pages).join([])) == times(0, 2) + times(0, 2)
}

test "a new writer's retry is a copy only if it begins with all of the page before" {
  var logger = Logger.new()
  logger.add_all(loaded(0, 2, a))
  logger.flush()

  // These begin with the same sample, so they have the same number.
  var restarted = Logger.new()
  restarted.add_all(loaded(0, 1, a))
  rest = each(0, 1, 2)
  restarted.add_all(loaded(2, 1 + rest, [3500, 3400]))
  restarted.flush(:refuses)
  restarted.flush()
  expect answers((logger.pages + restarted.pages).join([])) == times(0, 2) + times(0, 1 + rest)
}

test "a copy gives the fits that its page would have alone" {
  var logger = Logger.new()
  for at, sample in jostling(2, 40) {
    expect logger.add(Sample { ..sample, current_ma: i32(at % 5 * 3000) })
    if at % 10 == 9 { logger.flush(:stores_and_fails) }
  }

  log = logger.pages.join([])
  var copies = Reader.new(log), alone = Reader.new(logger.pages[3])
  for _ in 0..=40 {
    expect copies.next() == alone.next()
    expect copies.fit(0) == alone.fit(0) and copies.settings() == alone.settings()
  }
}

test "a sample that really repeats is kept" {
  var logger = Logger.new()
  for _ in 0..3 {
    logger.add_all(loaded(0, 0, a))
    logger.flush()
  }

  expect answers(logger.pages.join([])) == [:time(0), :time(0), :time(0)]
}

// lost.tests draws the other fates.
type Visible = Fate where it != :erased and it != :left_out

test "each sample that any good page has comes back once, in order, whatever save reported" (
  calls: List<Call>,
  fates: List<Visible>,
) {
  stored = stored_by(calls, fates.map(fate => fate))
  good = stored.filter(page => page.is_good())
  expected = times(0, calls.size).filter(answer => {
    answer is :time(time) and good.any(page => page.first <= time <= page.last)
  })

  given = answers(stored.flat_map(page => page.remains()))
  expect given.filter(answer => answer is :time(_)) == expected
  expect given.any(answer => answer is :report(_)) == (good.size < stored.size)
}
