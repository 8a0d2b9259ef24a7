// A `save` may store a page and still fail, and the page is then stored again.

import celllog { Ride }
import ./flash { Call, Fate, Logger, answers, erased, flipped, report, stored_by, times, two_cells }
import ./helpers { replay }

// Returns a logger whose flash has stored times 0 to 2, and said that it hadn't.
fn timed_out() -> Logger {
  var logger = Logger.new()
  logger.add(0, 2, [3500, 3600])
  logger.flush(:stores_and_fails)
  logger
}

fn expect_whole_ride(log: [u8]) {
  expect answers(log) == times(0, 6)
  var ride = Ride.new(two_cells.cutoff_mv)
  for sample in replay(log) { ride.add(sample) }
  expect ride.times_lowest(0) == 3 and ride.times_lowest(1) == 4 and ride.limiting_cell() == 1
}

test "a page that's stored twice is replayed once, and either copy will do" {
  var logger = timed_out()
  logger.flush()
  logger.add(3, 6, [3600, 3500])
  logger.flush()

  [first, second, later] = logger.pages else panic("three pages were stored")
  expect_whole_ride(first + second + later)
  expect_whole_ride(erased(first.size) + second + later)
  expect_whole_ride(first + erased(second.size) + later)
}

test "a copy that more samples have joined gives just those" {
  var logger = timed_out()
  logger.add(3, 6, [3600, 3500])
  logger.flush()

  [first, second] = logger.pages else panic("two pages were stored")
  expect_whole_ride(first + second)
  expect answers(flipped(first) + second) == report(0, first.size) + times(0, 6)
  expect answers(first + flipped(second)) == times(0, 2) + report(first.size, second.size)
}

test "a new writer's samples are kept, even if they're the same" {
  var logger = Logger.new()
  logger.add(0, 2, [3500, 3600])
  logger.flush()

  var restarted = Logger.new()
  restarted.add(0, 2, [3500, 3600])
  restarted.flush()
  expect answers((logger.pages + restarted.pages).join([])) == times(0, 2) + times(0, 2)
}

test "a sample that really repeats is kept" {
  var logger = Logger.new()
  for _ in 0..3 {
    logger.add(0, 0, [3500, 3600])
    logger.flush()
  }

  expect answers(logger.pages.join([])) == [:time(0), :time(0), :time(0)]
}

test "each sample that any good page has comes back once, in order, whatever save reported" (
  calls: List<Call>,
  fates: List<Fate>,
) {
  stored = stored_by(calls, fates)
  good = stored.filter(page => page.is_good())
  expected = times(0, calls.size).filter(answer => {
    answer is :time(time) and good.any(page => page.first <= time <= page.last)
  })

  given = answers(stored.flat_map(page => page.remains()))
  expect given.filter(answer => answer is :time(_)) == expected
  expect given.any(answer => answer is :report(_)) == (good.size < stored.size)
}
