// A writer refuses samples while its full page can't be saved. A logger may add them again later,
// or drop them.

import celllog { Cutoff, WrongCellCount }
import ./helpers/logger { Logger, log_of, ride_in_outage }
import ./helpers/reading { answers, report, times }
import ./helpers/samples { a, in_turn, loaded, two_cells }
import ./helpers/surveys { rides_in, summary_of }

test "a ride whose cutoff was dropped is incomplete, and names no suspect" {
  pages = ride_in_outage(adds_again: false)
  log = pages.join([])
  expect answers(log) == times(0, 547) + report(pages[0].size, 0) + times(1900, 1999)

  [ride] = rides_in(log) else panic("there should be one ride")
  expect ride.is_incomplete and ride.first_cutoff is none
  expect summary_of(log).reports == 1 and summary_of(log).suspect() is none
}

test "a ride whose refused samples were added again is complete" {
  log = ride_in_outage(adds_again: true).join([])
  expect answers(log) == times(0, 1999)

  [ride] = rides_in(log) else panic("there should be one ride")
  expect not ride.is_incomplete and ride.first_cutoff == Cutoff { time: 1500, cell: 1 }
  expect summary_of(log).suspect() == 1
}

// Adds samples from time 0 while saves fail, and returns the time of the first that's refused.
fn Logger.fill(edit self) -> Int {
  var time = 0
  while @add(in_turn(time), :refuses) { time += 1 }
  time
}

test "adding the first refused time again leaves no hole" {
  var logger = Logger.new()
  refused = logger.fill()
  if each(false, true) { expect not logger.add(in_turn(refused + 1), :refuses) }
  if each(false, true) { logger.flush() }
  expect logger.add(in_turn(refused))
  expect answers(logger.finish()) == times(0, refused)
}

test "adding any other time leaves a hole just before it" {
  var logger = Logger.new()
  refused = logger.fill()
  next = refused + each(1, -1)
  if each(false, true) { expect not logger.add(in_turn(next), :refuses) }
  if each(false, true) { logger.flush() }
  expect logger.add(in_turn(next))
  log = logger.finish()
  expect answers(log) == times(0, refused - 1) + report(logger.pages[0].size, 0) + times(next, next)
}

test "samples that are dropped at the end of a log aren't reported" {
  var logger = Logger.new()
  refused = logger.fill()
  expect answers(logger.finish()) == times(0, refused - 1)
}

test "a sample with the wrong number of voltages neither makes a hole nor settles one" {
  var logger = Logger.new()
  expect logger.add(in_turn(-1, [3500])) fails WrongCellCount { .. }
  refused = logger.fill()
  (wrong, next) = each((refused, refused + 1), (refused + 1, refused))
  expect logger.add(in_turn(wrong, [3500])) fails WrongCellCount { .. }
  expect logger.add(in_turn(next))
  expect summary_of(logger.finish()).reports == next - refused
}

// Returns a logger that has time 0 in a page with room for no more, and has refused times 1 to 3.
fn stuck() -> Logger {
  var logger = Logger.new(two_cells, 54)
  logger.add_all(loaded(0, 0, a))
  for sample in loaded(1, 3, a) { expect not logger.add(sample, :refuses) }
  logger
}

test "adding just the first refused sample again hides that the rest were dropped" {
  var logger = stuck()
  logger.add_all(loaded(1, 1, a) + loaded(4, 4, a))
  expect answers(logger.finish()) == times(0, 1) + times(4, 4)
}

test "adding the refused samples again in another order is reported, though none is lost" {
  var logger = stuck()
  logger.add_all([2, 1, 3].flat_map(time => loaded(time, time, a)))
  expect answers(logger.finish()) == times(0, 0) + report(54, 0) + [:time(2), :time(1), :time(3)]
}

test "samples that are dropped just before a restart aren't reported" {
  var logger = stuck()
  log = logger.finish() + log_of(two_cells, loaded(4, 4, a), 54)
  expect answers(log) == times(0, 0) + times(4, 4)
}
