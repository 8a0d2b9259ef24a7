// Which of a survey's rides are marked as incomplete.

import celllog { Cutoff, Settings }
import ./helpers/flash { flipped, without }
import ./helpers/logger { Logger, log_of, paged }
import ./helpers/samples { a, b, loaded, resting, two_cells }
import ./helpers/surveys { five_groups, rides_in, spans, summary_of }

fn incomplete(log: [u8]) -> List<Bool> { rides_in(log).map(ride => ride.is_incomplete) }

test "a whole log has complete rides" {
  log = paged(five_groups()).join([])
  rides = rides_in(log)
  expect spans(rides) == [(0, 8, 9), (1000, 1002, 3)] and incomplete(log) == [false, false]
  expect rides.map(ride => ride.limiting_cell) == [1, 1]
  expect rides.map(ride => ride.first_cutoff) == [Cutoff { time: 3, cell: 1 }, none]
}

test "a page that a failed save stored twice changes nothing" {
  var logger = Logger.new()
  for at, samples in five_groups() {
    logger.add_all(samples)
    if at == 1 { logger.flush(:stores_and_fails) }
    logger.flush()
  }

  expect logger.pages.size == 6
  var survey = celllog.Survey.new(logger.pages.join([]))
  for ride in rides_in(paged(five_groups()).join([])) { expect survey.next() == ride }
  expect survey.next() is none
}

test "a ride goes on past a hole or damage, but is incomplete" {
  pages = paged(five_groups())
  log = each(without(pages, [1]), pages[0] + flipped(pages[1]) + pages[2..].join([]))
  rides = rides_in(log)
  expect spans(rides) == [(0, 8, 6), (1000, 1002, 3)] and incomplete(log) == [true, false]
  expect rides[0].limiting_cell == 0 and rides[0].first_cutoff is none
}

test "the next ride is complete only if it starts a pause after the log resumes" {
  log = without(paged(five_groups()), [2])
  expect spans(rides_in(log)) == [(0, 5, 6), (1000, 1002, 3)] and incomplete(log) == [true, false]
  expect incomplete(without(paged(five_groups(rest_time: 701)), [2])) == [true, true]
}

test "a hole between two rides may have had part of either" {
  log = without(paged(five_groups()), [3])
  expect spans(rides_in(log)) == [(0, 8, 9), (1000, 1002, 3)] and incomplete(log) == [true, true]
}

test "it's the latest report that counts, and only for the first ride after it" {
  rests = [0, 100, 200, 300, 400].map(time => resting(time, time, a))
  pages = paged(rests + [loaded(600, 600, a), loaded(599, 599, a)])
  expect incomplete(without(pages, [1])) == [false, false]
  expect incomplete(without(pages, [1, 3])) == [true, false]
}

test "a ride that starts before the log resumed is incomplete, however long before" {
  (least, most) = (Int.min_value(), Int.max_value())
  rests = [0, 1, most].map(time => resting(time, time, a))
  expect incomplete(without(paged(rests + [loaded(least, least, a)]), [1])) == [true]
}

test "a report in one ride marks the next too, if that starts soon enough" {
  other = log_of(Settings { ..two_cells, cutoff_mv: 3001 }, loaded(9, 9, a))
  expect incomplete(without(paged(five_groups()[..3]), [1]) + other) == [true, true]
}

test "the log's own start and end mark nothing, but damage there does" {
  pages = paged(five_groups())
  expect incomplete(without(pages, [0])) == [false, false]
  expect incomplete(without(pages, [2, 3, 4])) == [false]
  expect incomplete(flipped(pages[0]) + pages[1..].join([])) == [true, false]
  expect incomplete(pages[..2].join([]) + flipped(pages[2])) == [true]
  expect incomplete(pages[..4].join([]) + flipped(pages[4])) == [false]
}

test "rides that are in a log twice count twice, unless a page just follows itself" {
  pages = paged([loaded(0, 4, b), loaded(1000, 1004, a), loaded(2000, 2004, b)])
  cases: List<(List<Int>, List<Bool>, Int)> = [
    ([0, 1, 2, 0, 1, 2], [false, false, false, false, false, false], 0),
    ([0, 1, 2, 1, 2], [false, false, true, true, false], 1),
    ([0, 1, 1, 2], [false, false, false], 0),
  ]

  for (order, marked, reports) in cases {
    log = order.flat_map(at => pages[at])
    expect incomplete(log) == marked
    expect summary_of(log).reports == reports and summary_of(log).suspect() == 1
  }
}
