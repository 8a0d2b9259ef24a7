// What a survey says of a whole log, and which cell it suspects.

import celllog { CellSummary, Settings, Summary, Survey }
import ./helpers/flash { flipped, without }
import ./helpers/logger { log_of, paged }
import ./helpers/samples { a, b, loaded, resting, two_cells }
import ./helpers/surveys {
  five_groups, late_cutoff, loose_sensors, mostly_coasting, restarted, summary_of,
}

fn totals(summary: Summary) -> (Size, Size, Size) {
  (summary.rides, summary.incomplete_rides, summary.reports)
}

// Returns how many rides each cell limited, and how many of those had a cutoff.
fn blame(summary: Summary) -> List<(Size, Size)> {
  summary.cells.map(cell => (cell.rides_limited, cell.cutoffs))
}

test "the cell that's lowest under load is the suspect" {
  log = log_of(two_cells, mostly_coasting())
  summary = Survey.new(log).summary()
  expect totals(summary) == (1, 0, 0) and blame(summary) == [(0, 0), (1, 0)]
  expect summary.suspect() == 1
}

test "with no ride there's no suspect" {
  log = log_of(two_cells, mostly_coasting())
  summary = Survey.new(log, load_ma: 5001).summary()
  expect summary == Summary { cells: [CellSummary {}, CellSummary {}] }
  expect summary.suspect() is none
  expect summary_of([]) == Summary {} and summary_of([]).suspect() is none
}

test "one cutoff outweighs more rides without one" {
  summary = summary_of(late_cutoff(2990))
  expect blame(summary) == [(2, 0), (1, 1)] and summary.suspect() == 1
  expect summary.cells.map(cell => cell.idle_samples_below) == [1, 0]

  spared = summary_of(late_cutoff(3000))
  expect blame(spared) == [(3, 0), (0, 0)] and spared.suspect() == 0
}

test "with equal cutoffs, the most rides decide, and then the smallest index" {
  cutoffs = loaded(0, 0, [3100, 2900]) + loaded(1000, 1000, [2900, 3100])
  expect summary_of(log_of(two_cells, cutoffs)).suspect() == 0
  expect summary_of(log_of(two_cells, cutoffs + loaded(2000, 2000, b))).suspect() == 1
}

test "every cell that's below cutoff in the shed is counted, and none is a suspect for that" {
  samples = resting(0, 1, [2900, 2999]) + resting(2, 2, [2900, 3000]) + resting(3, 3, [none, none])
  summary = summary_of(log_of(two_cells, samples))
  expect summary.cells.map(cell => cell.idle_samples_below) == [3, 2] and summary.suspect() is none
}

test "an incomplete ride is blamed on a cell only if it has a cutoff" {
  pages = paged(five_groups())
  whole = summary_of(pages.join([]))
  expect totals(whole) == (2, 0, 0) and blame(whole) == [(0, 0), (2, 1)]

  log = each(without(pages, [1]), pages[0] + flipped(pages[1]) + pages[2..].join([]))
  no_cutoff = summary_of(log)
  expect totals(no_cutoff) == (2, 1, 1) and blame(no_cutoff) == [(0, 0), (1, 0)]
  expect no_cutoff.suspect() == 1

  with_cutoff = summary_of(without(pages, [2]))
  expect totals(with_cutoff) == (2, 1, 1) and blame(with_cutoff) == [(0, 0), (2, 1)]
}

test "when both rides are incomplete, just the one with a cutoff is counted" {
  log = each(without(paged(five_groups(rest_time: 701)), [2]), without(paged(five_groups()), [3]))
  expect totals(summary_of(log)) == (2, 2, 1) and blame(summary_of(log)) == [(0, 0), (1, 1)]
}

test "each cell's rides with a loose sensor are counted" {
  summary = summary_of(loose_sensors())
  expect summary.cells.map(cell => cell.rides_missing) == [1, 2, 1]
  expect summary.cells.all(cell => cell.sag_micro_ohms is none) and summary.suspect() == 2
}

test "another cell count starts the cells' figures afresh, but another cutoff doesn't" {
  swapped = summary_of(restarted(Settings { ..two_cells, cell_count: 3 }, [3600, 3600, 3500]))
  expect totals(swapped) == (2, 0, 0) and blame(swapped) == [(0, 0), (0, 0), (1, 0)]
  expect swapped.suspect() == 2

  expect blame(summary_of(restarted(Settings { ..two_cells, cutoff_mv: 3550 }, a)))
    == [(2, 1), (0, 0)]
}

test "one resting sample of another pack is enough, even if the cell count then goes back" {
  other = log_of(Settings { ..two_cells, cell_count: 1 }, resting(3000, 3000, [2000]))
  summary = summary_of(late_cutoff(2990) + other + log_of(two_cells, resting(3001, 3001, a)))
  expect summary == Summary { rides: 3, cells: [CellSummary {}, CellSummary {}] }
}

test "the summary is of the whole log whenever it's asked for, and takes no ride from next" {
  log = late_cutoff(2990)
  var survey = Survey.new(log)
  for first_time in [0, 1000, 2000] {
    expect survey.summary() == summary_of(log)
    expect survey.next()?.first_time == first_time
  }

  expect survey.next() is none and survey.summary() == summary_of(log)
}

test "something that isn't a log is one report, and no rides" {
  expect summary_of("time,current,cell 1") == Summary { reports: 1 }
}
