// A survey as README.md describes it, in the plainest way. It holds the whole log, looks ahead and
// back in it, and shares no code with the real one.

import celllog { CellInRide, CellSummary, Cutoff, Summary, SurveyedRide }
import ./helpers/reading { Replay, Row }

pub data Findings { rides: List<SurveyedRide>, summary: Summary, suspect: Size? }

// A ride has the rows from start up to end.
data Span { start: Size, end: Size }

pub fn plain_survey(log: Replay, load_ma: Int, pause: Int) -> Findings {
  spans = spans_in(log.rows, load_ma, pause)
  rides = List.filled_by(spans.size, at => {
    ride_of(log.rows[spans[at].start..spans[at].end], load_ma, is_incomplete(log, spans, at, pause))
  })

  cell_count = log.rows.last()?.cell_count() else 0
  pack_start =
    log.rows.find_last_where(row => row.cell_count() != cell_count).map(at => at + 1) else 0
  pack_rides = rides.last_items(spans.count(span => span.start >= pack_start))
  var idle = List<Row>()
  for at in pack_start..log.rows.size {
    if not spans.any(span => span.start <= at < span.end) { idle.push(log.rows[at]) }
  }

  cells =
    List.filled_by(cell_count, cell => figures_of(cell, pack_rides, idle, log.rows[pack_start..]))
  incomplete_rides = rides.count(ride => ride.is_incomplete)
  summary = Summary { rides: rides.size, incomplete_rides, reports: log.reports, cells }
  Findings { rides, summary, suspect: suspect_among(cells) }
}

fn Row.cell_count(self) -> Size { @sample.voltages_mv.size }

fn Row.is_stray(self, cell: Size) -> Bool {
  @sample.voltages_mv[cell] is some(mv) and F64(mv) < F64(@cutoff_mv) / 4.0
}

// A stray reading is treated just as a missing one.
fn Row.voltage(self, cell: Size) -> u16? {
  if @is_stray(cell) { none } else { @sample.voltages_mv[cell] }
}

fn Row.sag(self, cell: Size) -> Int? {
  if @is_stray(cell) { none } else { @sags[cell] }
}

fn Row.is_below(self, cell: Size) -> Bool { @voltage(cell) is some(mv) and mv < @cutoff_mv }

fn Row.lowest(self) -> Size? {
  least = try List.filled_by(@cell_count(), cell => @voltage(cell)).filter_map(mv => mv).min()
  @sample.voltages_mv.find(least)
}

fn spans_in(rows: [Row], load_ma: Int, pause: Int) -> List<Span> {
  var spans = List<Span>()
  for start, row in rows {
    if row.sample.current_ma < load_ma or spans.any(span => start < span.end) { continue }
    var end = start + 1
    while end < rows.size and joins(rows[start..end], rows[end], load_ma, pause) { end += 1 }
    spans.push(Span { start, end })
  }

  spans
}

fn joins(ride: [Row], next: Row, load_ma: Int, pause: Int) -> Bool {
  latest =
    ride.last_where(row => row.sample.current_ma >= load_ma) else panic("the first is loaded")
  i128(next.sample.time) < i128(latest.sample.time) + pause
    and next.sample.time >= ride[ride.size - 1].sample.time
    and next.cell_count() == ride[0].cell_count()
    and next.cutoff_mv == ride[0].cutoff_mv
}

fn is_incomplete(log: Replay, spans: [Span], at: Size, pause: Int) -> Bool {
  first = log.rows[spans[at].start]
  if (log.rows.get(spans[at].end)?.reports else log.reports) > first.reports { return true }

  reports_before = if at == 0 { 0 } else { log.rows[spans[at - 1].start].reports }
  resumed = log.rows.first_where(row => row.reports == first.reports) else panic("the first has")
  first.reports > reports_before and i128(first.sample.time) < i128(resumed.sample.time) + pause
}

fn ride_of(rows: [Row], load_ma: Int, is_incomplete: Bool) -> SurveyedRide {
  loaded = rows.filter(row => row.sample.current_ma >= load_ma)
  last = loaded[loaded.size - 1]
  cells = List.filled_by(last.cell_count(), cell => CellInRide {
    times_lowest: loaded.count(row => row.lowest() == cell),
    was_missing: loaded.any(row => row.voltage(cell) is none),
    sag_micro_ohms: if (last.sag(cell) else 0) > 0 { last.sag(cell) } else { none },
  })

  var first_cutoff: Cutoff? = none
  for row in reverse rows {
    if row.lowest() is some(cell) and row.is_below(cell) {
      first_cutoff = Cutoff { time: row.sample.time, cell }
    }
  }

  most = cells.map(cell => cell.times_lowest).max()
  usual = cells.find_where(cell => cell.times_lowest > 0 and cell.times_lowest == most)
  SurveyedRide {
    first_time: loaded[0].sample.time,
    last_time: last.sample.time,
    loaded_count: loaded.size,
    cells,
    first_cutoff,
    limiting_cell: if first_cutoff is some(cutoff) { cutoff.cell } else { usual },
    is_incomplete,
  }
}

fn figures_of(cell: Size, rides: [SurveyedRide], idle: [Row], all: [Row]) -> CellSummary {
  limited = rides.filter(ride => ride.limiting_cell == cell)
  uncounted = limited.count(ride => ride.is_incomplete and ride.first_cutoff is none)
  CellSummary {
    rides_limited: limited.size - uncounted,
    cutoffs: limited.count(ride => ride.first_cutoff is not none),
    rides_missing: rides.count(ride => ride.cells[cell].was_missing),
    sag_micro_ohms: rides.filter_map(ride => ride.cells[cell].sag_micro_ohms).last(),
    idle_samples_below: idle.count(row => row.is_below(cell)),
    stray_readings: all.count(row => row.is_stray(cell)),
  }
}

fn suspect_among(cells: [CellSummary]) -> Size? {
  cells.find_where(
    cell => cell.rides_limited > 0 and cells.all(other => {
      (other.cutoffs, other.rides_limited) <= (cell.cutoffs, cell.rides_limited)
    })
  )
}
