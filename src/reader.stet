// The repairer's side. It replays a log one sample at a time.

import ./model { Fit }
import ./page {
  Page, checksum_size, mark_in, may_follow, samples_of_page, settings_in, size_of_page,
}
import ./range_coder { Decoder }
import ./sample { Sample }
import ./settings { Settings }
import ./track { Impossible, Track }

part proofs/reader

must not panic

// What flash memory reads as before it's written. Any number of these may be between pages.
const erased: u8 = 0xff

// The bytes from start up to end aren't as a writer left them, or samples are missing there. If
// pages were left out, start and end may be equal.
pub data Damaged { start: Size, end: Size }

Damaged is Shown {
  fn text(self) -> Text {
    if @start == @end { return "samples are missing from the log at byte {@start}" }
    "the log is damaged from byte {@start} up to byte {@end}"
  }
}

type OpenPage { start: Size, track: Track, decoder: Decoder, samples_left: u16 }

pub type Reader {
  log: [u8],
  next_page_at: Size = 0,
  // This is none after a report, until the next good page.
  open: OpenPage? = none,
  // The latest good page, which the next one should follow or be a copy of. It's forgotten if it
  // turns out to have impossible contents.
  latest: Page? = none,
} where next_page_at <= log.size
  claim if @open is none and @latest is some(found) { samples_of_page(found.bytes) is not none }
  claim if @open is some(current) {
    current.start + checksum_size < @next_page_at
      and size_of_page(@log[current.start..]) == @next_page_at - current.start
      and @latest is some(found)
      and found.bytes == @log[current.start..@next_page_at]
      and settings_in(@log[current.start..]) == current.track.settings
      and (current.remaining() is none)
        == (samples_of_page(@log[current.start..@next_page_at]) is none)
  }

pub fn Reader.new(log: [u8]) -> Reader {
  claim result.remaining() == samples_in(log) and result.salvageable() == salvage_of(log)

  Reader { log }
}

// Returns the next sample, or none at the end of the log. After a failure, the next call carries on
// from the first good page past the damage.
pub fn Reader.next(edit self) -> Sample? fails Damaged {
  claim terminates
  claim @log == old @log
  claim (@settings() is not none) == (succeeds and result is not none)
  claim if succeeds and result is not none { @work_left() < (old self).work_left() }
  claim if fails { @work_left() < (old self).work_left() }
  claim @work_left() <= (old self).work_left()
  claim if fails damage { (old self).remaining() is none and @has_reported(damage) }

  claim if succeeds {
    if result is some(given) {
      (old self).remaining() == followed_by(given, @remaining())
    } else {
      (old self).remaining() == some([]) and @remaining() == some([])
    }
  }

  // Damage takes nothing from the good pages around it, and adds nothing.
  claim if fails and (old self).salvageable() is some(samples) { @salvageable() == some(samples) }
  claim if succeeds {
    (old self).salvageable()
      == if result is some(given) { followed_by(given, @salvageable()) } else { some([]) }
  }

  loop {
    invariant @log == old @log and @work_left() <= (old self).work_left()
    invariant @remaining() == (old self).remaining() and @salvageable() == (old self).salvageable()
    decreases @work_left()

    if @step() == :onward { break }
  }

  if @open is some(current) { current.track.last } else { none }
}

// Returns the settings that the latest sample was logged with, or none if `next` didn't give one.
pub fn Reader.settings(self) -> Settings? {
  claim result == if @open is some(current) { settings_in(@log[current.start..]) } else { none }

  @open?.track.settings
}

// Returns what had been learned about a cell by the latest sample, or none if it's missing there.
pub fn Reader.fit(self, cell: Int) -> Fit? {
  current = try @open
  current.track.model.fit(cell, current.track.last.voltages_mv)
}

// Where a step leaves a reader: at a sample that it has already given, or else at a new one or at
// the end of the log.
type Step = repeated | onward

fn Reader.step(edit self) -> Step fails Damaged {
  claim @log == old @log
  claim if fails or @open is not none { @work_left() < (old self).work_left() }
  claim if fails damage { (old self).remaining() is none and @has_reported(damage) }
  claim if fails and (old self).salvageable() is some(samples) { @salvageable() == some(samples) }
  claim if succeeds { (old self).remaining() == @from_here(result, @remaining()) }
  claim if succeeds {
    (old self).salvageable() == @from_here(result, @salvageable())
  }

  claim if succeeds and @open is none { result == :onward and @next_page_at == @log.size }

  if edit @open is some(current) and current.samples_left > 0 {
    start = current.start
    current.advance() catch _ {
      (@open, @latest) = (none, none)
      fail Damaged { start, end: @next_page_at }
    }

    return :onward
  }

  if @open is some(finished) and overlapping_page(@log, @next_page_at) is some(end) {
    proof damage_is_noticed(@past(), @log[@next_page_at..])
    start = finished.start
    (@open, @next_page_at) = (none, end)
    fail Damaged { start, end }
  }

  @open_next_page()
}

// Opens a page at its first sample.
fn OpenPage.new(found: Page, start: Size) -> OpenPage {
  claim result.start == start and result.track.settings == found.settings
  claim samples_of_page(found.bytes) == followed_by(result.track.last, result.remaining())

  var replay = Track.new(found.settings, found.version)
  page.load_header(found.bytes, edit replay)
  decoder = Decoder.new(found.body())
  OpenPage { start, track: replay, decoder, samples_left: found.sample_count - 1 }
}

// Opens a page at the last sample that it shares with the page before, or returns none if it isn't
// a copy of that one. Two writers' pages can have the same number, so the samples are compared too.
// An exact copy has nothing to give, so it's left with no samples, and its track isn't moved on.
fn OpenPage.as_copy(before: Page, found: Page, start: Size) -> OpenPage? {
  proved require samples_of_page(before.bytes) is not none
  claim terminates
  claim if result is some(again) {
    again.start == start
      and again.track.settings == found.settings
      and may_be_copy(before.bytes, found.bytes)
      and samples_of_page(before.bytes) is some(earlier)
      and samples_of_page(found.bytes) == joined(earlier, again.remaining())
  } else {
    not is_copy(before.bytes, found.bytes)
  }

  // An exact copy costs nothing for each sample that it holds.
  claim if found.bytes == before.bytes { Track.read never called }

  mark = try found.mark()
  if mark.place == :first or mark.number != (try before.mark()).number { return none }
  if found.bytes == before.bytes {
    return OpenPage { ..OpenPage.new(found, start), samples_left: 0 }
  }

  var original = OpenPage.new(before, 0), again = OpenPage.new(found, start)
  spec var shared: [Sample] = []
  while original.track.last == again.track.last {
    invariant samples_of_page(before.bytes)
      == joined(shared + [original.track.last], original.remaining())
    invariant samples_of_page(found.bytes) == joined(shared + [again.track.last], again.remaining())
    decreases original.samples_left

    spec shared = shared + [again.track.last]
    if original.samples_left == 0 { return again }
    if again.samples_left == 0 { return none }
    original.advance() catch _ { return none }
    again.advance() catch _ { return none }
  }

  none
}

fn OpenPage.advance(edit self) fails Impossible {
  require @samples_left > 0
  claim @start == old @start and @track.settings == old @track.settings
  claim if succeeds { @samples_left == old @samples_left - 1 }
  claim (old self).remaining()
    == if succeeds { followed_by(@track.last, @remaining()) } else { none }

  @track.read(edit @decoder)
  @samples_left -= 1
  if @decoder.has_run_out() or (@samples_left == 0 and not @decoder.is_at_end()) {
    fail Impossible {}
  }
}

fn Reader.open_next_page(edit self) -> Step fails Damaged {
  spec ahead = samples_after((old self).past(), (old @log)[old @next_page_at..])
  spec salvage_ahead = salvage_after((old self).past().latest, (old @log)[old @next_page_at..])

  proved require if @open is some(finished) { finished.samples_left == 0 }

  claim @log == old @log and @next_page_at >= old @next_page_at
  claim if @open is not none or (fails and old @open is none) { @next_page_at > old @next_page_at }
  claim if fails damage {
    ahead is none and @has_reported(damage) and @salvageable() == salvage_ahead
  }

  claim if succeeds { ahead == @from_here(result, @remaining()) }
  claim if succeeds { salvage_ahead == @from_here(result, @salvageable()) }
  claim if succeeds and @open is none { result == :onward and @next_page_at == @log.size }

  spec past = @past()
  (gap_start, may_report_gap) = (@next_page_at, @open is not none)
  @open = none
  @next_page_at = past_erased(@log, @next_page_at)
  start = @next_page_at
  proof {
    skips_erased(past, @log, gap_start, start)
    skips_to(past.latest, @log, gap_start, start)
  }

  if start == @log.size { return :onward }

  found = Page.at_start_of(@log[start..]) else {
    // A damaged page's own size can't be trusted, so every byte is tried.
    @next_page_at = first_page_in(@log, start + 1, @log.size)
    proof skips_to(past.latest, @log, start, @next_page_at)
    fail Damaged { start, end: @next_page_at }
  }

  prove @log[start..start + found.bytes.size] == found.bytes
  if @latest is some(before) {
    @open = OpenPage.as_copy(before, found, start)
    if may_report_gap and @open is none and not found.can_follow(before) {
      fail Damaged { start: gap_start, end: start }
    }
  }

  (@latest, @next_page_at) = (found, start + found.bytes.size)
  if @open is not none { return :repeated }
  @open = OpenPage.new(found, start)
  :onward
}

// A page that has lost its last few bytes still has a right checksum if the next page happens to
// begin with the same ones. This returns where that next page starts, given where the first seems
// to end. An undamaged log is never read that way, whatever its bytes happen to be.
fn overlapping_page(log: [u8], end: Size) -> Size? {
  require checksum_size <= end <= log.size
  claim (result else end) == end - shared_size(log[end - checksum_size..])
  claim if result is some(at) { at < end and comes_to_damage(log[end..]) }

  at = first_page_in(log, end - checksum_size, end)
  if at == end { return none }
  next = past_erased(log, end)
  if next < log.size and Page.at_start_of(log[next..]) is none { at } else { none }
}

fn past_erased(log: [u8], start: Size) -> Size {
  require start <= log.size
  claim start <= result <= log.size and (result == log.size or log[result] != erased)
  claim every at in start..result { log[at] == erased }
  claim comes_to_damage(log[result..]) == comes_to_damage(log[start..])

  var at = start
  while at < log.size and log[at] == erased { at += 1 }

  at
}

// Returns the first place from start up to end where a good page starts, or else end.
fn first_page_in(log: [u8], start: Size, end: Size) -> Size {
  require start <= end <= log.size
  claim start <= result <= end
  claim every at in start..result { size_of_page(log[at..]) is none }
  claim result == end or size_of_page(log[result..]) is not none

  for at in start..end {
    if Page.at_start_of(log[at..]) is not none { return at }
  }

  end
}
