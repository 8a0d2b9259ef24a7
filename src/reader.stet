// The repairer's side. It replays a log one sample at a time.

import ./model { Fit }
import ./page {
  Page, checksum_size, mark_in, may_follow, samples_of_page, settings_in, size_of_page,
}
import ./range_coder { Decoder }
import ./sample { Sample }
import ./settings { Settings }
import ./track { Impossible, Track }

part proofs/reader

must not panic

// What flash memory reads as before it's written. Any number of these may be between pages.
const erased: u8 = 0xff

// The bytes from start up to end aren't as a writer left them, or samples are missing there. If
// pages were left out, start and end may be equal.
pub data Damaged { start: Size, end: Size }

Damaged is Shown {
  fn text(self) -> Text {
    if @start == @end { return "samples are missing from the log at byte {@start}" }
    "the log is damaged from byte {@start} up to byte {@end}"
  }
}

// A page whose track is at the latest sample that the reader has given.
type OpenPage { page: Page, track: Track, decoder: Decoder, samples_left: u16 }

// Where a reader is. It's only ever after a page in the middle of a call to `next`.
type State =
  | at_start
  | in_page(OpenPage)
  // All of this page's samples have been given, so the next page should follow it or be a copy.
  | after_page(Page)
  // The next good page needs no report of its own, whatever is missing before it. It may still be a
  // copy of the latest good one, which is forgotten if it turned out to have impossible contents.
  | after_report(Page?)
  | at_end

fn State.latest_page(self) -> Page? {
  match self {
    :in_page(current) => current.page
    :after_page(latest) => latest
    :after_report(latest) => latest
    :at_start | :at_end => none
  }
}

pub type Reader { log: [u8], next_page_at: Size = 0, state: State = :at_start }
  where next_page_at <= log.size
  claim match @state {
    :at_start => true
    :in_page(current) => ends_at(@log, current.page.bytes, @next_page_at)
      and current.track.settings == current.page.settings
      and (current.remaining() is none) == (samples_of_page(current.page.bytes) is none)
    :after_page(latest) =>
      ends_at(@log, latest.bytes, @next_page_at) and samples_of_page(latest.bytes) is not none
    :after_report(latest) => if latest is some(good) { samples_of_page(good.bytes) is not none }
    :at_end => @next_page_at == @log.size
  }

pub fn Reader.new(log: [u8]) -> Reader {
  claim result.remaining() == samples_in(log) and result.salvageable() == salvage_of(log)

  Reader { log }
}

// Returns the next sample, or none at the end of the log. After a failure, the next call carries on
// from the first good page past the damage.
pub fn Reader.next(edit self) -> Sample? fails Damaged {
  claim terminates
  claim @log == old @log
  claim (@settings() is not none) == (succeeds and result is not none)
  claim if succeeds and result is not none { @work_left() < (old self).work_left() }
  claim if fails { @work_left() < (old self).work_left() }
  claim @work_left() <= (old self).work_left()
  claim if fails damage { (old self).remaining() is none and @has_reported(damage) }

  claim if succeeds {
    if result is some(given) {
      (old self).remaining() == followed_by(given, @remaining())
    } else {
      (old self).remaining() == some([]) and @remaining() == some([])
    }
  }

  // Damage takes nothing from the good pages around it, and adds nothing.
  claim if fails and (old self).salvageable() is some(samples) { @salvageable() == some(samples) }
  claim if succeeds {
    (old self).salvageable()
      == if result is some(given) { followed_by(given, @salvageable()) } else { some([]) }
  }

  while @state is not :at_end {
    invariant @log == old @log and @work_left() <= (old self).work_left()
    invariant @remaining() == (old self).remaining() and @salvageable() == (old self).salvageable()
    decreases @work_left()

    if @move_on() and @state is :in_page(current) { return current.track.last }
  }

  none
}

// Returns the settings that the latest sample was logged with, or none if `next` didn't give one.
pub fn Reader.settings(self) -> Settings? {
  claim result
    == if @state is :in_page(current) {
      settings_in(@log[@next_page_at - current.page.bytes.size..])
    } else {
      none
    }

  if @state is :in_page(current) { current.track.settings } else { none }
}

// Returns what had been learned about a cell by the latest sample, or none if it's missing there.
pub fn Reader.fit(self, cell: Int) -> Fit? {
  :in_page(current) = @state else return none
  current.track.model.fit(cell, current.track.last.voltages_mv)
}

// Moves to the next sample or the next state, and returns whether it has come to a new sample.
inline fn Reader.move_on(edit self) -> Bool fails Damaged {
  proved require @state is not :at_end
  claim @log == old @log and @work_left() < (old self).work_left()
  claim if fails damage { (old self).remaining() is none and @has_reported(damage) }
  claim if fails and (old self).salvageable() is some(samples) { @salvageable() == some(samples) }
  claim if succeeds { (old self).remaining() == @from_here(result, @remaining()) }
  claim if succeeds {
    (old self).salvageable() == @from_here(result, @salvageable())
  }

  if edit @state is :in_page(current) {
    if current.samples_left == 0 {
      @state = :after_page(current.page)
      return false
    }

    current.advance() catch _ {
      start = Size(@next_page_at - current.page.bytes.size)
      @state = :after_report(none)
      fail Damaged { start, end: @next_page_at }
    }

    return true
  }

  if @state is :after_page(latest) and overlapping_page(@log, @next_page_at) is some(end) {
    proof damage_is_noticed(@past(), @log[@next_page_at..])
    fail @report(Size(@next_page_at - latest.bytes.size), end)
  }

  @find_next_page()
}

// Skips any padding, and then comes to a good page, to damage or to the end of the log.
fn Reader.find_next_page(edit self) -> Bool fails Damaged {
  spec ahead = samples_after((old self).past(), (old @log)[old @next_page_at..])
  spec salvage_ahead = salvage_after((old self).past().latest, (old @log)[old @next_page_at..])

  proved require @state is :at_start | :after_page(_) | :after_report(_)

  claim @log == old @log and @work_left() < (old self).work_left()
  claim if fails damage {
    ahead is none and @has_reported(damage) and @salvageable() == salvage_ahead
  }

  claim if succeeds { ahead == @from_here(result, @remaining()) }
  claim if succeeds { salvage_ahead == @from_here(result, @salvageable()) }

  start = past_erased(@log, @next_page_at)
  proof {
    skips_erased(@past(), @log, @next_page_at, start)
    skips_to(@past().latest, @log, @next_page_at, start)
  }

  if start == @log.size {
    (@state, @next_page_at) = (:at_end, start)
    return false
  }

  found = Page.at_start_of(@log[start..]) else {
    // A damaged page's own size can't be trusted, so every byte is tried.
    end = first_page_in(@log, start + 1, @log.size)
    proof skips_to(@past().latest, @log, start, end)
    fail @report(start, end)
  }

  prove @log[start..start + found.bytes.size] == found.bytes
  @enter_page(found, start)
}

// Goes past what a page copies from the one before, or else to its first sample, and returns
// whether it's at a new sample. A hole is reported first, and the page is then found again.
inline fn Reader.enter_page(edit self, found: Page, start: Size) -> Bool fails Damaged {
  from found
  proved require @state is not :in_page(_) and ends_at(@log, found.bytes, start + found.bytes.size)

  if @state.latest_page() is some(before) and past_copied_samples(before, found) is some(resumed) {
    (@state, @next_page_at) = (resumed, start + found.bytes.size)
    return false
  }

  if @state is :after_page(before) and not found.can_follow(before) {
    fail @report(@next_page_at, start)
  }

  @state = :in_page(OpenPage.new(found))
  @next_page_at = start + found.bytes.size
  true
}

// Returns a report of these bytes, and carries on from their end.
inline fn Reader.report(edit self, start: Size, end: Size) -> Damaged {
  proved require @state is not :in_page(_) and end <= @log.size

  (@state, @next_page_at) = (:after_report(@state.latest_page()), end)
  Damaged { start, end }
}

// Returns the state of a reader that has skipped what this page copies from the one before, or none
// if it isn't a copy. Two writers' pages can have the same number, so the samples are compared too.
fn past_copied_samples(before: Page, found: Page) -> State? {
  proved require samples_of_page(before.bytes) is not none
  claim terminates
  claim match result {
    some(:after_page(same)) =>
      same == found and found.bytes == before.bytes and may_be_copy(before.bytes, found.bytes)
    some(:in_page(again)) =>
      again.page == found and again.is_past(before.bytes) and may_be_copy(before.bytes, found.bytes)
    some(_) => false
    none => not is_copy(before.bytes, found.bytes)
  }

  // An exact copy costs nothing for each sample that it holds.
  claim if found.bytes == before.bytes { Track.read never called }

  if not found.is_marked_as_copy_of(before) { return none }
  if found.bytes == before.bytes { return :after_page(found) }
  :in_page(try OpenPage.past_shared_samples(before, found))
}

// Opens a page at its first sample.
fn OpenPage.new(found: Page) -> OpenPage {
  claim result.page == found and result.track.settings == found.settings
  claim samples_of_page(found.bytes) == followed_by(result.track.last, result.remaining())

  var replay = Track.new(found.settings, found.version)
  page.load_header(found.bytes, edit replay)
  decoder = Decoder.new(found.body())
  OpenPage { page: found, track: replay, decoder, samples_left: found.sample_count - 1 }
}

// Opens a page at the last sample of the page before, or returns none unless it begins with all of
// that one's samples.
fn OpenPage.past_shared_samples(before: Page, found: Page) -> OpenPage? {
  proved require samples_of_page(before.bytes) is not none
  claim terminates
  claim if result is some(again) {
    again.page == found and again.is_past(before.bytes)
  } else {
    not is_copy(before.bytes, found.bytes)
  }

  var original = OpenPage.new(before), again = OpenPage.new(found)
  spec var shared: [Sample] = []
  while original.track.last == again.track.last {
    invariant samples_of_page(before.bytes)
      == joined(shared + [original.track.last], original.remaining())
    invariant samples_of_page(found.bytes) == joined(shared + [again.track.last], again.remaining())
    decreases original.samples_left

    spec shared = shared + [again.track.last]
    if original.samples_left == 0 { return again }
    if again.samples_left == 0 { return none }
    original.advance() catch _ { return none }
    again.advance() catch _ { return none }
  }

  none
}

fn OpenPage.advance(edit self) fails Impossible {
  require @samples_left > 0
  claim @page == old @page and @track.settings == old @track.settings
  claim if succeeds { @samples_left == old @samples_left - 1 }
  claim (old self).remaining()
    == if succeeds { followed_by(@track.last, @remaining()) } else { none }

  @track.read(edit @decoder)
  @samples_left -= 1
  if @decoder.has_run_out() or (@samples_left == 0 and not @decoder.is_at_end()) {
    fail Impossible {}
  }
}

// A page that has lost its last few bytes still has a right checksum if the next page happens to
// begin with the same ones. This returns where that next page starts, given where the first seems
// to end. An undamaged log is never read that way, whatever its bytes happen to be.
fn overlapping_page(log: [u8], end: Size) -> Size? {
  require checksum_size <= end <= log.size
  claim (result else end) == end - shared_size(log[end - checksum_size..])
  claim if result is some(at) { at < end and comes_to_damage(log[end..]) }

  at = first_page_in(log, end - checksum_size, end)
  if at == end { return none }
  next = past_erased(log, end)
  if next < log.size and Page.at_start_of(log[next..]) is none { at } else { none }
}

fn past_erased(log: [u8], start: Size) -> Size {
  require start <= log.size
  claim start <= result <= log.size and (result == log.size or log[result] != erased)
  claim every at in start..result { log[at] == erased }
  claim comes_to_damage(log[result..]) == comes_to_damage(log[start..])

  var at = start
  while at < log.size and log[at] == erased { at += 1 }

  at
}

// Returns the first place from start up to end where a good page starts, or else end.
fn first_page_in(log: [u8], start: Size, end: Size) -> Size {
  require start <= end <= log.size
  claim start <= result <= end
  claim every at in start..result { size_of_page(log[at..]) is none }
  claim result == end or size_of_page(log[result..]) is not none

  for at in start..end {
    if Page.at_start_of(log[at..]) is not none { return at }
  }

  end
}
