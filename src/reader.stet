// The repairer's side. It replays a log one sample at a time.

import ./model { Fit }
import ./page { Page, samples_of_page, size_of_page }
import ./range_coder { Decoder }
import ./sample { Sample }
import ./settings { Settings }
import ./track { Impossible, Track }

part proofs/reader

must not panic

// What flash memory reads as before it's written. Any number of these may be between pages.
const erased: u8 = 0xff

// The bytes from start up to end couldn't be read.
pub data Damaged { start: Size, end: Size }

Damaged is Shown {
  fn text(self) -> Text { "the log is damaged from byte {@start} up to byte {@end}" }
}

type OpenPage { start: Size, track: Track, decoder: Decoder, samples_left: u16 }

pub type Reader { log: [u8], next_page_at: Size = 0, open: OpenPage? = none }
  where next_page_at <= log.size
  claim if @open is some(current) {
    current.start < @next_page_at
      and size_of_page(@log[current.start..]) == @next_page_at - current.start
      and (current.remaining() is none)
        == (samples_of_page(@log[current.start..@next_page_at]) is none)
  }

pub fn Reader.new(log: [u8]) -> Reader {
  claim result.remaining() == samples_in(log) and result.salvageable() == salvage_of(log)

  Reader { log }
}

// Returns the next sample, or none at the end of the log. After a failure, the next call carries on
// from the first good page past the damage.
pub fn Reader.next(edit self) -> Sample? fails Damaged {
  claim terminates
  claim @log == old @log
  claim if succeeds and result is not none { @work_left() < (old self).work_left() }
  claim if fails { @work_left() < (old self).work_left() }
  claim if fails damage {
    (old self).remaining() is none
      and spares_good_pages(@log, damage)
      and @remaining() == samples_in(@log[damage.end..])
  }

  claim if succeeds {
    if result is some(given) {
      (old self).remaining() == followed_by(given, @remaining())
    } else {
      (old self).remaining() == some([]) and @remaining() == some([])
    }
  }

  // Damage takes nothing from the good pages around it, and adds nothing.
  claim if fails and (old self).salvageable() is some(samples) { @salvageable() == some(samples) }
  claim if succeeds {
    (old self).salvageable()
      == if result is some(given) { followed_by(given, @salvageable()) } else { some([]) }
  }

  if edit @open is some(current) and current.samples_left > 0 {
    start = current.start
    current.advance() catch _ {
      @open = none
      fail Damaged { start, end: @next_page_at }
    }
  } else {
    @open_next_page()
  }

  if @open is some(current) { current.track.last } else { none }
}

// Returns the settings that the latest sample was logged with, or none if `next` didn't give one.
pub fn Reader.settings(self) -> Settings? { @open?.track.settings }

// Returns what had been learned about a cell by the latest sample, or none if it's missing there.
pub fn Reader.fit(self, cell: Int) -> Fit? {
  current = try @open
  current.track.model.fit(cell, current.track.last.voltages_mv)
}

fn OpenPage.advance(edit self) fails Impossible {
  require @samples_left > 0
  claim @start == old @start
  claim (old self).remaining()
    == if succeeds { followed_by(@track.last, @remaining()) } else { none }

  @track.read(edit @decoder)
  @samples_left -= 1
  if @decoder.has_run_out() or (@samples_left == 0 and not @decoder.is_at_end()) {
    fail Impossible {}
  }
}

fn Reader.open_next_page(edit self) fails Damaged {
  spec ahead = samples_in((old @log)[old @next_page_at..])
  spec salvage_ahead = salvage_of((old @log)[old @next_page_at..])

  claim if fails or @open is not none { @next_page_at > old @next_page_at }
  claim if fails { @salvageable() == salvage_ahead }
  claim if succeeds {
    salvage_ahead
      == if @open is some(current) {
        followed_by(current.track.last, @salvageable())
      } else {
        some([])
      }
  }

  claim @log == old @log
  claim if fails damage {
    ahead is none
      and spares_good_pages(@log, damage)
      and @remaining() == samples_in(@log[damage.end..])
  } else if @open is some(current) {
    ahead == followed_by(current.track.last, @remaining())
  } else {
    ahead == some([]) and @remaining() == some([])
  }

  @open = none
  while @next_page_at < @log.size and @log[@next_page_at] == erased {
    invariant samples_in(@log[@next_page_at..]) == ahead
    invariant salvage_of(@log[@next_page_at..]) == salvage_ahead

    @next_page_at += 1
  }

  start = @next_page_at
  if start == @log.size { return }

  found = Page.at_start_of(@log[start..]) else {
    @next_page_at = first_page_after(@log, start)
    proof skips_to(@log, start, @next_page_at)
    fail Damaged { start, end: @next_page_at }
  }

  var replay = Track.new(found.settings)
  page.load_header(found.bytes, edit replay)
  decoder = Decoder.new(found.body())
  @open = OpenPage { start, track: replay, decoder, samples_left: found.sample_count - 1 }
  @next_page_at = start + found.bytes.size
  prove @log[start..@next_page_at] == found.bytes
  prove @open is some(current)
    and samples_of_page(found.bytes) == followed_by(current.track.last, current.remaining())
}

// Returns where the next good page starts, or the log's size if none does. A damaged page's own
// size can't be trusted, so every byte is tried.
fn first_page_after(log: [u8], damage_at: Size) -> Size {
  require damage_at < log.size
  claim damage_at < result <= log.size
  claim every at in damage_at + 1..result { size_of_page(log[at..]) is none }
  claim result == log.size or size_of_page(log[result..]) is not none

  for at in damage_at + 1..log.size {
    if Page.at_start_of(log[at..]) is not none { return at }
  }

  log.size
}
