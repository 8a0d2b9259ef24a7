// The logger's side. It fills one page at a time, and allocates nothing once it's been made.

import ./page {
  Mark, checksum_size, header_size, holds, max_samples, max_size, min_size, reads_as, settings_in,
  start_in, version_in,
}
import ./range_coder { Encoder }
import ./rounding { keeps_rules }
import ./sample { Sample }
import ./settings { Settings }
import ./track { Track }
import ./version { latest_version }

must not panic

pub data BadPageSize { smallest: Int, largest: Int }

BadPageSize is Shown {
  fn text(self) -> Text {
    "page_size has to be from {@smallest} to {@largest} bytes for this pack"
  }
}

pub data WrongCellCount { expected: Int, given: Int }

WrongCellCount is Shown {
  fn text(self) -> Text {
    "the sample has {@given} voltages, but the pack has {@expected} cells"
  }
}

// This fills one of the allocator's sizes, so tests/memory.tests may fail if it or a Track grows.
pub unique type Writer {
  track: Track,
  buffer: List<u8>,
  encoder: Encoder = Encoder.new(),
  // How many samples are in memory, and would be lost if the power failed.
  pub readonly unsaved: u16 = 0,
  // The mark that the open page will have when it's next offered.
  mark: Mark = Mark { place: :first, number: 0 },
  // The time of the first sample that found no room in a page, until the next page begins. It may
  // have moved the track on, so not even a smaller one may join. Between calls, it was refused.
  overflow_time: Int? = none,
  // The unsaved samples, as a reader will get them.
  pub readonly logged: ProofOnly<List<Sample>> = proof_only([]),
}
  where buffer.size <= max_size
    and encoder.size + min_size(track.settings.cell_count) <= buffer.size
  claim @logged.size == @unsaved and @track.model.version == latest_version
  claim if @unsaved > 0 {
    settings_in(@buffer) == @track.settings and version_in(@buffer) == latest_version
  }
  // However the page is finished, it reads as those samples, and its reader is then where we are.
  claim every input: [u8] {
    if @unsaved > 0 and @encoder.leads_to(body_of(@buffer, @track.settings), input) {
      reads_as(start_in(@buffer, @track.settings), input, @logged) is some(rest)
        and rest.from == @encoder.decoder(input)
        and (@overflow_time is not none or rest == @track.parser(rest.from))
    }
  }

spec fn body_of(buffer: [u8], chosen: Settings) -> [u8] {
  require buffer.size >= min_size(chosen.cell_count)

  buffer[header_size(chosen.cell_count)..buffer.size - checksum_size]
}

pub spec fn Writer.chosen_settings(self) -> Settings { @track.settings }
pub spec fn Writer.page_size(self) -> Int { @buffer.size }
pub spec fn next_mark(of: Writer) -> Mark { of.mark }

// The time of the first sample that a writer has refused since it last accepted one.
pub spec fn first_refused(of: Writer) -> Int? { of.overflow_time }

// The writer holds one page in memory. Larger pages make a smaller log, and put more samples at
// risk if the power fails.
pub fn Writer.new(settings: Settings, page_size: Int = 1024) -> Writer fails BadPageSize {
  claim succeeds == (min_size(settings.cell_count) <= page_size <= max_size)
  claim if succeeds { result.chosen_settings() == settings and result.unsaved == 0 }
  claim if succeeds { result.page_size() == page_size }

  smallest = min_size(settings.cell_count)
  if not (smallest <= page_size <= max_size) { fail BadPageSize { smallest, largest: max_size } }
  Writer { track: Track.new(settings), buffer: List.filled(page_size, u8(0)) }
}

// Adds a sample. If the page has no room for it, that page is first passed to `save`. If `save`
// fails, the page is kept and the sample is refused, so the call can be repeated. Unless the next
// sample that's accepted has the time of the first one refused, the log has a hole just before it.
pub fn Writer.add<E>(edit self, sample: Sample, save: fn([u8]) fails E) fails E | WrongCellCount {
  claim if sample.voltages_mv.size != @chosen_settings().cell_count {
    fails WrongCellCount { .. } and identical(self, old self)
  }

  claim if fails { @logged == old @logged }

  // The sample joins the open page, rounded within the rules, or else begins one with no rounding.
  claim if succeeds {
    @logged.last() is some(latest)
      and keeps_rules(@chosen_settings(), sample, latest)
      and if @unsaved == 1 {
        latest.voltages_mv == sample.voltages_mv
      } else {
        @logged == old @logged + [latest]
      }
  }

  // Once a page has been offered, each sample takes the next number, or skips one after a hole.
  claim if succeeds and @mark.place != :first {
    skipped = Int(first_refused(old self) is some(time) and time != sample.time)
    u32.wrap(@mark.number + @unsaved) == u32.wrap(old @mark.number + old @unsaved + 1 + skipped)
  }

  expected = @track.settings.cell_count
  given = sample.voltages_mv.size
  if given != expected { fail WrongCellCount { expected, given } }

  if @append(sample) { return }
  @flush(save)

  // No sample joins a page after one is refused, so a hole is always between two pages. Skipping a
  // number shows it to a reader, just as if a page had been lost there.
  if @overflow_time is some(time) and time != sample.time { @mark.number = @mark.number +% 1 }
  @begin_page(sample)
}

// Ends the page early, and passes it to `save` unless it's empty. Call this before the power goes.
pub fn Writer.flush<E>(edit self, save: fn([u8]) fails E) fails E {
  claim @unsaved == if succeeds { 0 } else { old @unsaved }

  if @unsaved == 0 { return }
  size = @seal()

  // A `save` that fails may still have stored the page.
  if @mark.place == :first { @mark.place = :first_again }
  save(@buffer[..size])
  @mark = @mark.next(@unsaved)
  (@unsaved, @logged) = (0, proof_only([]))
}

// Returns false if there's no open page with room for the sample.
fn Writer.append(edit self, sample: Sample) -> Bool {
  require sample.voltages_mv.size == @track.settings.cell_count
  claim never allocates
  claim @chosen_settings() == (old self).chosen_settings()
  claim if result { @unsaved > 1 }
  claim if result {
    @logged == old @logged + [@track.last] and keeps_rules(@chosen_settings(), sample, @track.last)
  } else {
    @logged == old @logged
  }

  if @unsaved == 0 or @overflow_time is not none { return false }
  if @unsaved == max_samples {
    @overflow_time = sample.time
    return false
  }

  edit body = @buffer[header_size(@track.settings.cell_count)..@buffer.size - checksum_size]
  var encoder = @encoder
  @track.write(edit encoder, edit body, sample)
  proof page.start_alike(@buffer, old @buffer, @track.settings)
  if not encoder.fits(body.size) {
    @overflow_time = sample.time
    return false
  }

  @encoder = encoder
  @unsaved += 1
  @logged = proof_only(@logged + [@track.last])
  true
}

fn Writer.begin_page(edit self, first: Sample) {
  require first.voltages_mv.size == @track.settings.cell_count
  claim never allocates
  claim @chosen_settings() == (old self).chosen_settings()
  claim @logged == [@track.last] and keeps_rules(@chosen_settings(), first, @track.last)
  claim @track.last.voltages_mv == first.voltages_mv

  page.write_header(edit @buffer, @track, first)
  page.load_header(@buffer, edit @track)
  if @mark.place == :first {
    @mark.number = page.first_number(@buffer, @track.settings.cell_count)
  }

  (@encoder, @unsaved, @overflow_time) = (Encoder.new(), 1, none)
  @logged = proof_only([@track.last])
}

// Completes the page in the buffer, and returns its size. More samples can still be appended.
fn Writer.seal(edit self) -> Size {
  claim result <= @buffer.size
  claim never allocates
  proved require @unsaved > 0
  claim @chosen_settings() == (old self).chosen_settings() and @logged == old @logged
  claim holds(@buffer[..result], @mark, @logged)
    and settings_in(@buffer[..result]) == @chosen_settings()

  cell_count = @track.settings.cell_count
  body_size = @encoder.finish(edit @buffer[header_size(cell_count)..@buffer.size - checksum_size])
  spec input = body_of(@buffer, @track.settings)[..body_size]
  prove @encoder.leads_to(body_of(old @buffer, @track.settings), input)
  size = header_size(cell_count) + body_size + checksum_size
  page.seal(edit @buffer[..size], cell_count, @unsaved, @mark)
  prove every body: [u8] {
    if @encoder.leads_to(body_of(@buffer, @track.settings), body) {
      @encoder.leads_to(body_of(old @buffer, @track.settings), body)
    }
  }

  proof {
    page.start_alike(@buffer, old @buffer, @track.settings)
    page.start_alike(@buffer[..size], old @buffer, @track.settings)
    page.sealed_page_holds(@buffer[..size], @track.settings, @mark, @logged)
  }

  size
}
