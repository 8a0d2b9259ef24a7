// The logger's side. It fills one page at a time, and allocates nothing once it's been made.

import ./page { checksum_size, header_size, max_samples, max_size, min_size }
import ./range_coder { Encoder }
import ./sample { Sample }
import ./settings { Settings }
import ./track { Track }

must not panic

pub data BadPageSize { smallest: Int, largest: Int }

BadPageSize is Shown {
  fn text(self) -> Text {
    "page_size has to be from {@smallest} to {@largest} bytes for this pack"
  }
}

pub data WrongCellCount { expected: Int, given: Int }

WrongCellCount is Shown {
  fn text(self) -> Text {
    "the sample has {@given} voltages, but the pack has {@expected} cells"
  }
}

pub unique type Writer {
  track: Track,
  buffer: List<u8>,
  encoder: Encoder = Encoder.new(),
  // How many samples are in memory, and would be lost if the power failed.
  pub readonly unsaved: u16 = 0,
  // A sample that didn't fit has moved the track on, so not even a smaller one may join this page.
  is_page_full: Bool = false,
}
  where buffer.size <= max_size
    and encoder.size + min_size(track.settings.cell_count) <= buffer.size

// The writer holds one page in memory. Larger pages make a smaller log, and put more samples at
// risk if the power fails.
pub fn Writer.new(settings: Settings, page_size: Int = 1024) -> Writer fails BadPageSize {
  claim succeeds == (min_size(settings.cell_count) <= page_size <= max_size)

  smallest = min_size(settings.cell_count)
  if not (smallest <= page_size <= max_size) { fail BadPageSize { smallest, largest: max_size } }
  Writer { track: Track.new(settings), buffer: List.filled(page_size, u8(0)) }
}

// Adds a sample. If the page has no room for it, that page is first passed to `save`. If `save`
// fails, the page is kept and the sample isn't added, so the call can be repeated.
pub fn Writer.add<E>(edit self, sample: Sample, save: fn([u8]) fails E) fails E | WrongCellCount {
  expected = @track.settings.cell_count
  given = sample.voltages_mv.size
  if given != expected { fail WrongCellCount { expected, given } }

  if @append(sample) { return }
  @flush(save)
  @begin_page(sample)
}

// Ends the page early, and passes it to `save` unless it's empty. Call this before the power goes.
pub fn Writer.flush<E>(edit self, save: fn([u8]) fails E) fails E {
  claim @unsaved == if succeeds { 0 } else { old @unsaved }

  if @unsaved == 0 { return }
  size = @seal()
  save(@buffer[..size])
  @unsaved = 0
}

// Returns false if there's no open page with room for the sample.
fn Writer.append(edit self, sample: Sample) -> Bool {
  require sample.voltages_mv.size == @track.settings.cell_count
  claim never allocates

  if @unsaved == 0 or @unsaved == max_samples or @is_page_full { return false }
  edit body = @buffer[header_size(@track.settings.cell_count)..@buffer.size - checksum_size]
  var encoder = @encoder
  @track.write(edit encoder, edit body, sample)
  if not encoder.fits(body.size) {
    @is_page_full = true
    return false
  }

  @encoder = encoder
  @unsaved += 1
  true
}

fn Writer.begin_page(edit self, first: Sample) {
  require first.voltages_mv.size == @track.settings.cell_count
  claim never allocates

  page.write_header(edit @buffer, @track, first)
  page.load_header(@buffer, edit @track)
  (@encoder, @unsaved, @is_page_full) = (Encoder.new(), 1, false)
}

// Completes the page in the buffer, and returns its size. More samples can still be appended.
fn Writer.seal(edit self) -> Size {
  claim result <= @buffer.size
  claim never allocates

  cell_count = @track.settings.cell_count
  body_size = @encoder.finish(edit @buffer[header_size(cell_count)..])
  size = header_size(cell_count) + body_size + checksum_size
  page.seal(edit @buffer[..size], cell_count, @unsaved)
  size
}
