// A log is a series of pages, and each can be read without any other. A page has a header with its
// settings and its first sample, then the other samples from the range coder, and then a checksum.

import crc
import ./range_coder { Encoder, tail_size }
import ./rounding { exact_keeps_rules, keeps_rules }
import ./sample { Sample }
import ./settings { CellCount, CurrentStep, Settings }
import ./track { Parser, Start, Track, parses_what_it_passes, to_steps }
import ./version { Version, has_marks, latest_version }

part proofs/page

must not panic

const magic: [u8; 2] = ['C', 'L']

// Where each field of the header is. Numbers are little-endian.
const version_at = 2
const cell_count_at = 3
const body_size_at = 4
const sample_count_at = 6
const cutoff_at = 8
const max_error_at = 10
const fine_error_at = 12
const near_cutoff_at = 14
const contest_at = 16
const current_step_at = 18
const time_at = 20
const current_at = 28

// Each cell has a voltage and a sag. Then each has a bit, set if it's connected.
const cells_at = 32

// From version 2, the header ends with a mark: a byte for its place, and then its number.
const mark_size = 5

pub const checksum_size = 4
pub const max_samples = 0xffff
pub const max_size = 1 << 16

// Where a page comes among its writer's. A first page says whether it has been offered before,
// since a copy of it would otherwise look just like a new writer's.
pub type Place = first | first_again | later

pub data Mark {
  place: Place,
  // The number of the page's first sample. A writer numbers its samples in turn, and wraps around.
  // It skips one number wherever samples were dropped.
  number: u32,
}

// Returns the mark of the page after this one, if this one has that many samples.
pub fn Mark.next(self, sample_count: u16) -> Mark {
  Mark { place: :later, number: @number +% u32(sample_count) }
}

fn connections_at(cell_count: CellCount) -> Size { cells_at + 4 * cell_count }
fn mark_at(cell_count: CellCount) -> Size { connections_at(cell_count) + (cell_count + 7) / 8 }

pub fn header_size(cell_count: CellCount, version: Version = latest_version) -> Size {
  mark_at(cell_count) + if has_marks(version) { mark_size } else { 0 }
}

// Returns the size of a page that has just one sample.
pub fn min_size(cell_count: CellCount, version: Version = latest_version) -> Size {
  header_size(cell_count, version) + tail_size + checksum_size
}

// Begins a page with this sample, and with the sags that the track has learned so far.
pub fn write_header(edit page: [u8], from: Track, first: Sample) {
  require page.size >= header_size(from.settings.cell_count)
  require first.voltages_mv.size == from.settings.cell_count
  claim settings_in(page) == from.settings and version_in(page) == latest_version
  claim start_in(page, from.settings).sample().voltages_mv == first.voltages_mv
  claim keeps_rules(from.settings, first, start_in(page, from.settings).sample())

  chosen = from.settings
  page[..header_size(chosen.cell_count)].fill(0)
  page[..magic.size].copy_from(magic)
  page[version_at] = latest_version
  page[cell_count_at] = u8(chosen.cell_count)
  page.store_le16(cutoff_at, chosen.cutoff_mv)
  page.store_le16(max_error_at, chosen.max_error_mv)
  page.store_le16(fine_error_at, chosen.fine_error_mv)
  page.store_le16(near_cutoff_at, chosen.near_cutoff_mv)
  page.store_le16(contest_at, chosen.contest_mv)
  page.store_le16(current_step_at, chosen.current_step_ma)
  page.store_le64(time_at, u64.wrap(first.time))
  page.store_le32(current_at, u32.wrap(to_steps(first.current_ma, chosen.current_step_ma)))
  spec fields = page[..cells_at]
  for cell, voltage in first.voltages_mv {
    invariant every at in 0..cells_at { page[at] == fields[at] }
    invariant every other in 0..chosen.cell_count {
      is_marked(page, chosen.cell_count, other)
        == (other < cell and first.voltages_mv[other] is not none)
    }

    invariant every done in 0..cell {
      if first.voltages_mv[done] is some(mv) { page.load_le16(cells_at + 4 * done) == mv }
    }

    page.store_le16(cells_at + 4 * cell + 2, u16.wrap(from.model.stored_sag(cell)))
    mv = voltage else continue
    page.store_le16(cells_at + 4 * cell, mv)
    page[connections_at(chosen.cell_count) + cell / 8] |= u8(1) << (cell % 8)
  }

  proof exact_keeps_rules(chosen, first, start_in(page, chosen).sample())
}

// Returns the number for a writer's first sample, given the header that it has just written. If all
// writers began at zero, one's pages could often pass for the continuation of another's.
pub fn first_number(page: [u8], cell_count: CellCount) -> u32 {
  require page.size >= header_size(cell_count)

  crc.crc32(0, page[..header_size(cell_count)])
}

// Puts a track at a page's first sample. The writer does this too, from the bytes that it has
// just written, so that it can't know more than the reader will.
pub fn load_header(page: [u8], edit into: Track) {
  require page.size >= mark_at(into.settings.cell_count)
  proved require version_in(page) == into.model.version
  claim into.settings == old into.settings and into.model.version == old into.model.version
  claim into.is_at(start_in(page, into.settings))
  claim never panics
  claim terminates

  connections = page[connections_at(into.settings.cell_count)..]
  into.start_page(
    Int.wrap(page.load_le64(time_at)),
    i32.wrap(page.load_le32(current_at)),
    cell => if (connections[cell / 8] >> (cell % 8)) & 1 == 1 {
      page.load_le16(cells_at + 4 * cell)
    } else {
      none
    },
    cell => i16.wrap(page.load_le16(cells_at + 4 * cell + 2)),
  )
}

// Fills in what's only known at the end. The page has to end just where its checksum goes.
pub fn seal(edit page: [u8], cell_count: CellCount, sample_count: u16, mark: Mark) {
  require min_size(cell_count) <= page.size <= max_size
  claim is_sealed(page, cell_count, sample_count, mark) and begin_alike(page, old page, cell_count)
  claim every at in header_size(cell_count)..page.size - checksum_size {
    page[at] == (old page)[at]
  }

  end = page.size - checksum_size
  page.store_le16(body_size_at, u16(end - header_size(cell_count)))
  page.store_le16(sample_count_at, sample_count)
  page[mark_at(cell_count)] = u8(Int(mark.place))
  page.store_le32(mark_at(cell_count) + 1, mark.number)
  page.store_le32(end, crc.crc32(0, page[..end]))
}

// A page whose checksum is right.
pub type Page {
  pub readonly bytes: [u8],
  pub readonly version: Version,
  pub readonly settings: Settings,
  pub readonly sample_count: u16,
} where bytes.size >= min_size(settings.cell_count, version) and sample_count >= 1
  claim settings_in(@bytes) == @settings and count_in(@bytes) == @sample_count
  claim version_in(@bytes) == @version and @bytes.size <= 2 * max_size
  claim if @sample_count == 1 { @bytes.size == min_size(@settings.cell_count, @version) }

// Returns the page that these bytes begin with, if they begin with an undamaged one.
pub fn Page.at_start_of(log: [u8]) -> Page? {
  claim if result is some(page) { page.bytes.size <= log.size }
  claim if result is some(page) {
    size_of_page(log) == page.bytes.size and page.bytes == log[..page.bytes.size]
  } else {
    size_of_page(log) is none
  }

  if log.size < cells_at or not log.starts_with(magic) { return none }
  version = try Version.of(log[version_at])
  found = Settings {
    cell_count: try CellCount.of(log[cell_count_at]),
    cutoff_mv: log.load_le16(cutoff_at),
    max_error_mv: log.load_le16(max_error_at),
    fine_error_mv: log.load_le16(fine_error_at),
    near_cutoff_mv: log.load_le16(near_cutoff_at),
    contest_mv: log.load_le16(contest_at),
    current_step_ma: try CurrentStep.of(log.load_le16(current_step_at)),
  }

  body_size = log.load_le16(body_size_at)
  sample_count = log.load_le16(sample_count_at)
  end = header_size(found.cell_count, version) + body_size
  if body_size < tail_size or sample_count == 0 or end > log.size - checksum_size { return none }
  if sample_count == 1 and body_size != tail_size { return none }  // The header has that sample.
  if log.load_le32(end) != crc.crc32(0, log[..end]) { return none }
  Page { bytes: log[..end + checksum_size], version, settings: found, sample_count }
}

// Returns none for a page of version 1.
pub fn Page.mark(self) -> Mark? {
  claim result == mark_in(@bytes)

  if not has_marks(@version) { return none }
  at = mark_at(@settings.cell_count)
  Mark { place: place_of(@bytes[at]), number: @bytes.load_le32(at + 1) }
}

// Whether this page can come straight after that one, with no samples missing between them. A
// writer's first page can follow any, and so can a page of version 1, which has no mark to go by.
pub fn Page.can_follow(self, before: Page) -> Bool {
  claim result == may_follow(before.bytes, @bytes)

  mark = @mark() else return true
  mark.place != :later or before.mark()?.next(before.sample_count) == mark
}

// Whether this page's mark allows it to be that one, offered again. A writer's first offer isn't.
pub fn Page.is_marked_as_copy_of(self, before: Page) -> Bool {
  @mark() is some(mark) and mark.place != :first and before.mark()?.number == mark.number
}

table place_of(byte: u8) -> Place {
  0    => :first
  1    => :first_again
  else => :later
}

pub fn Page.body(self) -> [u8] {
  claim result.size >= tail_size

  @bytes[header_size(@settings.cell_count, @version)..@bytes.size - checksum_size]
}
