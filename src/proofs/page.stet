// What a page's bytes mean.

part of page

// Whether these bytes are exactly one undamaged page, which has this mark and these samples.
pub spec fn holds(bytes: [u8], mark: Mark, samples: [Sample]) -> Bool {
  size_of_page(bytes) == bytes.size
    and mark_in(bytes) == mark
    and count_in(bytes) == samples.size
    and samples_of_page(bytes) == some(samples)
}

// The size of the page that these bytes begin with, if they begin with an undamaged one.
pub spec fn size_of_page(log: [u8]) -> Int? {
  opaque

  claim if result is some(size) {
    cells_at < size <= log.size and size <= 2 * max_size and log[0] == magic[0]
  }

  found = try settings_in(log)
  body_size = log.load_le16(body_size_at)
  sample_count = log.load_le16(sample_count_at)
  end = header_size(found.cell_count, try version_in(log)) + body_size
  if body_size < tail_size or sample_count == 0 or end + checksum_size > log.size { return none }
  if sample_count == 1 and body_size != tail_size { return none }
  if log.load_le32(end) == crc.crc32_of(0, log[..end]) { end + checksum_size } else { none }
}

// The samples in exactly one page's bytes, or none if it has impossible contents.
pub spec fn samples_of_page(bytes: [u8]) -> [Sample]? {
  opaque

  found = try settings_in(bytes)
  version = try version_in(bytes)
  if not (min_size(found.cell_count, version) <= bytes.size <= 2 * max_size) { return none }
  start = start_in(bytes, found)
  body = bytes[header_size(found.cell_count, version)..bytes.size - checksum_size]
  from = Encoder.new().decoder(body)
  [start.sample()] + try start.parser(from).parse_samples(bytes.load_le16(sample_count_at) - 1)
}

// The version of the page that these bytes begin with.
pub spec fn version_in(log: [u8]) -> Version? {
  if log.size < cells_at or log[0] != magic[0] or log[1] != magic[1] { return none }
  Version.of(log[version_at])
}

// The mark in a page's header, if it has one.
pub spec fn mark_in(bytes: [u8]) -> Mark? {
  at = mark_at((try settings_in(bytes)).cell_count)
  if version_in(bytes) == 1 or bytes.size < at + mark_size { return none }
  Mark { place: place_of(bytes[at]), number: bytes.load_le32(at + 1) }
}

// How many samples a page's header says that it has.
pub spec fn count_in(bytes: [u8]) -> u16 { bytes.le16(sample_count_at) else 0 }

// Whether a page's mark allows it to come straight after that one.
pub spec fn may_follow(before: [u8], bytes: [u8]) -> Bool {
  if mark_in(bytes) is some(mark) and mark.place == :later {
    mark_in(before) is some(earlier) and mark.number == u32.wrap(earlier.number + count_in(before))
  } else {
    true
  }
}

// The settings of the page that these bytes begin with.
pub spec fn settings_in(log: [u8]) -> Settings? {
  if version_in(log) is none { return none }
  Settings {
    cell_count: try CellCount.of(log[cell_count_at]),
    cutoff_mv: log.load_le16(cutoff_at),
    max_error_mv: log.load_le16(max_error_at),
    fine_error_mv: log.load_le16(fine_error_at),
    near_cutoff_mv: log.load_le16(near_cutoff_at),
    contest_mv: log.load_le16(contest_at),
    current_step_ma: try CurrentStep.of(log.load_le16(current_step_at)),
  }
}

// What a page's header starts a track with.
pub spec fn start_in(bytes: [u8], chosen: Settings) -> Start {
  opaque

  require bytes.size >= mark_at(chosen.cell_count)
  claim result.settings == chosen

  cells = range_list(0, chosen.cell_count)
  Start {
    version: version_in(bytes) else latest_version,
    settings: chosen,
    time: Int.wrap(bytes.load_le64(time_at)),
    current_steps: i32.wrap(bytes.load_le32(current_at)),
    voltages_mv: cells.map(cell => voltage_in(bytes, chosen.cell_count, cell)),
    sags: cells.map(cell => i16.wrap(bytes.load_le16(cells_at + 4 * cell + 2))),
  }
}

spec fn voltage_in(bytes: [u8], cell_count: CellCount, cell: Int) -> u16? {
  require bytes.size >= mark_at(cell_count), 0 <= cell < cell_count

  if is_marked(bytes, cell_count, cell) { bytes.load_le16(cells_at + 4 * cell) } else { none }
}

spec fn is_marked(bytes: [u8], cell_count: CellCount, cell: Int) -> Bool {
  require bytes.size >= mark_at(cell_count), 0 <= cell < cell_count

  (bytes[connections_at(cell_count) + cell / 8] >> (cell % 8)) & 1 == 1
}

// Whether two pages' headers agree in all that `write_header` fills in.
pub spec fn begin_alike(a: [u8], b: [u8], cell_count: CellCount) -> Bool {
  a.size >= header_size(cell_count)
    and b.size >= header_size(cell_count)
    and every at in 0..mark_at(cell_count) { body_size_at <= at < cutoff_at or a[at] == b[at] }
}

pub proof fn start_alike(a: [u8], b: [u8], chosen: Settings) {
  require begin_alike(a, b, chosen.cell_count)
  claim settings_in(a) == settings_in(b) and version_in(a) == version_in(b)
  claim start_in(a, chosen) == start_in(b, chosen)
}

// Whether `seal` has filled in this page.
pub spec fn is_sealed(bytes: [u8], cell_count: CellCount, sample_count: u16, mark: Mark) -> Bool {
  end = bytes.size - checksum_size
  min_size(cell_count) <= bytes.size <= max_size
    and bytes.load_le16(body_size_at) == end - header_size(cell_count)
    and bytes.load_le16(sample_count_at) == sample_count
    and place_of(bytes[mark_at(cell_count)]) == mark.place
    and bytes.load_le32(mark_at(cell_count) + 1) == mark.number
    and bytes.load_le32(end) == crc.crc32_of(0, bytes[..end])
}

// Whether a page with this header and this body has these samples first, and is then at `rest`.
pub spec fn reads_as(start: Start, body: [u8], samples: [Sample]) -> Parser? {
  if body.size > max_size or samples.size == 0 or samples[0] != start.sample() { return none }
  start.parser(Encoder.new().decoder(body)).past(samples[1..])
}

pub proof fn sealed_page_holds(bytes: [u8], chosen: Settings, mark: Mark, samples: [Sample]) {
  spec body = bytes[header_size(chosen.cell_count)..bytes.size - checksum_size]

  require samples.size <= max_samples, is_sealed(bytes, chosen.cell_count, u16(samples.size), mark)
  require settings_in(bytes) == chosen, version_in(bytes) == latest_version
  require reads_as(start_in(bytes, chosen), body, samples) is some(rest) and rest.from.is_at_end()

  claim holds(bytes, mark, samples)

  parses_what_it_passes(
    start_in(bytes, chosen).parser(Encoder.new().decoder(body)),
    samples[1..],
    [],
  )
}

pub proof fn ignores_what_follows(log: [u8], more: [u8]) {
  require size_of_page(log) is not none
  claim size_of_page(log + more) == size_of_page(log)
}
