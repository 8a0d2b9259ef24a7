import ./page { Mark, Page }

const two_cells = Settings { cell_count: 2, cutoff_mv: 3000 }
const resting = Sample { time: 5, current_ma: -2, voltages_mv: [none, 3700] }

test "a page of one sample, worked by hand" {
  var writer = Writer.new(two_cells), saved = List<u8>()
  writer.add(resting, bytes => saved.extend(bytes))
  expect saved.is_empty() and writer.unsaved == 1
  writer.flush(bytes => saved.extend(bytes))

  expect saved[..8] == ['C', 'L', 3, 2, 4, 0, 1, 0]
  expect saved[8..20] == [0xb8, 0x0b, 8, 0, 2, 0, 100, 0, 5, 0, 1, 0]
  expect saved[20..32] == [5, 0, 0, 0, 0, 0, 0, 0, 0xfe, 0xff, 0xff, 0xff]
  expect saved[32..41] == [0, 0, 0, 0, 0x74, 0x0e, 0, 0, 0b10]
  expect saved[41..50] == [0, 0xea, 0x1b, 0x78, 0xd1, 0, 0, 0, 0]
  expect saved.size == 54 and Page.at_start_of(saved)?.settings == two_cells
}

data TimedOut {}

test "a page keeps its number until it's saved, and the next page's follows on" {
  var writer = Writer.new(two_cells), marks = List<Mark?>()
  writer.mark = Mark { place: :later, number: u32.max_value() - 1 }
  for _ in 0..2 {
    writer.add(resting, _ => {})
    writer.add(resting, _ => {})
    writer.flush(bytes => {
      marks.push(Page.at_start_of(bytes)?.mark())
      fail TimedOut {}
    }) catch _ {}

    writer.add(resting, _ => {})
    writer.flush(bytes => marks.push(Page.at_start_of(bytes)?.mark()))
  }

  expect marks.map(mark => mark?.number) == [0xffff_fffe, 0xffff_fffe, 1, 1]
}

test "an empty page is never saved" {
  var writer = Writer.new(two_cells), pages = 0
  writer.flush(_ => { pages += 1 })
  writer.add(resting, _ => { pages += 1 })
  writer.flush(_ => { pages += 1 })
  writer.flush(_ => { pages += 1 })
  expect pages == 1
}

test "a page ends when its count of samples is full, even if it has room" {
  var writer = Writer.new(two_cells), counts = List<u16?>()
  for _ in 0..65_536 {
    writer.add(resting, bytes => counts.push(Page.at_start_of(bytes)?.sample_count))
  }

  expect counts == [65_535] and writer.unsaved == 1
}

test "a page size has to suit the pack" {
  expect Writer.new(two_cells, each(-1, 53, 65_537)) fails BadPageSize { smallest: 54, .. }
  expect Writer.new(two_cells, 54) succeeds
  expect Writer.new(two_cells, 65_536) succeeds
}

test "the default page size holds one sample of 237 cells, and none of 238" {
  var writer = Writer.new(Settings { ..two_cells, cell_count: 237 }), saved = List<u8>()
  sample = Sample { time: 0, current_ma: 5000, voltages_mv: List<u16?>.filled(237, 3500) }
  writer.add(sample, bytes => saved.extend(bytes))
  writer.flush(bytes => saved.extend(bytes))
  expect saved.size == 1023

  var refusal = ""
  _ = Writer.new(Settings { ..two_cells, cell_count: 238 }) catch e { refusal = "{e}" }
  expect refusal == "page_size has to be from 1027 to 65536 bytes for this pack"
}

test "a sample for another pack is refused" {
  var writer = Writer.new(two_cells)
  other = Sample { ..resting, voltages_mv: [3700] }
  expect writer.add(other, _ => {}) fails WrongCellCount { expected: 2, given: 1 }
  expect writer.unsaved == 0
}

test "a sample that's dropped because the page's count is full skips a number too" {
  var writer = Writer.new(two_cells)
  for _ in 0..65_535 {
    writer.add(resting, _ => {})
  }

  number = writer.mark.number
  expect writer.add(resting, _ => { fail TimedOut {} }) fails TimedOut {}

  dropped = each(0, 1)
  writer.add(Sample { ..resting, time: resting.time + dropped }, _ => {})
  expect writer.mark.number == number +% u32(65_535 + dropped)
}
