import bytes
import celllog { Settings, Writer }
import ./helpers/samples { jostling }

test "a writer needs its page, under 1,500 bytes, and 30 for each cell, however long it runs" {
  settings = Settings { cell_count: each(1, 13, 255), cutoff_mv: 3000 }
  page_size = each(1100, 4096)
  var writer = Writer.new(settings, page_size)
  at_first = try bytes.memory_size(writer)
  expect page_size < at_first < page_size + 1500 + 30 * settings.cell_count

  for sample in jostling(settings.cell_count, 200) {
    writer.add(sample, _ => {})
  }

  writer.flush(_ => {})
  expect bytes.memory_size(writer) == at_first
}
