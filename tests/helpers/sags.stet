// Fetches a reader's sags, in microohms. This isn't a .tests file, so that scripts can import it.

import celllog { Reader }

// Returns each cell's sag at the latest sample, or none where the cell is missing.
pub fn sags_now(reader: Reader) -> List<Int?> {
  settings = reader.settings() else panic("the reader has just given a sample")
  List.filled_by(settings.cell_count, cell => reader.fit(cell)?.sag_micro_ohms)
}

// Returns each cell's sag at the end of the next `count` samples.
pub fn sags_after(edit reader: Reader, count: Size) -> List<Int> {
  for _ in 0..count { _ = reader.next() }
  sags_now(reader).map(sag => sag else panic("every sensor is connected"))
}
