// What a page's bytes mean.

part of page

// The settings of the page that these bytes begin with.
pub spec fn settings_in(log: [u8]) -> Settings? {
  if log.size < cells_at or log[0] != magic[0] or log[1] != magic[1] or log[2] != magic[2] {
    return none
  }

  Settings {
    cell_count: try CellCount.of(log[cell_count_at]),
    cutoff_mv: log.load_le16(cutoff_at),
    max_error_mv: log.load_le16(max_error_at),
    fine_error_mv: log.load_le16(fine_error_at),
    near_cutoff_mv: log.load_le16(near_cutoff_at),
    contest_mv: log.load_le16(contest_at),
    current_step_ma: try CurrentStep.of(log.load_le16(current_step_at)),
  }
}

// What a page's header starts a track with.
pub spec fn start_in(bytes: [u8], chosen: Settings) -> Start {
  opaque

  require bytes.size >= header_size(chosen.cell_count)
  claim result.settings == chosen

  cells = range_list(0, chosen.cell_count)
  Start {
    settings: chosen,
    time: Int.wrap(bytes.load_le64(time_at)),
    current_steps: i32.wrap(bytes.load_le32(current_at)),
    voltages_mv: cells.map(cell => voltage_in(bytes, chosen.cell_count, cell)),
    sags: cells.map(cell => i16.wrap(bytes.load_le16(cells_at + 4 * cell + 2))),
  }
}

spec fn voltage_in(bytes: [u8], cell_count: CellCount, cell: Int) -> u16? {
  require bytes.size >= header_size(cell_count), 0 <= cell < cell_count

  if is_marked(bytes, cell_count, cell) { bytes.load_le16(cells_at + 4 * cell) } else { none }
}

spec fn is_marked(bytes: [u8], cell_count: CellCount, cell: Int) -> Bool {
  require bytes.size >= header_size(cell_count), 0 <= cell < cell_count

  (bytes[connections_at(cell_count) + cell / 8] >> (cell % 8)) & 1 == 1
}

proof fn setting_a_bit(byte: u8, bit: Int) {
  require 0 <= bit < 8
  claim every other in 0..8 {
    (((byte | (u8(1) << bit)) >> other) & 1 == 1) == (other == bit or (byte >> other) & 1 == 1)
  }
}
