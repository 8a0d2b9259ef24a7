// The last few millivolts around each edge, so that ties and crossings come often.
type Voltage = u16 where it <= 3 or 2990 <= it <= 3010 or it >= 65533

data Reading { time: Int, current_ma: i32, voltages_mv: [Voltage?; 4] }

fn started(chosen: Settings) -> Track {
  var track = Track.new(Settings { ..chosen, cell_count: 4 })
  track.start_page(0, 0, _ => 3000, _ => 1000)
  track
}

test "a reader's track follows the writer's" (chosen: Settings, readings: List<Reading>) {
  var writing = started(chosen), encoder = Encoder.new(), logged = List<Sample>()
  var output = List.filled(64 + 500 * readings.size, u8(0))
  for Reading { time, current_ma, voltages_mv } in readings {
    measured = Sample { time, current_ma, voltages_mv: voltages_mv.map(voltage => voltage) }
    writing.write(edit encoder, edit output, measured)
    expect writing.last.time == time and writing.last.lowest_cell() == measured.lowest_cell()
    logged.push(writing.last)
  }

  size = encoder.finish(edit output)
  var reading = started(chosen), decoder = Decoder.new(output[..size])
  for expected in logged {
    reading.read(edit decoder)
    expect reading.last == expected
  }

  expect decoder.is_at_end() and reading == writing
}

test to_steps {
  1234, 1         => 1234
  24, 50          => 0
  25, 50          => 1
  -25, 50         => -1
  -2147483648, 1  => -2147483648
  2147483647, 100 => 21474836
}
