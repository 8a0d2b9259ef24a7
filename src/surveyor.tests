import bytes

test "a surveyor's memory depends on the cell count, and not on how many rides or samples it sees" {
  cell_count = each(1, 13, 255)
  var surveyor = Surveyor.new(1000, 300), sizes = List<Int>()
  for at in 0..400 {
    // Each ride has more samples than the one before, and each follows a report.
    time = at.isqrt() * 300
    if at.isqrt().pow(2) == at { surveyor.add_report() }
    sample = Sample { time, current_ma: 5000, voltages_mv: List<u16?>.filled(cell_count, 3500) }
    _ = surveyor.add(sample, 3000, _ => 12_000)
    sizes.push(try bytes.memory_size(surveyor))
  }

  expect surveyor.summary.rides == 19
  expect sizes.all(size => size == sizes[0]) and sizes[0] < 1000 + 100 * cell_count
}
