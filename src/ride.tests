fn ride_of(readings: [[u16?; 3]]) -> Ride {
  var ride = Ride.new(3000)
  for time, voltages in readings {
    ride.add(Sample { time, current_ma: 10_000, voltages_mv: copy voltages[..] })
  }

  ride
}

test "the cell that first falls below the cutoff is to blame, though another is usually lowest" {
  ride = ride_of([[3400, 3500, 3450], [3000, 3200, 3100], [2990, 3100, 2980], [2900, 3100, 2950]])
  expect ride.first_cutoff == Cutoff { time: 2, cell: 2 } and ride.limiting_cell() == 2
  expect [0, 1, 2, 3].map(cell => ride.times_lowest(cell)) == [3, 0, 1, 0]
}

test "with no cutoff, the cell that's most often lowest is to blame" {
  ride = ride_of([[3400, 3500, 3450], [3400, 3300, 3450], [none, 3300, 3450]])
  expect ride.first_cutoff is none and ride.limiting_cell() == 1
}

test "in a tie, the smallest index is to blame" {
  expect ride_of([[3500, 3500, 3400], [3500, 3400, 3500]]).limiting_cell() == 1
}

test "a disconnected sensor is never to blame" {
  expect ride_of([[none, 3500, 3400]]).limiting_cell() == 2
  expect ride_of([[none, none, none]]).limiting_cell() is none
  expect ride_of([]).limiting_cell() is none
}
