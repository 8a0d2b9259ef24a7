const three_cells = Settings { cell_count: 3, cutoff_mv: 3000 }

fn round(measured: [u16?], predicted: [u16]) -> List<u16?> {
  var rounded = List<u16?>.filled(measured.size, 1)
  _ = round_voltages(three_cells, measured, predicted, edit rounded)
  rounded
}

test "a prediction within the limit is kept, and one outside it moves by coarse steps of 17 mV" {
  expect round([3600, 3700, 3800], [3608, 3692, 3800]) == [3608, 3692, 3800]
  expect round([3600, 3700, 3800], [3609, 3691, 3770]) == [3592, 3708, 3804]
}

test "near cutoff, the steps are 5 mV" {
  expect round([3100, 3101, 2000], [3106, 3107, 2007]) == [3101, 3107, 2002]
}

test "cells that compete for lowest place get steps of 5 mV" {
  expect round([3600, 3605, 3606], [3594, 3611, 3612]) == [3599, 3606, 3612]
}

test "a voltage keeps its side of the cutoff, even where the prediction is close enough" {
  expect round([2999, 3000, 3001], [3000, 3001, 3000]) == [2999, 3000, 3001]
}

test "a reading stays stray or trusted, even where the prediction is close enough" {
  expect round([749, 3600, 3700], [750, 3600, 3700]) == [749, 3600, 3700]
  expect round([750, 3600, 3700], [749, 3600, 3700]) == [750, 3600, 3700]
  expect round([0, 749, 750], [0, 751, 748]) == [0, 749, 750]
}

test "predictions that would change the lowest cell are overruled" {
  expect round([3601, 3600, 3600], [3599, 3601, 3599]) == [3602, 3601, 3601]
  expect round([65535, 65534, 65535], [65535, 65535, 0]) == [65535, 65534, 65534]
  expect round([0, 0, 0], [1, 0, 0]) == [1, 1, 1]
}

test "so are predictions that would change the lowest cell apart from a stray reading" {
  expect round([0, 3601, 3600], [0, 3595, 3605]) == [0, 3601, 3600]
  expect round([3600, 0, 3600], [3598, 0, 3595]) == [3598, 0, 3598]
  expect round([65535, 65534, 0], [65535, 65535, 0]) == [65535, 65534, 0]
}

test "a stray reading makes the others no finer, if their lowest keeps its place" {
  expect round([0, 3600, 3601], [0, 3607, 3608]) == [0, 3607, 3608]
}

test "missing cells stay missing" {
  expect round([none, 3700, none], [3700, 3701, 3700]) == [none, 3701, none]
  expect round([none, none, none], [3700, 3701, 3700]) == [none, none, none]
}
