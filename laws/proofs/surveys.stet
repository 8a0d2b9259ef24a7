// What the laws about surveys need on the way.

part of surveys

// A survey only judges the trusted readings, and rounding keeps all that it sees of those.
proof fn surveys_the_same(settings: Settings, measured: Sample, logged: Sample) {
  spec cutoff_mv = settings.cutoff_mv
  spec real = trusted_of(measured.voltages_mv, cutoff_mv)
  spec rounded = trusted_of(logged.voltages_mv, cutoff_mv)

  require keeps_rules(settings, measured, logged)

  claim logged.time == measured.time and logged.voltages_mv.size == measured.voltages_mv.size
  claim every cell: Size { names_lowest(rounded, cell) == names_lowest(real, cell) }
  claim every cell in 0..real.size {
    reads_stray(logged.voltages_mv[cell], cutoff_mv)
        == reads_stray(measured.voltages_mv[cell], cutoff_mv)
      and (rounded[cell] is none) == (real[cell] is none)
      and ((rounded[cell] else cutoff_mv) < cutoff_mv) == ((real[cell] else cutoff_mv) < cutoff_mv)
  }
}

spec fn is_blameless(surveyor: Surveyor, cell: Size) -> Bool {
  (if surveyor.open is some(ride) {
    ride.all.times_lowest(cell) == 0 and ride.loaded.times_lowest(cell) == 0
  }) and (surveyor.summary.cells.get(cell)?.rides_limited else 0) == 0
}

fn add_to_both(
  edit damaged: Surveyor,
  edit whole: Surveyor,
  logged: Logged,
  now: ProofOnly<Int>,
) -> Bool {
  proved require damaged.shadows(whole, now) and now <= logged.sample.time
  claim result and damaged.shadows(whole, logged.sample.time)

  is_same_if_complete(add_to(edit damaged, logged), add_to(edit whole, logged))
}
