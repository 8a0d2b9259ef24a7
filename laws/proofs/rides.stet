// Why rounding changes nothing that a Ride sees.

part of rides

proof fn looks_the_same(settings: Settings, measured: Sample, logged: Sample) {
  require keeps_rules(settings, measured, logged)
  claim logged.time == measured.time
  claim has_cell_below(logged, settings.cutoff_mv) == has_cell_below(measured, settings.cutoff_mv)
  claim every cell: Size {
    names_lowest(logged.voltages_mv, cell) == names_lowest(measured.voltages_mv, cell)
  }
}
