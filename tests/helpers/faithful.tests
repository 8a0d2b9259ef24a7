import celllog { Sample, Settings }

// Checks the rules of NOTES.md in the plainest way, with none of the package's own code.
pub fn expect_faithful(settings: Settings, measured: [Sample], logged: [Sample]) {
  expect logged.size == measured.size
  for at, real in measured {
    got = logged[at]
    expect got.time == real.time
    expect 2 * (Int(got.current_ma) - real.current_ma).abs() <= settings.current_step_ma
    expect got.voltages_mv.map(mv => mv is none) == real.voltages_mv.map(mv => mv is none)

    ranked = ranking(real)
    expect ranking(got).first()?.1 == ranked.first()?.1
    expect lowest_trusted(got, settings) == lowest_trusted(real, settings)
    contenders = ranked.count(((mv, _)) => mv <= ranked[0].0 + settings.contest_mv)
    for place, (real_mv, cell) in ranked {
      got_mv = Int(got.voltages_mv[cell] else panic("it was just found to be connected"))
      expect (got_mv - settings.cutoff_mv).sign() == (real_mv - settings.cutoff_mv).sign()
      expect (4 * got_mv < settings.cutoff_mv) == (4 * real_mv < settings.cutoff_mv)
      expect (got_mv - real_mv).abs() <= settings.max_error_mv
      is_near_cutoff = real_mv - settings.cutoff_mv <= settings.near_cutoff_mv
      if is_near_cutoff or (contenders > 1 and place < contenders) {
        expect (got_mv - real_mv).abs() <= settings.fine_error_mv
      }
    }
  }
}

fn lowest_trusted(sample: Sample, settings: Settings) -> Int? {
  ranking(sample).first_where(((mv, _)) => 4 * mv >= settings.cutoff_mv)?.1
}

// Returns the voltage and index of each connected cell, lowest first.
fn ranking(sample: Sample) -> List<(Int, Int)> {
  var ranked = List<(Int, Int)>()
  for cell, voltage in sample.voltages_mv {
    if voltage is some(mv) { ranked.push((Int(mv), cell)) }
  }

  ranked.sorted()
}
