// Rounds a sample's voltages toward what was predicted. This is the only place where a log loses
// anything of a voltage, and it keeps the rules however bad the predictions are.

import ./sample { Sample, above_any_voltage, find_lowest, names_lowest, or_above_any }
import ./settings { Settings }
import ./steps { Window }
import ./stray { find_lowest_trusted, is_stray, least_trusted_mv, reads_stray, trusted_of }

must not panic

// Fills in `rounded`, and returns the lowest cell.
pub fn round_voltages(
  settings: Settings,
  measured: [u16?],
  predicted: [u16],
  edit rounded: [u16?],
) -> Size? {
  require predicted.size == measured.size, rounded.size == measured.size
  claim names_lowest(measured, result) and names_lowest(rounded, result)
  claim every cell in 0..measured.size { is_faithful(settings, measured, cell, rounded[cell]) }
  claim share_lowest_trusted(measured, rounded, settings.cutoff_mv)

  lowest = find_lowest(measured) else {
    rounded.fill(none)
    return none
  }

  lowest_mv = measured[lowest] else never
  runner_up_mv = min(least(measured[..lowest]), least(measured[lowest + 1..]))
  contest_top = Int(lowest_mv) + settings.contest_mv

  // The lowest cell goes first, and stays low enough for each of the others to fit above it.
  var window = allowed(settings, lowest_mv, runner_up_mv <= contest_top)
  if u16.of(runner_up_mv) is some(mv) {
    headroom = Int(allowed(settings, mv, true).high) - 1
    if headroom < window.high { window.high = u16(max(headroom, lowest_mv)) }
  }

  rounded_lowest = window.cheapest(predicted[lowest], settings)

  // Most cells are so far above both the cutoff and the lowest cell that only one limit matters.
  max_error = Int(settings.max_error_mv)
  clear_above = max(
    max(contest_top, Int(settings.cutoff_mv) + settings.near_cutoff_mv),
    Int(max(rounded_lowest, settings.cutoff_mv)) + max_error,
  )

  for cell, voltage in measured {
    invariant every done in 0..cell {
      is_faithful(settings, measured, done, rounded[done])
        and if rounded[done] is some(mv) {
          if done == lowest {
            mv == rounded_lowest
          } else {
            mv >= floor_of(done, lowest, rounded_lowest)
          }
        }
    }

    rounded[cell] = if voltage is some(mv) {
      if mv > clear_above and (Int(mv) - predicted[cell]).abs() <= max_error {
        predicted[cell]
      } else if cell == lowest {
        rounded_lowest
      } else {
        floor = u16(floor_of(cell, lowest, rounded_lowest))
        own = allowed(settings, mv, mv <= contest_top)
        Window { low: max(own.low, floor), high: own.high }.cheapest(
          max(predicted[cell], floor),
          settings,
        )
      }
    } else {
      none
    }
  }

  if is_stray(lowest_mv, settings.cutoff_mv) {
    restore_lowest_trusted(settings.cutoff_mv, measured, edit rounded)
  }

  lowest
}

// A survey passes over stray readings, so the lowest of the others has to keep its place too. This
// only moves voltages toward what was measured, so they stay within their limits.
fn restore_lowest_trusted(cutoff_mv: u16, measured: [u16?], edit rounded: [u16?]) {
  require rounded.size == measured.size
  proved require every cell, voltage in measured {
    (rounded[cell] is none) == (voltage is none)
      and reads_stray(rounded[cell], cutoff_mv) == reads_stray(voltage, cutoff_mv)
  }

  lowest = find_lowest_trusted(measured, cutoff_mv) else return
  if find_lowest_trusted(rounded, cutoff_mv) == lowest { return }

  lowest_mv = min(measured[lowest] else never, rounded[lowest] else never)
  rounded[lowest] = lowest_mv
  for cell, edit voltage in rounded {
    floor = floor_of(cell, lowest, lowest_mv)
    if voltage is some(mv) and mv < floor and not is_stray(mv, cutoff_mv) { voltage = u16(floor) }
  }
}

// Returns the least voltage that a cell can have without taking the lowest one's place.
pub fn floor_of(cell: Int, lowest: Int, lowest_mv: u16) -> Int {
  Int(lowest_mv) + Int(cell < lowest)
}

fn least(voltages: [u16?]) -> Int {
  claim 0 <= result <= above_any_voltage
  claim every voltage in voltages {
    if voltage is some(mv) { result <= mv }
  }

  var least_mv = above_any_voltage
  for voltage in voltages { least_mv = min(least_mv, or_above_any(voltage)) }
  least_mv
}

// Returns the voltages that are within the error limit, and on the same side of the cutoff. They're
// stray only if this one is.
inline fn allowed(settings: Settings, mv: u16, is_competing: Bool) -> Window {
  cutoff = settings.cutoff_mv
  is_fine = is_competing | (mv <= Int(cutoff) + settings.near_cutoff_mv)
  error = if is_fine { settings.fine_limit_mv() } else { settings.max_error_mv }
  low = mv.saturating_sub(error)
  high = mv.saturating_add(error)
  if mv > cutoff {
    Window { low: max(low, cutoff + 1), high }
  } else if mv < cutoff {
    trusted = least_trusted_mv(cutoff)
    if mv < trusted {
      Window { low, high: min(high, trusted - 1) }
    } else {
      Window { low: max(low, trusted), high: min(high, cutoff - 1) }
    }
  } else {
    Window { low: mv, high: mv }
  }
}

// Whether a log may give `logged` for this sample, going by all of the rules.
pub spec fn keeps_rules(settings: Settings, measured: Sample, logged: Sample) -> Bool {
  opaque

  logged.time == measured.time
    and 2 * (Int(logged.current_ma) - measured.current_ma).abs() <= settings.current_step_ma
    and logged.voltages_mv.size == measured.voltages_mv.size
    and (any lowest: Size? {
      names_lowest(measured.voltages_mv, lowest) and names_lowest(logged.voltages_mv, lowest)
    })
    and share_lowest_trusted(measured.voltages_mv, logged.voltages_mv, settings.cutoff_mv)
    and every cell, voltage in logged.voltages_mv {
      is_faithful(settings, measured.voltages_mv, cell, voltage)
    }
}

// Whether the same cell is the lowest in both, apart from stray readings.
spec fn share_lowest_trusted(measured: [u16?], logged: [u16?], cutoff_mv: u16) -> Bool {
  any lowest: Size? {
    names_lowest(trusted_of(measured, cutoff_mv), lowest)
      and names_lowest(trusted_of(logged, cutoff_mv), lowest)
  }
}

// Voltages that aren't rounded keep the rules too.
pub proof fn exact_keeps_rules(settings: Settings, measured: Sample, logged: Sample) {
  require logged.time == measured.time, logged.voltages_mv == measured.voltages_mv
  require 2 * (Int(logged.current_ma) - measured.current_ma).abs() <= settings.current_step_ma
  claim keeps_rules(settings, measured, logged)

  prove names_lowest(measured.voltages_mv, find_lowest(measured.voltages_mv))
  prove names_lowest(
    trusted_of(measured.voltages_mv, settings.cutoff_mv),
    find_lowest_trusted(measured.voltages_mv, settings.cutoff_mv),
  )
}

// Whether `logged` has each of these samples once, in order, and keeps the rules for each.
pub spec fn all_keep_rules(settings: Settings, measured: [Sample], logged: [Sample]) -> Bool {
  logged.size == measured.size
    and every at in 0..measured.size { keeps_rules(settings, measured[at], logged[at]) }
}

// Whether a log may give this voltage for a cell, going by every rule but that of the lowest cell.
pub spec fn is_faithful(settings: Settings, measured: [u16?], cell: Int, logged: u16?) -> Bool {
  if not (0 <= cell < measured.size) { return false }
  real = measured[cell] else return logged is none
  mv = logged else return false
  error = max(Int(mv) - real, Int(real) - mv)
  is_near_cutoff = real <= settings.cutoff_mv + settings.near_cutoff_mv

  (mv < settings.cutoff_mv) == (real < settings.cutoff_mv)
    and (mv > settings.cutoff_mv) == (real > settings.cutoff_mv)
    and reads_stray(mv, settings.cutoff_mv) == reads_stray(real, settings.cutoff_mv)
    and error <= settings.max_error_mv
    and if is_near_cutoff or competes(settings, measured, cell) { error <= settings.fine_error_mv }
}

// Whether a cell is one of two or more that no other is below by more than the contest's margin.
spec fn competes(settings: Settings, measured: [u16?], cell: Int) -> Bool {
  is_near_bottom(settings, measured, cell) and any rival in 0..measured.size {
    rival != cell and is_near_bottom(settings, measured, rival)
  }
}

spec fn is_near_bottom(settings: Settings, measured: [u16?], cell: Int) -> Bool {
  0 <= cell < measured.size and measured[cell] is some(mv) and every voltage in measured {
    if voltage is some(other_mv) { mv <= other_mv + settings.contest_mv }
  }
}
