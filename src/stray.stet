// A sense wire that bounces reads about 0 mV. A reading is stray if it's below a quarter of the
// cutoff, and is otherwise trusted.

must not panic

pub fn least_trusted_mv(cutoff_mv: u16) -> u16 { cutoff_mv.ceil_div(4) }

// The same rule, for claims.
pub spec fn reads_stray(voltage: u16?, cutoff_mv: u16) -> Bool {
  voltage is some(mv) and 4 * mv < cutoff_mv
}
