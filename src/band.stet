// Tells a load from the noise of the current's sensor. A small change could be either, so this
// keeps the band that the current has lately been in. Noise stays inside a band of a fixed width,
// and a load that keeps rising or falling leaves it, however gently. This is part of the format.

must not panic

// A sensor may be this far out, in either direction.
pub const noise_ma = 250

const widest_ma = 2 * noise_ma

// Each edge closes in by this much at each sample, so that the end of a ride is soon forgotten.
const closing_ma = 8

pub type Band { low_ma: i32, high_ma: i32 }

pub fn Band.at(current_ma: i32) -> Band { Band { low_ma: current_ma, high_ma: current_ma } }

// Moves on from one sample's current to the next's, and returns whether the load has changed.
pub inline fn Band.follow(edit self, last_ma: i32, current_ma: i32) -> Bool {
  (now, least, most) = (Int(current_ma), Int(current_ma) - widest_ma, Int(current_ma) + widest_ma)
  if not (least <= last_ma <= most) {
    self = Band.at(current_ma)
    return true
  }

  has_left = @low_ma < least or @high_ma > most
  @low_ma = i32((Int(@low_ma) + closing_ma).clamp(least, now))
  @high_ma = i32((Int(@high_ma) - closing_ma).clamp(now, most))
  has_left
}
