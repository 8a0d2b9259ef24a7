// Tells a load from the noise of the current's sensor. A small change could be either, so this
// keeps the band that the current has lately been in. Noise stays inside a band of a fixed width,
// and a load that keeps rising or falling leaves it, even in small steps. Any change to the
// arithmetic here is a change to the format.

must not panic

// A sensor may be this far out, in either direction.
const noise_ma = 250

const widest_ma = 2 * noise_ma

// Each edge closes in by this much at each sample, so that the end of a ride is soon forgotten. A
// load that changes more slowly than this never leaves the band.
const closing_ma = 8

pub type Band { low_ma: i32, high_ma: i32 }

pub fn Band.at(current_ma: i32) -> Band { Band { low_ma: current_ma, high_ma: current_ma } }

// What callers are promised counts as standing still. It mustn't follow the limits above.
pub spec fn is_near(current_ma: Int, steady_ma: Int) -> Bool {
  (current_ma - steady_ma).abs() <= 250
}

// How many more samples near this steady current could still be taken for a change of load.
pub spec fn Band.settling(self, last_ma: i32, steady_ma: Int) -> Int {
  overhang_ma = max(0, max(@high_ma - steady_ma, steady_ma - @low_ma) - noise_ma)
  if is_near(last_ma, steady_ma) and overhang_ma <= widest_ma {
    overhang_ma.ceil_div(closing_ma)
  } else {
    64
  }
}

// Moves on from one sample's current to the next's, and returns whether the load has changed.
pub inline fn Band.follow(edit self, last_ma: i32, current_ma: i32) -> Bool {
  spec is_sudden = (Int(current_ma) - last_ma).abs() > 500

  claim if is_sudden { result }
  claim every steady_ma: Int {
    if is_near(current_ma, steady_ma) {
      before = (old self).settling(last_ma, steady_ma)
      after = @settling(current_ma, steady_ma)
      if before == 0 {
        not result and after == 0
      } else if is_sudden {
        after == 0
      } else {
        after < before
      }
    }
  }

  (now, least, most) = (Int(current_ma), Int(current_ma) - widest_ma, Int(current_ma) + widest_ma)
  if not (least <= last_ma <= most) {
    self = Band.at(current_ma)
    return true
  }

  has_left = @low_ma < least or @high_ma > most
  @low_ma = i32((Int(@low_ma) + closing_ma).clamp(least, now))
  @high_ma = i32((Int(@high_ma) - closing_ma).clamp(now, most))
  has_left
}
