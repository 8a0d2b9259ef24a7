// The versions of the format, and all that differs between them. A reader reads them all, and a
// writer writes the latest.

pub type Version = u8 where 1 <= it <= latest_version

pub const latest_version = 3

// Whether a page's header ends with a mark, which shows copies and holes.
pub inline fn has_marks(version: Version) -> Bool { version >= 2 }

// Whether sags are learned only while the load is changing, and not from noise in the current.
pub inline fn ignores_noise(version: Version) -> Bool { version >= 2 }

// Whether a fit's sag is rounded as a header's is, so that the end of a page doesn't change it.
pub inline fn rounds_sags(version: Version) -> Bool { version >= 2 }

// Whether missing and stray readings are kept out of the sags, and a stray one is expected again.
pub inline fn watches_wires(version: Version) -> Bool { version >= 3 }

// A change of current that's much smaller than this says little about a sag. The versions that
// ignore noise learn from fewer samples, so they make more of each.
pub table telling_current_ma(version: Version) -> u16 {
  1      => 8192
  2 or 3 => 6144
}
