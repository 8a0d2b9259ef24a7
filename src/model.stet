// Predicts each cell's voltage from the current:
//
//   voltage = the pack's level + the cell's offset - the cell's sag * current
//
// What the cells do together, such as running down or recovering after a hill, is stored once for
// each sample, as a shift of the level. Offsets and sags aren't stored with samples at all. The
// writer and the reader both learn them from the rounded voltages, so any change to the arithmetic
// here is a change to the format.

import ./band { Band, is_near }
import ./sample { Sample }
import ./version { Version, latest_version }

must not panic

// A level or an offset is in 1/256 mV.
const per_mv = 256

// A sag is in 2^-23 ohms, and a page's header rounds it to 16 bits.
const sag_bits = 23

type Sag = i32 where -(1 << sag_bits) <= it < 1 << sag_bits

// A shift is in mV.
pub type Shift = Int where -0xffff <= it <= 0xffff

// Larger surprises teach a sag no more than these do, so that a glitch can't ruin it.
const largest_lesson_mv = 64
const largest_shared_lesson_mv = 256

// A change of current that's much smaller than this says little about a sag. Version 2 learns
// from fewer samples, so it makes more of each.
table telling_current_ma(version: Version) -> u16 {
  1    => 8192
  else => 6144
}

// What's been learned about a cell.
pub data Fit {
  // How far it rests above the average of the connected cells.
  offset_mv: Int,
  // How far it drops under load, in microvolts for each ampere.
  sag_micro_ohms: Int,
}

type Cell { offset: i32 = 0, sag: Sag = 0 }

pub type Model {
  pub readonly version: Version,
  level: i32,
  pub readonly cells: List<Cell>,
  usual_ma: i32,
  last_ma: i32,
  recent: Band,
}

pub fn Model.new(cell_count: Size, version: Version = latest_version) -> Model {
  claim result.cells.size == cell_count and result.version == version

  cells = List.filled(cell_count, Cell {})
  Model { version, level: 0, cells, usual_ma: 0, last_ma: 0, recent: Band.at(0) }
}

pub fn Model.stored_sag(self, cell: Size) -> i16 {
  require cell < @cells.size

  // Each page starts from this, so an error that leaned one way would add up from page to page.
  claim every other: i16 {
    (result * 256 - @cells[cell].sag).abs() <= (other * 256 - @cells[cell].sag).abs()
  }

  @cells[cell].stored_sag()
}

// Starts again from just what a page's header has, which is one sample and each cell's sag.
pub inline fn Model.restart(edit self, first: Sample, stored_sag: fn(Size) -> i16) {
  require first.voltages_mv.size == @cells.size, @cells.size <= 255
  claim self == Model.starting(old @version, first.current_ma, first.voltages_mv, @stored_sags())
  claim @cells.size == old @cells.size
  claim every cell in 0..@cells.size { @stored_sag(cell) == stored_sag(cell) }

  (@level, @usual_ma, @last_ma) = (0, first.current_ma, first.current_ma)
  @recent = Band.at(first.current_ma)
  var has_level = false
  for cell, voltage in first.voltages_mv {
    invariant has_level == first.voltages_mv[..cell].any(each => each is not none)
    invariant if first.voltages_mv[..cell].find_where(each => each is not none) is some(at) {
      @level == starting_level(first.current_ma, first.voltages_mv[at], @stored_sag(at))
    } else {
      @level == 0
    }

    invariant every done in 0..cell {
      @stored_sag(done) == stored_sag(done)
        and @cells[done]
          == starting_cell(first.current_ma, first.voltages_mv[done], @stored_sag(done), @level)
    }

    sag = i32(Int(stored_sag(cell)) * 256)
    @cells[cell] = Cell { sag }
    mv = voltage else continue
    at_rest = Int(mv) * per_mv + drop(sag, first.current_ma)
    if not has_level { (@level, has_level) = (saturate(at_rest), true) }
    @cells[cell].offset = saturate(at_rest - @level)
  }
}

pub spec fn Model.stored_sags(self) -> [i16] { @cells.map(cell => cell.stored_sag()) }

// The model that a page starts with, which owes nothing to the one before it.
pub spec fn Model.starting(
  version: Version,
  current_ma: i32,
  voltages: [u16?],
  sags: [i16],
) -> Model {
  opaque

  require sags.size == voltages.size, voltages.size <= 255
  claim result.cells.size == voltages.size and result.version == version

  level = if voltages.find_where(voltage => voltage is not none) is some(at) {
    starting_level(current_ma, voltages[at], sags[at])
  } else {
    i32(0)
  }

  cells =
    range_list(0, sags.size).map(at => starting_cell(current_ma, voltages[at], sags[at], level))
  recent = Band.at(current_ma)
  Model { version, level, cells, usual_ma: current_ma, last_ma: current_ma, recent }
}

spec fn starting_level(current_ma: i32, voltage: u16?, stored_sag: i16) -> i32 {
  starting_cell(current_ma, voltage, stored_sag, 0).offset
}

spec fn starting_cell(current_ma: i32, voltage: u16?, stored_sag: i16, level: i32) -> Cell {
  sag = i32(Int(stored_sag) * 256)
  mv = voltage else return Cell { sag }
  Cell { offset: saturate(Int(mv) * per_mv + drop(sag, current_ma) - level), sag }
}

// Returns how far the cells have moved together from what the model expects. The two most extreme
// are left out, so that one bad sensor doesn't drag the rest along.
pub fn Model.shared_shift(self, current_ma: i32, measured: [u16?]) -> Shift {
  require measured.size == @cells.size, measured.size <= 255

  var total = 0, count = 0, least = 0xffff, most = -0xffff
  for cell, voltage in measured {
    invariant 0 <= count <= cell and -0xffff * count <= total <= 0xffff * count
    invariant if count == 0 { least == 0xffff and most == -0xffff }
    invariant if count == 1 { least == total and most == total }
    invariant if count > 1 { (total - least - most).abs() <= 0xffff * (count - 2) }

    mv = voltage else continue
    miss = Int(mv) - @cells[cell].voltage(@level, current_ma)
    (total, count, least, most) = (total + miss, count + 1, min(least, miss), max(most, miss))
  }

  if count > 2 {
    (total - least - most) / (count - 2)
  } else if count > 0 {
    total / count
  } else {
    0
  }
}

pub fn Model.predict(self, current_ma: i32, shift: Shift, edit predicted: [u16]) {
  require predicted.size == @cells.size
  claim predicted == @predictions(current_ma, shift)

  level = saturate(@level + shift * per_mv)
  for cell, edit mv in predicted { mv = @cells[cell].voltage(level, current_ma) }
}

pub spec fn Model.predictions(self, current_ma: i32, shift: Shift) -> [u16] {
  opaque

  claim result.size == @cells.size

  @cells.map(cell => cell.voltage(saturate(@level + shift * per_mv), current_ma))
}

// How many more samples near this steady current could still change a sag.
pub spec fn Model.settling(self, steady_ma: Int) -> Int { @recent.settling(@last_ma, steady_ma) }

pub spec fn Model.is_jump_to(self, current_ma: i32) -> Bool {
  (Int(current_ma) - @last_ma).abs() > 500
}

// Moves on past a sample. Its voltages are the rounded ones, which the reader has too.
pub fn Model.learn(edit self, current_ma: i32, shift: Shift, predicted: [u16], logged: [u16?]) {
  require predicted.size == @cells.size, logged.size == @cells.size
  claim @cells.size == old @cells.size
  claim never panics
  claim terminates

  // Standing still doesn't change a sag.
  claim every steady_ma: Int {
    if @version > 1 and is_near(current_ma, steady_ma) and (old self).settling(steady_ma) == 0 {
      every cell in 0..@cells.size { @cells[cell].sag == (old @cells)[cell].sag }
    }
  }

  // Noise in the current moves no voltage, so to learn from it would fade the sags to nothing.
  teaches = @recent.follow(@last_ma, current_ma) or @version == 1

  // A cell that misses its prediction corrects its offset, and its sag too if the current is
  // unusual. The sag turns about the usual current, where the prediction was already good.
  for cell, voltage in logged {
    mv = voltage else continue
    if mv == predicted[cell] { continue }
    miss = Int(mv) - predicted[cell]
    lesson = miss.clamp(-largest_lesson_mv, largest_lesson_mv)
    change = if teaches { -lesson * gain(@version, Int(current_ma) - @usual_ma) / 2 } else { 0 }
    edit learner = @cells[cell]
    turn = learner.add_sag(change)
    learner.offset = saturate(
      learner.offset + (miss - lesson) * per_mv + lesson * per_mv / 4 + drop(turn, @usual_ma)
    )
  }

  // A shift that came with a change of current is partly sag that every cell shares. Moving that
  // part into the sags leaves the predictions for this current as they are.
  if shift != 0 {
    lesson = shift.clamp(-largest_shared_lesson_mv, largest_shared_lesson_mv)
    change = if teaches { -lesson * gain(@version, Int(current_ma) - @last_ma) / 2 } else { 0 }
    @level = saturate(@level + shift * per_mv)
    if change != 0 {
      for edit learner in @cells {
        turn = learner.add_sag(change)
        learner.offset = saturate(learner.offset + drop(turn, current_ma))
      }
    }
  }

  @usual_ma = i32((Int(@usual_ma) * 15 + current_ma) / 16)
  @last_ma = current_ma
}

// The model after `learn`. A proof only needs both ends of a log to learn the same.
pub spec fn Model.learned(
  self,
  current_ma: i32,
  shift: Shift,
  predicted: [u16],
  logged: [u16?],
) -> Model {
  opaque

  require predicted.size == @cells.size, logged.size == @cells.size
  claim result.cells.size == @cells.size

  var next = self
  next.learn(current_ma, shift, predicted, logged)
  next
}

// Returns none for a cell that's missing from these voltages, or that the pack doesn't have.
pub fn Model.fit(self, cell: Int, voltages: [u16?]) -> Fit? {
  require voltages.size == @cells.size, voltages.size <= 255

  if not (0 <= cell < voltages.size) or voltages[cell] is none { return none }
  var total = Int(@cells[cell].offset), count = 1
  for other, voltage in voltages {
    if other != cell and voltage is not none {
      (total, count) = (total + @cells[other].offset, count + 1)
    }
  }

  // This leaves out what a header would round away, so that the end of a page doesn't change it.
  sag = if @version == 1 { Int(@cells[cell].sag) } else { Int(@stored_sag(cell)) * 256 }
  Fit {
    offset_mv: (@cells[cell].offset - total / count + per_mv / 2).floor_div(per_mv),
    sag_micro_ohms: (sag * 1_000_000) >> sag_bits,
  }
}

inline fn Cell.voltage(self, level: i32, current_ma: i32) -> u16 {
  u16(((Int(level) + @offset - drop(@sag, current_ma) + per_mv / 2) >> 8).clamp(0, 0xffff))
}

inline fn Cell.stored_sag(self) -> i16 { i16(min((@sag + 128) >> 8, i16.max_value())) }

// Returns how much of the change there was room for.
inline fn Cell.add_sag(edit self, change: Int) -> i32 {
  require -(1 << 40) <= change <= 1 << 40

  before = @sag
  @sag = i32((before + change).clamp(-(1 << sag_bits), (1 << sag_bits) - 1))
  @sag - before
}

// Returns the voltage that this sag loses at this current, in 1/256 mV.
inline fn drop(sag: i32, current_ma: i32) -> Int { (Int(sag) * Int(current_ma)) >> (sag_bits - 8) }

// Returns the sag that would explain 1 mV over this change of current, or less for a small change.
fn gain(version: Version, change_ma: Int) -> i32 {
  change = change_ma.clamp(-(1 << 24), 1 << 24)
  telling = Int(telling_current_ma(version))
  i32(change * (1 << sag_bits) / (change.abs() * change.abs() + telling * telling))
}

// Input that no battery could give may push the model to its limits. Then it only predicts badly.
inline fn saturate(value: Int) -> i32 { i32(value.clamp(-(1 << 31), (1 << 31) - 1)) }
