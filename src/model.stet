// Predicts each cell's voltage from the current:
//
//   voltage = the pack's level + the cell's offset - the cell's sag * current
//
// What the cells do together, such as running down or recovering after a hill, is stored once for
// each sample, as a shift of the level. Offsets and sags aren't stored with samples at all. The
// writer and the reader both learn them from the rounded voltages, so any change to the arithmetic
// here is a change to the format.
//
// A cell is only followed from one trusted reading to the next. A missing or stray reading teaches
// nothing, and the first trusted one after it only says where the cell now is.

import ./band { Band, is_near }
import ./sample { Sample }
import ./stray { is_stray, reads_trusted }
import ./version { Version, latest_version }

must not panic

// A level or an offset is in 1/256 mV.
const per_mv = 256

// A sag is in 2^-23 ohms, and a page's header rounds it to 16 bits.
const sag_bits = 23

type Sag = i32 where -(1 << sag_bits) <= it < 1 << sag_bits

// A shift is in mV.
pub type Shift = Int where -0xffff <= it <= 0xffff

// Larger surprises teach a sag no more than these do, so that a glitch can't ruin it.
const largest_lesson_mv = 64
const largest_shared_lesson_mv = 256

// A change of current that's much smaller than this says little about a sag. Version 2 learns
// from fewer samples, so it makes more of each.
table telling_current_ma(version: Version) -> u16 {
  1    => 8192
  else => 6144
}

// What's been learned about a cell.
pub data Fit {
  // How far it rests above the average of the connected cells.
  offset_mv: Int,
  // How far it drops under load, in microvolts for each ampere.
  sag_micro_ohms: Int,
}

// What a cell's sense wire gave at a sample.
type Wire = trusted | missing | stray

// Before version 3, every reading was treated alike.
inline fn wire_of(version: Version, cutoff_mv: u16, voltage: u16?) -> Wire {
  if version < 3 { return :trusted }
  if voltage is none { :missing } else if is_stray(voltage, cutoff_mv) { :stray } else { :trusted }
}

// The sag is in the top 24 bits of its field, and the latest Wire is in the rest. So a cell takes
// just 8 bytes of a logger's memory, and loops over cells can use vectors.
type Cell { offset: i32 = 0, sag_and_wire: i32 = 0 }

pub type Model {
  pub readonly version: Version,
  pub readonly cutoff_mv: u16,
  level: i32,
  pub readonly cells: List<Cell>,
  usual_ma: i32,
  last_ma: i32,
  recent: Band,
}

pub fn Model.new(cell_count: Size, cutoff_mv: u16, version: Version = latest_version) -> Model {
  claim result.cells.size == cell_count
  claim result.version == version and result.cutoff_mv == cutoff_mv

  cells = List.filled(cell_count, Cell {})
  Model { version, cutoff_mv, level: 0, cells, usual_ma: 0, last_ma: 0, recent: Band.at(0) }
}

pub fn Model.stored_sag(self, cell: Size) -> i16 {
  require cell < @cells.size

  // Each page starts from this, so an error that leaned one way would add up from page to page.
  claim every other: i16 {
    (result * 256 - @cells[cell].sag()).abs() <= (other * 256 - @cells[cell].sag()).abs()
  }

  @cells[cell].stored_sag()
}

// Forgets all but what a page's header has, which is one sample and each cell's sag.
pub inline fn Model.start_page(edit self, first: Sample, stored_sag: fn(Size) -> i16) {
  require first.voltages_mv.size == @cells.size, @cells.size <= 255
  claim self == Model.starting(
    old @version,
    old @cutoff_mv,
    first.current_ma,
    first.voltages_mv,
    @stored_sags(),
  )
  claim @cells.size == old @cells.size
  claim every cell in 0..@cells.size { @stored_sag(cell) == stored_sag(cell) }
  claim if @version > 2 {
    every cell, voltage in first.voltages_mv {
      @has_trusted(cell) == reads_trusted(voltage, @cutoff_mv)
    }
  }

  (@level, @usual_ma, @last_ma) = (0, first.current_ma, first.current_ma)
  @recent = Band.at(first.current_ma)
  var has_level = false
  for cell, voltage in first.voltages_mv {
    invariant has_level == first.voltages_mv[..cell].any(each => each is not none)
    invariant if first.voltages_mv[..cell].find_where(each => each is not none) is some(at) {
      @level == starting_level(first.current_ma, first.voltages_mv[at], @stored_sag(at))
    } else {
      @level == 0
    }

    invariant every done in 0..cell {
      @stored_sag(done) == stored_sag(done)
        and @cells[done]
          == starting_cell(first.current_ma, first.voltages_mv[done], @stored_sag(done), @level)
            .with_wire(wire_of(@version, @cutoff_mv, first.voltages_mv[done]))
    }

    @cells[cell] = Cell.new(stored_sag(cell)).with_wire(wire_of(@version, @cutoff_mv, voltage))
    at_rest = @cells[cell].at_rest(voltage else continue, first.current_ma)
    if not has_level { (@level, has_level) = (saturate(at_rest), true) }
    @cells[cell].offset = saturate(at_rest - @level)
  }
}

pub spec fn Model.stored_sags(self) -> [i16] { @cells.map(cell => cell.stored_sag()) }

// The model that a page starts with, which owes nothing to the one before it.
pub spec fn Model.starting(
  version: Version,
  cutoff_mv: u16,
  current_ma: i32,
  voltages: [u16?],
  sags: [i16],
) -> Model {
  opaque

  require sags.size == voltages.size, voltages.size <= 255
  claim result.cells.size == voltages.size
  claim result.version == version and result.cutoff_mv == cutoff_mv

  level = if voltages.find_where(voltage => voltage is not none) is some(at) {
    starting_level(current_ma, voltages[at], sags[at])
  } else {
    i32(0)
  }

  cells = range_list(0, sags.size).map(at => {
    starting_cell(current_ma, voltages[at], sags[at], level)
      .with_wire(wire_of(version, cutoff_mv, voltages[at]))
  })

  recent = Band.at(current_ma)
  Model { version, cutoff_mv, level, cells, usual_ma: current_ma, last_ma: current_ma, recent }
}

spec fn starting_level(current_ma: i32, voltage: u16?, stored_sag: i16) -> i32 {
  starting_cell(current_ma, voltage, stored_sag, 0).offset
}

spec fn starting_cell(current_ma: i32, voltage: u16?, stored_sag: i16, level: i32) -> Cell {
  cell = Cell.new(stored_sag)
  mv = voltage else return cell
  Cell { ..cell, offset: saturate(cell.at_rest(mv, current_ma) - level) }
}

// Returns how far the followed cells have moved together from what the model expects. If there are
// none, it goes by those that have just been reconnected, which only saves room.
pub fn Model.shared_shift(self, current_ma: i32, measured: [u16?]) -> Shift {
  require measured.size == @cells.size, measured.size <= 255

  @shift_among(:trusted, current_ma, measured)
    else @shift_among(:missing, current_ma, measured)
    else 0
}

// The same, for the cells that have a trusted reading, and last had this. The two most extreme are
// left out, so that one bad sensor doesn't drag the rest along.
inline fn Model.shift_among(self, before: Wire, current_ma: i32, measured: [u16?]) -> Shift? {
  require measured.size == @cells.size, measured.size <= 255

  var total = 0, count = 0, least = 0xffff, most = -0xffff
  for cell, voltage in measured {
    invariant 0 <= count <= cell and -0xffff * count <= total <= 0xffff * count
    invariant if count == 0 { least == 0xffff and most == -0xffff }
    invariant if count == 1 { least == total and most == total }
    invariant if count > 1 { (total - least - most).abs() <= 0xffff * (count - 2) }

    mv = voltage else continue
    if not @cells[cell].had(before) or is_stray(mv, @cutoff_mv) { continue }
    miss = Int(mv) - @cells[cell].voltage(@level, current_ma)
    (total, count, least, most) = (total + miss, count + 1, min(least, miss), max(most, miss))
  }

  if count > 2 {
    (total - least - most) / (count - 2)
  } else if count > 0 {
    total / count
  } else {
    none
  }
}

pub fn Model.predict(self, current_ma: i32, shift: Shift, edit predicted: [u16]) {
  require predicted.size == @cells.size
  claim predicted == @predictions(current_ma, shift)

  level = saturate(@level + shift * per_mv)
  for cell, edit mv in predicted { mv = @prediction(@cells[cell], level, current_ma) }
}

// A stray reading is expected to stay where it was, whatever the pack does.
inline fn Model.prediction(self, cell: Cell, level: i32, current_ma: i32) -> u16 {
  stays = cell.had(:stray)
  cell.voltage(if stays { @level } else { level }, if stays { @last_ma } else { current_ma })
}

pub spec fn Model.predictions(self, current_ma: i32, shift: Shift) -> [u16] {
  opaque

  claim result.size == @cells.size

  @cells.map(cell => @prediction(cell, saturate(@level + shift * per_mv), current_ma))
}

// How many more samples near this steady current could still change a sag.
pub spec fn Model.settling(self, steady_ma: Int) -> Int { @recent.settling(@last_ma, steady_ma) }

pub spec fn Model.is_jump_to(self, current_ma: i32) -> Bool {
  (Int(current_ma) - @last_ma).abs() > 500
}

// Whether a cell's latest reading was trusted.
pub spec fn Model.has_trusted(self, cell: Int) -> Bool {
  0 <= cell < @cells.size and @cells[cell].had(:trusted)
}

// Moves on past a sample. Its voltages are the rounded ones, which the reader has too.
pub fn Model.learn(edit self, current_ma: i32, shift: Shift, predicted: [u16], logged: [u16?]) {
  require predicted.size == @cells.size, logged.size == @cells.size
  claim @cells.size == old @cells.size
  claim never panics
  claim terminates

  // Standing still doesn't change a sag.
  claim every steady_ma: Int {
    if @version > 1 and is_near(current_ma, steady_ma) and (old self).settling(steady_ma) == 0 {
      every cell in 0..@cells.size { @cells[cell].sag() == (old @cells)[cell].sag() }
    }
  }

  // A sag changes only from one trusted reading to the next.
  claim if @version > 2 {
    every cell, voltage in logged {
      @has_trusted(cell) == reads_trusted(voltage, @cutoff_mv)
        and (@cells[cell].sag() == (old @cells)[cell].sag()
          or (@has_trusted(cell) and (old self).has_trusted(cell)))
    }
  }

  // Noise in the current moves no voltage, so to learn from it would fade the sags to nothing.
  teaches = @recent.follow(@last_ma, current_ma) or @version == 1

  // A shift that came with a change of current is partly sag that the followed cells share.
  @level = saturate(@level + shift * per_mv)
  shared_lesson = shift.clamp(-largest_shared_lesson_mv, largest_shared_lesson_mv)
  shared_change = if teaches and shift != 0 {
    -shared_lesson * gain(@version, Int(current_ma) - @last_ma) / 2
  } else {
    0
  }

  for cell, voltage in logged {
    edit learner = @cells[cell]
    is_as_expected = voltage is some(mv)
      and mv == predicted[cell]
      and not is_stray(mv, @cutoff_mv)
      and learner.had(:trusted)
    if is_as_expected and shared_change == 0 { continue }  // This only saves time.

    wire = wire_of(@version, @cutoff_mv, voltage)
    if wire != :trusted or not learner.had(:trusted) {
      learner = learner.with_wire(wire)
      if voltage is some(mv) {
        learner.offset = saturate(learner.at_rest(mv, current_ma) - @level)
      }

      continue
    }

    // A cell that misses its prediction corrects its offset, and its sag too if the current is
    // unusual. The sag turns about the usual current, where the prediction was already good.
    if voltage is some(mv) and mv != predicted[cell] {
      miss = Int(mv) - predicted[cell]
      lesson = miss.clamp(-largest_lesson_mv, largest_lesson_mv)
      change = if teaches { -lesson * gain(@version, Int(current_ma) - @usual_ma) / 2 } else { 0 }
      turn = learner.add_sag(change)
      learner.offset = saturate(
        learner.offset + (miss - lesson) * per_mv + lesson * per_mv / 4 + drop(turn, @usual_ma)
      )
    }

    // Moving the shared part into the sag leaves the prediction for this current as it is.
    if shared_change != 0 {
      turn = learner.add_sag(shared_change)
      learner.offset = saturate(learner.offset + drop(turn, current_ma))
    }
  }

  @usual_ma = i32((Int(@usual_ma) * 15 + current_ma) / 16)
  @last_ma = current_ma
}

// The model after `learn`. A proof only needs both ends of a log to learn the same.
pub spec fn Model.learned(
  self,
  current_ma: i32,
  shift: Shift,
  predicted: [u16],
  logged: [u16?],
) -> Model {
  opaque

  require predicted.size == @cells.size, logged.size == @cells.size
  claim result.cells.size == @cells.size

  var next = self
  next.learn(current_ma, shift, predicted, logged)
  next
}

// Returns none for a cell that's missing from these voltages, or that the pack doesn't have.
pub fn Model.fit(self, cell: Int, voltages: [u16?]) -> Fit? {
  require voltages.size == @cells.size, voltages.size <= 255

  if not (0 <= cell < voltages.size) or voltages[cell] is none { return none }
  var total = Int(@cells[cell].offset), count = 1
  for other, voltage in voltages {
    if other != cell and voltage is not none {
      (total, count) = (total + @cells[other].offset, count + 1)
    }
  }

  // This leaves out what a header would round away, so that the end of a page doesn't change it.
  sag = if @version == 1 { Int(@cells[cell].sag()) } else { Int(@stored_sag(cell)) * 256 }
  Fit {
    offset_mv: (@cells[cell].offset - total / count + per_mv / 2).floor_div(per_mv),
    sag_micro_ohms: (sag * 1_000_000) >> sag_bits,
  }
}

inline fn Cell.new(stored_sag: i16) -> Cell { Cell { sag_and_wire: i32(stored_sag) * 65_536 } }

inline fn Cell.voltage(self, level: i32, current_ma: i32) -> u16 {
  u16(((Int(level) + @offset - drop(@sag(), current_ma) + per_mv / 2) >> 8).clamp(0, 0xffff))
}

// Returns where a cell that reads this would be with no load, in 1/256 mV.
inline fn Cell.at_rest(self, mv: u16, current_ma: i32) -> Int {
  Int(mv) * per_mv + drop(@sag(), current_ma)
}

inline fn Cell.sag(self) -> Sag { @sag_and_wire >> 8 }

inline fn Cell.had(self, wire: Wire) -> Bool { @sag_and_wire & 0xff == i32(Int(wire)) }

inline fn Cell.with_wire(self, wire: Wire) -> Cell {
  Cell { ..self, sag_and_wire: @sag() * 256 + i32(Int(wire)) }
}

inline fn Cell.stored_sag(self) -> i16 { i16(min((@sag() + 128) >> 8, i16.max_value())) }

// Returns how much of the change there was room for.
inline fn Cell.add_sag(edit self, change: Int) -> i32 {
  require -(1 << 40) <= change <= 1 << 40

  before = @sag()
  sag = i32((before + change).clamp(-(1 << sag_bits), (1 << sag_bits) - 1))
  @sag_and_wire = sag * 256 + (@sag_and_wire & 0xff)
  sag - before
}

// Returns the voltage that this sag loses at this current, in 1/256 mV.
inline fn drop(sag: i32, current_ma: i32) -> Int { (Int(sag) * Int(current_ma)) >> (sag_bits - 8) }

// Returns the sag that would explain 1 mV over this change of current, or less for a small change.
fn gain(version: Version, change_ma: Int) -> i32 {
  change = change_ma.clamp(-(1 << 24), 1 << 24)
  telling = Int(telling_current_ma(version))
  i32(change * (1 << sag_bits) / (change.abs() * change.abs() + telling * telling))
}

// Input that no battery could give may push the model to its limits. Then it only predicts badly.
inline fn saturate(value: Int) -> i32 { i32(value.clamp(-(1 << 31), (1 << 31) - 1)) }
