// Predicts each cell's voltage from the current:
//
//   voltage = the pack's level + the cell's offset - the cell's sag * current
//
// What the cells do together, such as running down or recovering after a hill, is stored once for
// each sample, as a shift of the level. Offsets and sags aren't stored with samples at all. The
// writer and the reader both learn them from the rounded voltages, so any change to the arithmetic
// here is a change to the format.
//
// A cell is only followed from one trusted reading to the next. A missing or stray reading teaches
// nothing, and the first trusted one after it only says where the cell now is. The versions that
// don't watch wires follow every cell, whatever it reads.

import ./band { Band, is_near }
import ./sample { Sample }
import ./stray { is_stray, reads_trusted }
import ./version {
  Version, ignores_noise, latest_version, rounds_sags, telling_current_ma, watches_wires,
}

must not panic

// A level or an offset is in 1/256 mV.
const per_mv = 256

// A sag is in 2^-23 ohms, and a page's header rounds it to 16 bits.
const sag_bits = 23

type Sag = i32 where -(1 << sag_bits) <= it < 1 << sag_bits

// A shift is in mV.
pub type Shift = Int where -0xffff <= it <= 0xffff

// Larger surprises teach a sag no more than these do, so that a glitch can't ruin it.
const largest_lesson_mv = 64
const largest_shared_lesson_mv = 256

// What's been learned about a cell.
pub data Fit {
  // How far it rests above the average of the connected cells.
  offset_mv: Int,
  // How far it drops under load, in microvolts for each ampere.
  sag_micro_ohms: Int,
}

// What a cell's sense wire gave at a sample.
type Wire = trusted | missing | stray

inline fn wire_of(voltage: u16?, cutoff_mv: u16) -> Wire {
  if voltage is none { :missing } else if is_stray(voltage, cutoff_mv) { :stray } else { :trusted }
}

// The sag is in the top 24 bits of its field, and the latest Wire is in the rest. So a cell takes
// just 8 bytes of a logger's memory, and loops over cells can use vectors.
type Cell { offset: i32 = 0, sag_and_wire: i32 = 0 }

pub type Model {
  pub readonly version: Version,
  pub readonly cutoff_mv: u16,
  level: i32,
  pub readonly cells: List<Cell>,
  usual_ma: i32,
  last_ma: i32,
  recent: Band,
}

pub fn Model.new(cell_count: Size, cutoff_mv: u16, version: Version = latest_version) -> Model {
  claim result.cells.size == cell_count
  claim result.version == version and result.cutoff_mv == cutoff_mv

  cells = List.filled(cell_count, Cell {})
  Model { version, cutoff_mv, level: 0, cells, usual_ma: 0, last_ma: 0, recent: Band.at(0) }
}

pub fn Model.stored_sag(self, cell: Size) -> i16 {
  require cell < @cells.size

  // Each page starts from this, so an error that leaned one way would add up from page to page.
  claim every other: i16 {
    (result * 256 - @cells[cell].sag()).abs() <= (other * 256 - @cells[cell].sag()).abs()
  }

  @cells[cell].stored_sag()
}

// Forgets all but what a page's header has, which is one sample and each cell's sag.
pub inline fn Model.start_page(edit self, first: Sample, stored_sag: fn(Size) -> i16) {
  require first.voltages_mv.size == @cells.size, @cells.size <= 255
  claim self == Model.starting(
    old @version,
    old @cutoff_mv,
    first.current_ma,
    first.voltages_mv,
    @stored_sags(),
  )
  claim @cells.size == old @cells.size
  claim every cell in 0..@cells.size { @stored_sag(cell) == stored_sag(cell) }
  claim every cell, voltage in first.voltages_mv {
    @has_trusted(cell) == reads_trusted(voltage, @cutoff_mv)
  }

  (@level, @usual_ma, @last_ma) = (0, first.current_ma, first.current_ma)
  @recent = Band.at(first.current_ma)
  var has_level = false
  for cell, voltage in first.voltages_mv {
    invariant has_level == first.voltages_mv[..cell].any(each => each is not none)
    invariant if first.voltages_mv[..cell].find_where(each => each is not none) is some(at) {
      @level == starting_level(first.current_ma, first.voltages_mv[at], @stored_sag(at))
    } else {
      @level == 0
    }

    invariant every done in 0..cell {
      @stored_sag(done) == stored_sag(done)
        and @cells[done]
          == starting_cell(first.current_ma, first.voltages_mv[done], @stored_sag(done), @level)
            .with_wire(wire_of(first.voltages_mv[done], @cutoff_mv))
    }

    var fresh = Cell.new(stored_sag(cell)).with_wire(wire_of(voltage, @cutoff_mv))
    if voltage is some(mv) {
      if not has_level {
        (@level, has_level) = (saturate(fresh.at_rest(mv, first.current_ma)), true)
      }

      fresh.move_to(mv, first.current_ma, @level)
    }

    @cells[cell] = fresh
  }
}

pub spec fn Model.stored_sags(self) -> [i16] { @cells.map(cell => cell.stored_sag()) }

// The model that a page starts with, which owes nothing to the one before it.
pub spec fn Model.starting(
  version: Version,
  cutoff_mv: u16,
  current_ma: i32,
  voltages: [u16?],
  sags: [i16],
) -> Model {
  opaque

  require sags.size == voltages.size, voltages.size <= 255
  claim result.cells.size == voltages.size
  claim result.version == version and result.cutoff_mv == cutoff_mv

  level = if voltages.find_where(voltage => voltage is not none) is some(at) {
    starting_level(current_ma, voltages[at], sags[at])
  } else {
    i32(0)
  }

  cells = range_list(0, sags.size).map(at => {
    starting_cell(current_ma, voltages[at], sags[at], level)
      .with_wire(wire_of(voltages[at], cutoff_mv))
  })

  recent = Band.at(current_ma)
  Model { version, cutoff_mv, level, cells, usual_ma: current_ma, last_ma: current_ma, recent }
}

spec fn starting_level(current_ma: i32, voltage: u16?, stored_sag: i16) -> i32 {
  starting_cell(current_ma, voltage, stored_sag, 0).offset
}

spec fn starting_cell(current_ma: i32, voltage: u16?, stored_sag: i16, level: i32) -> Cell {
  cell = Cell.new(stored_sag)
  mv = voltage else return cell
  Cell { ..cell, offset: saturate(cell.at_rest(mv, current_ma) - level) }
}

// Returns how far the followed cells have moved together from what the model expects. If there are
// none, it goes by those that have just been reconnected, which only saves room.
pub fn Model.shared_shift(self, current_ma: i32, measured: [u16?]) -> Shift {
  require measured.size == @cells.size, measured.size <= 255

  @shift_among(:trusted, current_ma, measured)
    else @shift_among(:missing, current_ma, measured)
    else 0
}

// The same, for the cells that have a trusted reading, and last had this. The two most extreme are
// left out, so that one bad sensor doesn't drag the rest along.
inline fn Model.shift_among(self, before: Wire, current_ma: i32, measured: [u16?]) -> Shift? {
  require measured.size == @cells.size, measured.size <= 255

  var total = 0, count = 0, least = 0xffff, most = -0xffff
  for cell, voltage in measured {
    invariant 0 <= count <= cell and -0xffff * count <= total <= 0xffff * count
    invariant if count == 0 { least == 0xffff and most == -0xffff }
    invariant if count == 1 { least == total and most == total }
    invariant if count > 1 { (total - least - most).abs() <= 0xffff * (count - 2) }

    mv = voltage else continue
    if not @cells[cell].had(before) or is_stray(mv, @cutoff_mv) { continue }
    miss = Int(mv) - @cells[cell].voltage(@level, current_ma)
    (total, count, least, most) = (total + miss, count + 1, min(least, miss), max(most, miss))
  }

  if count > 2 {
    (total - least - most) / (count - 2)
  } else if count > 0 {
    total / count
  } else {
    none
  }
}

pub fn Model.predict(self, current_ma: i32, shift: Shift, edit predicted: [u16]) {
  require predicted.size == @cells.size
  claim predicted == @predictions(current_ma, shift)

  level = saturate(@level + shift * per_mv)
  for cell, edit mv in predicted { mv = @prediction(@cells[cell], level, current_ma) }
}

// A stray reading is expected to stay where it was, whatever the pack does.
inline fn Model.prediction(self, cell: Cell, level: i32, current_ma: i32) -> u16 {
  stays = watches_wires(@version) and cell.had(:stray)
  cell.voltage(if stays { @level } else { level }, if stays { @last_ma } else { current_ma })
}

pub spec fn Model.predictions(self, current_ma: i32, shift: Shift) -> [u16] {
  opaque

  claim result.size == @cells.size

  @cells.map(cell => @prediction(cell, saturate(@level + shift * per_mv), current_ma))
}

// How many more samples near this steady current could still change a sag.
pub spec fn Model.settling(self, steady_ma: Int) -> Int { @recent.settling(@last_ma, steady_ma) }

pub spec fn Model.is_jump_to(self, current_ma: i32) -> Bool {
  (Int(current_ma) - @last_ma).abs() > 500
}

// Whether a cell's latest reading was trusted.
pub spec fn Model.has_trusted(self, cell: Int) -> Bool {
  0 <= cell < @cells.size and @cells[cell].had(:trusted)
}

// Moves on past a sample. Its voltages are the rounded ones, which the reader has too.
pub fn Model.learn(edit self, current_ma: i32, shift: Shift, predicted: [u16], logged: [u16?]) {
  require predicted.size == @cells.size, logged.size == @cells.size
  claim @cells.size == old @cells.size
  claim never panics
  claim terminates

  // Standing still doesn't change a sag.
  claim every steady_ma: Int {
    if ignores_noise(@version)
        and is_near(current_ma, steady_ma)
        and (old self).settling(steady_ma) == 0 {
      every cell in 0..@cells.size { @cells[cell].sag() == (old @cells)[cell].sag() }
    }
  }

  // A sag changes only from one trusted reading to the next.
  claim if watches_wires(@version) {
    every cell, voltage in logged {
      @has_trusted(cell) == reads_trusted(voltage, @cutoff_mv)
        and (@cells[cell].sag() == (old @cells)[cell].sag()
          or (@has_trusted(cell) and (old self).has_trusted(cell)))
    }
  }

  // Noise in the current moves no voltage, so to learn from it would fade the sags to nothing.
  teaches = @recent.follow(@last_ma, current_ma) or not ignores_noise(@version)
  shared_change = if teaches { @shared_sag_change(current_ma, shift) } else { 0 }
  @level = saturate(@level + shift * per_mv)

  for cell, voltage in logged {
    edit learner = @cells[cell]
    is_followed = learner.is_followed_to(voltage, @cutoff_mv)

    // Most cells have nothing to learn, and it's quicker to see that first.
    if is_followed and voltage == predicted[cell] and shared_change == 0 { continue }

    if not is_followed {
      learner = learner.with_wire(wire_of(voltage, @cutoff_mv))
      if watches_wires(@version) {
        if voltage is some(mv) { learner.move_to(mv, current_ma, @level) }
        continue
      }
    }

    if voltage is some(mv) and mv != predicted[cell] {
      sag_gain = if teaches { gain(@version, Int(current_ma) - @usual_ma) } else { 0 }
      learner.correct(Int(mv) - predicted[cell], sag_gain, @usual_ma)
    }

    if shared_change != 0 { learner.take_shared_sag(shared_change, current_ma) }
  }

  @usual_ma = i32((Int(@usual_ma) * 15 + current_ma) / 16)
  @last_ma = current_ma
}

// A shift that came with a change of current is partly sag that the followed cells share.
inline fn Model.shared_sag_change(self, current_ma: i32, shift: Shift) -> Int {
  if shift == 0 { return 0 }  // This only saves a division.
  lesson = shift.clamp(-largest_shared_lesson_mv, largest_shared_lesson_mv)
  -lesson * gain(@version, Int(current_ma) - @last_ma) / 2
}

// The model after `learn`. A proof only needs both ends of a log to learn the same.
pub spec fn Model.learned(
  self,
  current_ma: i32,
  shift: Shift,
  predicted: [u16],
  logged: [u16?],
) -> Model {
  opaque

  require predicted.size == @cells.size, logged.size == @cells.size
  claim result.cells.size == @cells.size

  var next = self
  next.learn(current_ma, shift, predicted, logged)
  next
}

// Returns none for a cell that's missing from these voltages, or that the pack doesn't have.
pub fn Model.fit(self, cell: Int, voltages: [u16?]) -> Fit? {
  require voltages.size == @cells.size, voltages.size <= 255

  if not (0 <= cell < voltages.size) or voltages[cell] is none { return none }
  var total = Int(@cells[cell].offset), count = 1
  for other, voltage in voltages {
    if other != cell and voltage is not none {
      (total, count) = (total + @cells[other].offset, count + 1)
    }
  }

  sag = if rounds_sags(@version) { Int(@stored_sag(cell)) * 256 } else { Int(@cells[cell].sag()) }
  Fit {
    offset_mv: (@cells[cell].offset - total / count + per_mv / 2).floor_div(per_mv),
    sag_micro_ohms: (sag * 1_000_000) >> sag_bits,
  }
}

inline fn Cell.new(stored_sag: i16) -> Cell { Cell { sag_and_wire: i32(stored_sag) * 65_536 } }

inline fn Cell.voltage(self, level: i32, current_ma: i32) -> u16 {
  u16(((Int(level) + @offset - drop(@sag(), current_ma) + per_mv / 2) >> 8).clamp(0, 0xffff))
}

// Returns where a cell that reads this would be with no load, in 1/256 mV.
inline fn Cell.at_rest(self, mv: u16, current_ma: i32) -> Int {
  Int(mv) * per_mv + drop(@sag(), current_ma)
}

inline fn Cell.sag(self) -> Sag { @sag_and_wire >> 8 }

inline fn Cell.had(self, wire: Wire) -> Bool { @sag_and_wire & 0xff == i32(Int(wire)) }

// Whether this reading and the cell's last one are both trusted.
inline fn Cell.is_followed_to(self, voltage: u16?, cutoff_mv: u16) -> Bool {
  wire_of(voltage, cutoff_mv) == :trusted and @had(:trusted)
}

inline fn Cell.with_wire(self, wire: Wire) -> Cell {
  Cell { ..self, sag_and_wire: @sag() * 256 + i32(Int(wire)) }
}

inline fn Cell.stored_sag(self) -> i16 { i16(min((@sag() + 128) >> 8, i16.max_value())) }

// Takes a reading as where the cell now is, and leaves its sag alone.
inline fn Cell.move_to(edit self, mv: u16, current_ma: i32, level: i32) {
  @offset = saturate(@at_rest(mv, current_ma) - level)
}

// A cell that misses its prediction corrects its offset, and its sag too if the current is unusual.
// The sag turns about the usual current, where the prediction was already good.
inline fn Cell.correct(edit self, miss_mv: Shift, sag_gain: i32, usual_ma: i32) {
  lesson = miss_mv.clamp(-largest_lesson_mv, largest_lesson_mv)
  turn = @add_sag(-lesson * sag_gain / 2)
  @offset =
    saturate(@offset + (miss_mv - lesson) * per_mv + lesson * per_mv / 4 + drop(turn, usual_ma))
}

// Moves part of a shift into the sag, and leaves the prediction for this current as it is.
inline fn Cell.take_shared_sag(edit self, change: Int, current_ma: i32) {
  require -(1 << 40) <= change <= 1 << 40

  turn = @add_sag(change)
  @offset = saturate(@offset + drop(turn, current_ma))
}

// Returns how much of the change there was room for.
inline fn Cell.add_sag(edit self, change: Int) -> i32 {
  require -(1 << 40) <= change <= 1 << 40

  before = @sag()
  sag = i32((before + change).clamp(-(1 << sag_bits), (1 << sag_bits) - 1))
  @sag_and_wire = sag * 256 + (@sag_and_wire & 0xff)
  sag - before
}

// Returns the voltage that this sag loses at this current, in 1/256 mV.
inline fn drop(sag: i32, current_ma: i32) -> Int { (Int(sag) * Int(current_ma)) >> (sag_bits - 8) }

// Returns the sag that would explain 1 mV over this change of current, or less for a small change.
fn gain(version: Version, change_ma: Int) -> i32 {
  change = change_ma.clamp(-(1 << 24), 1 << 24)
  telling = Int(telling_current_ma(version))
  i32(change * (1 << sag_bits) / (change.abs() * change.abs() + telling * telling))
}

// Input that no battery could give may push the model to its limits. Then it only predicts badly.
inline fn saturate(value: Int) -> i32 { i32(value.clamp(-(1 << 31), (1 << 31) - 1)) }
