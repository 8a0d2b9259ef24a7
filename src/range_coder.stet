// An adaptive binary range coder. It stores a yes or a no in a small fraction of a bit if that's
// the usual answer, which is what lets a whole sample take less than a byte.
//
// Both ends narrow a range of 32-bit numbers, and pass on its top byte once that can't change. No
// carry ever reaches a byte that has been written, so an Encoder can cheaply go back to a mark.

part proofs/range_coder

must not panic

// What's been learned about one question. A yes has `yes` chances in 65,536.
pub data Odds { yes: u16 = 1 << 15, seen: Seen = 0 }

// The first few answers move the odds a long way, and from this many on, each moves them by 1/64.
const settled = 62

pub type Seen = u8 where it <= settled

inline fn Odds.learn(edit self, answer: Bool) {
  rate = (Int(@seen) + 2).bit_width() - 1
  @yes = if answer { @yes + ((0xffff - @yes) >> rate) } else { @yes - (@yes >> rate) }
  if @seen < settled { @seen += 1 }
}

// A number is stored as: whether it's zero, whether it's negative, how many bits its magnitude has
// (by asking "more?" for each), and then all of those bits but the first, at even odds.
pub data NumberOdds {
  is_zero: Odds = Odds {},
  is_negative: Odds = Odds {},
  is_wider: [Odds; learned_widths] = [Odds {}; learned_widths],
}

// Wider numbers share the odds of this width.
const learned_widths = 16

const even: u16 = 1 << 15

// Between answers, the two ends differ in their top bytes, so there's room for a yes and a no.
type Range { low: u32 = 0, high: u32 = 0xffff_ffff } where low < high

// Returns the last number that means yes.
inline fn Range.split(self, yes: u16) -> u32 {
  claim @low <= result < @high

  @low + u32((Int(@high - @low) * Int(yes)) >> 16)
}

// The part of a range that means one answer. It's widened until it's a Range again.
type Part { low: u32, high: u32 } where low <= high

inline fn Range.part(self, split: u32, answer: Bool) -> Part {
  require @low <= split < @high

  Part { low: if answer { @low } else { split + 1 }, high: if answer { split } else { @high } }
}

inline fn Part.has_settled_byte(self) -> Bool { @low >> 24 == @high >> 24 }

// Drops the settled byte.
inline fn Part.widened(self) -> Part {
  require @has_settled_byte()
  claim result.room_to_grow() < @room_to_grow()

  Part { low: (@low & 0xff_ffff) << 8, high: ((@high & 0xff_ffff) << 8) + 0xff }
}

spec fn Part.room_to_grow(self) -> Int { 0xffff_ffff - (@high - @low) }

inline fn Part.range(self) -> Range {
  require not @has_settled_byte()

  Range { low: @low, high: @high }
}

// Encoder.finish writes this many bytes.
pub const tail_size = 4

// A copy of an Encoder is a mark to go back to, since its output is the caller's.
pub type Encoder { range: Range = Range {}, pub readonly size: Size = 0 }

pub fn Encoder.new() -> Encoder { Encoder {} }

// Whether all that's been encoded, and the tail, fits in an output of this size.
pub fn Encoder.fits(self, output_size: Size) -> Bool { @size <= output_size - tail_size }

pub inline fn Encoder.answer(edit self, edit output: [u8], edit odds: Odds, answer: Bool) {
  claim @follows(output, old self, old output)
  claim every input: [u8] {
    if @leads_to(output, input) {
      (old self).decoder(input).parse_answer(old odds) == (answer, odds, @decoder(input))
    }
  }

  @encode(edit output, odds.yes, answer)
  odds.learn(answer)
}

pub inline fn Encoder.number(edit self, edit output: [u8], edit odds: NumberOdds, number: Int) {
  claim @follows(output, old self, old output)
  claim every input: [u8] {
    if @leads_to(output, input) {
      (old self).decoder(input).parse_number(old odds) == (number, odds, @decoder(input))
    }
  }

  @answer(edit output, edit odds.is_zero, number == 0)
  if number != 0 { @nonzero(edit output, edit odds, number) }
}

fn Encoder.nonzero(edit self, edit output: [u8], edit odds: NumberOdds, number: Int) {
  proved require number != 0
  claim @follows(output, old self, old output)
  claim every input: [u8] {
    if @leads_to(output, input) {
      (old self).decoder(input).parse_nonzero(old odds) == (number, odds, @decoder(input))
    }
  }

  @answer(edit output, edit odds.is_negative, number < 0)
  magnitude = u64.wrap(if number < 0 { 0 -% number } else { number })
  width = magnitude.bit_width()
  @width(edit output, edit odds, width)
  @bits(edit output, magnitude, width - 1)
}

inline fn Encoder.width(edit self, edit output: [u8], edit odds: NumberOdds, width: Int) {
  require 0 <= width <= 64
  proved require width >= 1
  claim @follows(output, old self, old output)
  claim every input: [u8] {
    if @leads_to(output, input) {
      (old self).decoder(input).parse_width(old odds, 1) == (width, odds, @decoder(input))
    }
  }

  for so_far in 1..min(width + 1, 64) {
    invariant every input: [u8] {
      if @leads_to(output, input) {
        (old self).decoder(input).parse_width(old odds, 1)
          == if so_far <= width {
            @decoder(input).parse_width(odds, so_far)
          } else {
            (width, odds, @decoder(input))
          }
      }
    }

    @answer(edit output, edit odds.is_wider[min(so_far, learned_widths) - 1], so_far < width)
  }
}

// Stores the bits below a magnitude's first.
inline fn Encoder.bits(edit self, edit output: [u8], magnitude: u64, count: Int) {
  require count < 64
  proved require count >= 0 and magnitude >> count == 1
  claim @follows(output, old self, old output)
  claim every input: [u8] {
    if @leads_to(output, input) {
      (old self).decoder(input).parse_bits(1, count) == (magnitude, @decoder(input))
    }
  }

  for bit in reverse 0..count {
    invariant every input: [u8] {
      if @leads_to(output, input) {
        (old self).decoder(input).parse_bits(1, count)
          == @decoder(input).parse_bits(magnitude >> bit, bit)
      }
    }

    prove ((magnitude >> (bit + 1)) <<% 1) | u64((magnitude >> bit) & 1 == 1)
      == magnitude >> bit by bits
    @encode(edit output, even, (magnitude >> bit) & 1 == 1)
  }
}

// Writes the tail, and returns the size of the whole output.
pub fn Encoder.finish(self, edit output: [u8]) -> Size {
  require @fits(output.size)
  claim result == @size + tail_size
  claim @follows(output, self, old output) and @leads_to(output, output[..result])

  output.store_be32(@size, @range.low)
  @size + tail_size
}

// Once the output is full, bytes are dropped and `fits` is false.
inline fn Encoder.encode(edit self, edit output: [u8], yes: u16, answer: Bool) {
  claim @follows(output, old self, old output)
  claim every input: [u8] {
    if @leads_to(output, input) {
      (old self).decoder(input).parse_at_odds(yes) == (answer, @decoder(input))
    }
  }

  var kept = @range.part(@range.split(yes), answer)
  spec first_kept = kept
  while kept.has_settled_byte() {
    invariant every input: [u8] {
      if fits_part(@size, kept, output, input) {
        fits_part(old @size, first_kept, old output, input)
          and (old self).decoder(input).past_settled_bytes(first_kept)
            == @decoder(input).past_settled_bytes(kept)
      }
    }

    decreases kept.room_to_grow()

    prove every input: [u8] { @keeps_step(kept, input) } by {
      decoder_keeps_step(self, kept, input)
    }

    if @size < output.size {
      output[@size] = u8(kept.low >> 24)
      @size += 1
    }

    kept = kept.widened()
  }

  @range = kept.range()
}

// Any bytes decode to something, so the caller checks what it gets, and that `is_at_end` in time.
pub type Decoder { input: [u8], range: Range, code: u32, position: Size }

pub fn Decoder.new(input: [u8]) -> Decoder {
  require input.size >= tail_size
  claim result == Encoder.new().decoder(input)

  Decoder { input, range: Range {}, code: input.load_be32(0), position: tail_size }
}

pub fn Decoder.is_at_end(self) -> Bool { @position == @input.size }

// Whether it has needed more bytes than there are.
pub fn Decoder.has_run_out(self) -> Bool { @position > @input.size }

pub inline fn Decoder.answer(edit self, edit odds: Odds) -> Bool {
  claim (old self).parse_answer(old odds) == (result, odds, self)

  answer = @decode(odds.yes)
  odds.learn(answer)
  answer
}

pub inline fn Decoder.number(edit self, edit odds: NumberOdds) -> Int {
  claim (old self).parse_number(old odds) == (result, odds, self)

  if @answer(edit odds.is_zero) { 0 } else { @nonzero(edit odds) }
}

fn Decoder.nonzero(edit self, edit odds: NumberOdds) -> Int {
  claim (old self).parse_nonzero(old odds) == (result, odds, self)

  is_negative = @answer(edit odds.is_negative)
  var width = 1
  spec parsed_width = @parse_width(odds, 1)
  while width < 64 and @answer(edit odds.is_wider[min(width, learned_widths) - 1]) {
    invariant width >= 1 and @parse_width(odds, width) == parsed_width

    width += 1
  }

  var magnitude = u64(1)
  spec parsed_bits = @parse_bits(1, width - 1)
  for so_far in 1..width {
    invariant @parse_bits(magnitude, width - so_far) == parsed_bits

    magnitude = (magnitude <<% 1) | u64(@decode(even))
  }

  if is_negative { 0 -% Int.wrap(magnitude) } else { Int.wrap(magnitude) }
}

inline fn Decoder.decode(edit self, yes: u16) -> Bool {
  claim (old self).parse_at_odds(yes) == (result, self)

  split = @range.split(yes)
  answer = @code <= split
  var kept = @range.part(split, answer)
  while kept.has_settled_byte() {
    invariant @past_settled_bytes(kept) == (old self).parse_at_odds(yes).1
    decreases kept.room_to_grow()

    @take_byte()
    kept = kept.widened()
  }

  @range = kept.range()
  answer
}

inline fn Decoder.take_byte(edit self) {
  @code = @code <<% 8
  if @position < @input.size { @code |= u32(@input[@position]) }
  if @position <= @input.size { @position += 1 }
}
