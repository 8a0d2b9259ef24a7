// What bytes mean to the range coder. Each `parse_` function returns what comes next and the
// decoder after it. A Decoder's methods are proved to do just that, and an Encoder's to write bytes
// that parse to what they were given, whatever is encoded afterward.

part of range_coder

// Whether this encoder could go on to finish with `input` as its whole output.
pub spec fn Encoder.leads_to(self, output: [u8], input: [u8]) -> Bool {
  fits_part(@size, Part { low: @range.low, high: @range.high }, output, input)
}

// Whether `input` has the first bytes of `output`, and then a number that's in this part.
spec fn fits_part(size: Size, kept: Part, output: [u8], input: [u8]) -> Bool {
  size + tail_size <= input.size <= output.size
    and (every at in 0..size { input[at] == output[at] })
    and kept.low <= input.load_be32(size) <= kept.high
}

// Whether this encoder has kept what an earlier one wrote, and leads only to what that one led to.
pub spec fn Encoder.follows(self, output: [u8], mark: Encoder, before: [u8]) -> Bool {
  mark.size <= @size
    and output.size == before.size
    and (every at in 0..min(mark.size, output.size) { output[at] == before[at] })
    and every input: [u8] {
      if @leads_to(output, input) { mark.leads_to(before, input) }
    }
}

// The decoder of `input` that has got as far as this encoder has.
pub spec fn Encoder.decoder(self, input: [u8]) -> Decoder {
  if @size + tail_size > input.size {
    return Decoder { input, range: @range, code: 0, position: 0 }
  }

  Decoder { input, range: @range, code: input.load_be32(@size), position: @size + tail_size }
}

pub spec fn Decoder.parse_number(self, odds: NumberOdds) -> (Int, NumberOdds, Decoder) {
  opaque

  claim Int.min_value() <= result.0 <= Int.max_value()

  (answer, is_zero, rest) = @parse_answer(odds.is_zero)
  learned = NumberOdds { ..odds, is_zero }
  if answer { (0, learned, rest) } else { rest.parse_nonzero(learned) }
}

spec fn Decoder.parse_nonzero(self, odds: NumberOdds) -> (Int, NumberOdds, Decoder) {
  opaque

  (answer, is_negative, after_sign) = @parse_answer(odds.is_negative)
  (width, learned, after_width) = after_sign.parse_width(NumberOdds { ..odds, is_negative }, 1)
  (magnitude, rest) = after_width.parse_bits(1, width - 1)
  (if answer { 0 -% Int.wrap(magnitude) } else { Int.wrap(magnitude) }, learned, rest)
}

// Goes on from a width of at least `so_far`.
spec fn Decoder.parse_width(self, odds: NumberOdds, so_far: Int) -> (Int, NumberOdds, Decoder) {
  require so_far >= 1
  decreases 64 - so_far

  if so_far >= 64 { return (so_far, odds, self) }
  at = min(so_far, learned_widths) - 1
  (is_wider, learned, rest) = @parse_answer(odds.is_wider[at])
  var next = odds
  next.is_wider[at] = learned
  if is_wider { rest.parse_width(next, so_far + 1) } else { (so_far, next, rest) }
}

spec fn Decoder.parse_bits(self, so_far: u64, bits_left: Int) -> (u64, Decoder) {
  decreases bits_left

  if bits_left <= 0 { return (so_far, self) }
  (bit, rest) = @parse_at_odds(even)
  rest.parse_bits((so_far <<% 1) | u64(bit), bits_left - 1)
}

pub spec fn Decoder.parse_answer(self, odds: Odds) -> (Bool, Odds, Decoder) {
  opaque

  (answer, rest) = @parse_at_odds(odds.yes)
  var learned = odds
  learned.learn(answer)
  (answer, learned, rest)
}

spec fn Decoder.parse_at_odds(self, yes: u16) -> (Bool, Decoder) {
  opaque

  split = @range.split(yes)
  (@code <= split, @past_settled_bytes(@range.part(split, @code <= split)))
}

spec fn Decoder.past_settled_bytes(self, kept: Part) -> Decoder {
  decreases kept.room_to_grow()

  if not kept.has_settled_byte() { return Decoder { ..self, range: kept.range() } }
  var next = self
  next.take_byte()
  next.past_settled_bytes(kept.widened())
}

// Whether a decoder takes a byte just where an encoder writes one.
spec fn Encoder.keeps_step(self, kept: Part, input: [u8]) -> Bool {
  if kept.has_settled_byte() and @size + tail_size < input.size <= 1 << 48 {
    @decoder(input).past_settled_bytes(kept)
      == Encoder { ..self, size: @size + 1 }.decoder(input).past_settled_bytes(kept.widened())
  } else {
    true
  }
}

proof fn decoder_keeps_step(encoder: Encoder, kept: Part, input: [u8]) {
  claim encoder.keeps_step(kept, input)

  at = encoder.size
  if at + tail_size < input.size {
    prove (input.load_be32(at) <<% 8) | u32(input[at + 4]) == input.load_be32(at + 1)
  }
}
