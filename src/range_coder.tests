import random

fn encode_numbers(numbers: [Int]) -> List<u8> {
  var output = List.filled(64 + 200 * numbers.size, u8(0))
  var encoder = Encoder.new(), odds = NumberOdds {}
  for number in numbers { encoder.number(edit output, edit odds, number) }
  size = encoder.finish(edit output)
  output.truncate(size)
  output
}

fn expect_round_trip(numbers: [Int]) {
  encoded = encode_numbers(numbers)
  var decoder = Decoder.new(encoded), odds = NumberOdds {}
  for number in numbers { expect decoder.number(edit odds) == number }
  expect decoder.is_at_end()
}

test "numbers read back" (numbers: List<Int>) { expect_round_trip(numbers) }

test "numbers of every width read back" {
  var numbers: List<Int> = [0, Int.min_value(), Int.max_value()]
  for bit in 0..63 { numbers.extend([1 << bit, -(1 << bit), (1 << bit) - 1]) }
  expect_round_trip(numbers)
}

test "a usual answer takes a fraction of a bit" {
  var rng = random.new(1)
  numbers = List.filled_by(20_000, _ => Int(rng.below(100) == 0))
  expect_round_trip(numbers)

  // No coder could average less than 0.081 bits for these.
  expect encode_numbers(numbers).size * 8 < numbers.size / 10
}

test "a range with only two numbers left still takes either answer" {
  answer = each(true, false)
  var encoder = Encoder { range: Range { low: 0x00ff_ffff, high: 0x0100_0000 } }
  var bytes = [u8(9); 4]
  encoder.encode(edit bytes, each(u16(0), 0xffff), answer)
  expect bytes == if answer { [0, 0xff, 0xff, 0xff] } else { [1, 0, 0, 0] }
  expect encoder == Encoder { size: 4 }
}

test "an encoder that overflows can go back to a mark" {
  var output = [u8(0); 8], encoder = Encoder.new(), odds = NumberOdds {}
  encoder.number(edit output, edit odds, -1000)
  mark = encoder
  encoder.number(edit output, edit odds, Int.max_value())
  expect mark.fits(output.size) and not encoder.fits(output.size)

  size = mark.finish(edit output)
  var decoder = Decoder.new(output[..size]), decoder_odds = NumberOdds {}
  expect decoder.number(edit decoder_odds) == -1000 and decoder.is_at_end()
}

test "a decoder knows when it has run out of bytes" {
  encoded = encode_numbers([123_456_789])
  var decoder = Decoder.new(encoded[..encoded.size - 1]), odds = NumberOdds {}
  _ = decoder.number(edit odds)
  expect decoder.has_run_out() and not decoder.is_at_end()
}
