// A repairer's old logs have to stay readable. The logs in stored/ were written by version 1 of the
// format, and these are the samples that they held then. If one of these tests fails, the format
// has changed. Don't write the logs again: give the new format a new version, and keep reading this
// one.

import celllog { Sample }
import crc
import ./flash { answers, report, three_pages, times }
import ./helpers { replay }

const short: [u8] = embed "stored/v1_short.bin"

// Fifty minutes of the made-up bike, in small pages that start under load, with learned sags.
const ride: [u8] = embed "stored/v1_ride.bin"

// Nine cells that rise through the cutoff, on sensors that come and go, at uneven times.
const jostling: [u8] = embed "stored/v1_jostling.bin"

// Times, currents and voltages at the ends of their ranges.
const extremes: [u8] = embed "stored/v1_extremes.bin"

// Sags of plus and minus 1 ohm, at up to 20,000 amperes, which take the model to its limits.
const limits: [u8] = embed "stored/v1_limits.bin"

fn line_of(sample: Sample) -> Text {
  voltages = sample.voltages_mv.map(voltage => if voltage is some(mv) { "{mv}" } else { "-" })
  "{sample.time} {sample.current_ma}: {voltages.join(" ")}"
}

fn expect_holds(log: [u8], sample_count: Size, last_line: Str, checksum_of_lines: u32) {
  lines = replay(log).map(line_of)
  expect lines.size == sample_count and lines[lines.size - 1] == last_line
  expect crc.crc32(0, lines.join("\n")) == checksum_of_lines
}

test "a short stored log reads as it always has" {
  expect replay(short).map(line_of) == [
    "100 2000: 3400 3450 3420",
    "101 5000: 3300 3282 3320",
    "102 5050: 3290 3289 -",
    "104 15000: 3060 3000 -",
    "105 15200: 3055 2998 3118",
    "90 -2000: - - -",
  ]
}

test "a stored ride reads as it always has" {
  last_line = "31199 0: 3896 3887 3900 3896 3895 3901 3895 3891 3879 3894 3890 3888 3890"
  expect_holds(ride, 3000, last_line, 0x0de1_242d)
}

test "a stored log of cells that jostle reads as it always has" {
  expect_holds(jostling, 400, "3992 -49: - - - 3029 3032 3042 3038 - 3043", 0xacd2_a74a)
}

test "a stored log of extreme readings reads as it always has" {
  expect_holds(extremes, 300, "-9223372036854775808 -8192: 3000 65528 3000", 0x98dd_fe11)
}

test "a stored log that takes the model to its limits reads as it always has" {
  expect_holds(limits, 108, "1607 -19991973: 17960 42040 29840", 0x2640_b3ac)
}

test "pages of version 1 are never taken for copies or holes" {
  new = three_pages().join([])
  expect replay(short + new) == replay(short) + replay(new)
  expect replay(new + short) == replay(new) + replay(short)
  expect replay(short + short) == replay(short) + replay(short)
}

test "a new writer's lost first page is reported after pages of version 1 too" {
  [_, middle, _] = three_pages()
  expect answers(short + middle) == answers(short) + report(short.size, 0) + times(3, 5)
}
