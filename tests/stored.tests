// A repairer's old logs have to stay readable. Each log in stored/ was written by the version of
// the format in its name, and these are the samples and fits that it held then. If one of these
// tests fails, the format has changed. Don't write the logs again: give the new format a new
// version, and keep reading these.

import celllog { Reader, Sample, Survey }
import crc
import ./helpers/logger { ride_in_outage, three_pages }
import ./helpers/reading { answers, replay, replay_of, report, times }
import ./helpers/surveys { rides_in }
import ./plain_reader { read_plainly }
import ./plain_survey { plain_survey }

const short: [u8] = embed "stored/v1_short.bin"

// Fifty minutes of the made-up bike, in small pages that start under load, with learned sags.
const ride: [u8] = embed "stored/v1_ride.bin"

// Nine cells that rise through the cutoff, on sensors that come and go, at uneven times.
const jostling: [u8] = embed "stored/v1_jostling.bin"

// Times, currents and voltages at the ends of their ranges.
const extremes: [u8] = embed "stored/v1_extremes.bin"

// Sags of plus and minus 1 ohm, at up to 20,000 amperes, which take the model to its limits.
const limits: [u8] = embed "stored/v1_limits.bin"

// The samples of those five, logged again by version 2. The last was given sags at the limits.
const short_v2: [u8] = embed "stored/v2_short.bin"
const ride_v2: [u8] = embed "stored/v2_ride.bin"
const jostling_v2: [u8] = embed "stored/v2_jostling.bin"
const extremes_v2: [u8] = embed "stored/v2_extremes.bin"
const limits_v2: [u8] = embed "stored/v2_limits.bin"

// Ramps, stops and noise in the current, on either side of each limit in src/band.stet.
const gentle_v2: [u8] = embed "stored/v2_gentle.bin"

// Five cells under a changing load, whose readings are often missing or stray.
const wires_v2: [u8] = embed "stored/v2_wires.bin"

// Two writers that each log times 0 to 7. The first stores two pages twice, and the second loses
// one.
const marks_v2: [u8] = embed "stored/v2_marks.bin"

// The samples of version 2's logs, logged again by version 3.
const short_v3: [u8] = embed "stored/v3_short.bin"
const ride_v3: [u8] = embed "stored/v3_ride.bin"
const jostling_v3: [u8] = embed "stored/v3_jostling.bin"
const extremes_v3: [u8] = embed "stored/v3_extremes.bin"
const limits_v3: [u8] = embed "stored/v3_limits.bin"
const gentle_v3: [u8] = embed "stored/v3_gentle.bin"
const wires_v3: [u8] = embed "stored/v3_wires.bin"

// A writer that stores two pages more than once. It adds time 1 again, and drops times 4 and 5.
const marks_v3: [u8] = embed "stored/v3_marks.bin"

fn line_of(sample: Sample) -> Text {
  voltages = sample.voltages_mv.map(voltage => if voltage is some(mv) { "{mv}" } else { "-" })
  "{sample.time} {sample.current_ma}: {voltages.join(" ")}"
}

fn expect_holds(log: [u8], sample_count: Size, last_line: Str, checksum_of_lines: u32) {
  lines = replay(log).map(line_of)
  expect lines.size == sample_count and lines[lines.size - 1] == last_line
  expect crc.crc32(0, lines.join("\n")) == checksum_of_lines
}

// Returns a checksum of every cell's fit at every sample.
fn checksum_of_fits(log: [u8]) -> u32 {
  var reader = Reader.new(log), checksum = u32(0)
  while reader.next() is some(sample) {
    for cell in 0..sample.voltages_mv.size {
      if reader.fit(cell) is some(fit) {
        checksum = crc.crc32(checksum, "{fit.offset_mv} {fit.sag_micro_ohms}\n")
      }
    }
  }

  checksum
}

test "the plain reader agrees on stored logs of versions 2 and 3" {
  log = each(ride_v2, jostling_v2, gentle_v2, wires_v2, ride_v3, jostling_v3, gentle_v3, wires_v3)
  expect read_plainly(log) == replay(log)
}

test "a short stored log reads as it always has" {
  expect replay(short).map(line_of) == [
    "100 2000: 3400 3450 3420",
    "101 5000: 3300 3282 3320",
    "102 5050: 3290 3289 -",
    "104 15000: 3060 3000 -",
    "105 15200: 3055 2998 3118",
    "90 -2000: - - -",
  ]
}

test "a stored ride reads as it always has" {
  last_line = "31199 0: 3896 3887 3900 3896 3895 3901 3895 3891 3879 3894 3890 3888 3890"
  expect_holds(ride, 3000, last_line, 0x0de1_242d)
}

test "a stored log of cells that jostle reads as it always has" {
  expect_holds(jostling, 400, "3992 -49: - - - 3029 3032 3042 3038 - 3043", 0xacd2_a74a)
}

test "a stored log of extreme readings reads as it always has" {
  expect_holds(extremes, 300, "-9223372036854775808 -8192: 3000 65528 3000", 0x98dd_fe11)
}

test "a stored log that takes the model to its limits reads as it always has" {
  expect_holds(limits, 108, "1607 -19991973: 17960 42040 29840", 0x2640_b3ac)
}

test "stored logs of version 1 give the fits that they always have" {
  expect [short, ride, jostling, extremes, limits].map(log => checksum_of_fits(log))
    == [0xc22e_aa23, 0x9149_b685, 0xb546_1c21, 0x3d8f_59d5, 0x6941_a8c9]
}

test "stored logs of version 2 read as they always have" {
  expect_holds(short_v2, 6, "90 -2000: - - -", 0x94f2_2c0c)
  last_line = "31199 0: 3896 3887 3900 3896 3895 3901 3895 3891 3880 3894 3890 3888 3890"
  expect_holds(ride_v2, 3000, last_line, 0x1b2a_195e)
  expect_holds(jostling_v2, 400, "3992 -49: - - - 3029 3031 3044 3039 - 3046", 0xf455_21cd)
  expect_holds(extremes_v2, 300, "-9223372036854775808 -8192: 3000 65526 3000", 0x9d0a_c72d)
  expect_holds(limits_v2, 108, "1607 -19991973: 17960 42040 29840", 0x2640_b3ac)
  expect_holds(gentle_v2, 1500, "1499 -1644: 3918 3924 3916", 0x0172_e6ed)
  expect_holds(wires_v2, 800, "799 6531: - 3450 3603 3643 3569", 0x5c66_f14c)
}

test "stored logs of version 2 give the fits that they always have" {
  logs = [short_v2, ride_v2, jostling_v2, extremes_v2, limits_v2, gentle_v2, wires_v2]
  expect logs.map(log => checksum_of_fits(log))
    == [0x2ab0_f36e, 0x95ea_b273, 0x9864_32ba, 0x57c6_51a3, 0x51f2_f074, 0x5d18_bfc3, 0x218e_00d9]
}

test "a stored log with copies, a restart and a hole reads as it always has" {
  expect answers(marks_v2) == times(0, 7) + times(0, 3) + report(330, 0) + times(6, 7)
}

test "stored logs of version 3 read as they always have" {
  expect_holds(short_v3, 6, "90 -2000: - - -", 0x6a57_c565)
  last_line = "31199 0: 3900 3886 3899 3892 3891 3899 3895 3893 3877 3898 3891 3889 3893"
  expect_holds(ride_v3, 3000, last_line, 0x05c2_60c9)
  expect_holds(jostling_v3, 400, "3992 -49: - - - 3028 3032 3045 3040 - 3046", 0x7bd1_bdeb)
  expect_holds(extremes_v3, 300, "-9223372036854775808 -8192: 3000 65518 3000", 0xf35a_3ede)
  expect_holds(limits_v3, 108, "1607 -19991973: 17960 42040 29840", 0x2640_b3ac)
  expect_holds(gentle_v3, 1500, "1499 -1644: 3918 3925 3916", 0xb8d3_83ca)
  expect_holds(wires_v3, 800, "799 6531: - 3448 3601 3646 3571", 0x57bc_5045)
}

test "stored logs of version 3 give the fits that they always have" {
  logs = [short_v3, ride_v3, jostling_v3, extremes_v3, limits_v3, gentle_v3, wires_v3]
  expect logs.map(log => checksum_of_fits(log))
    == [0x3868_2dbe, 0x6039_e676, 0xee5f_5874, 0x3beb_55ec, 0x51f2_f074, 0xb9b5_712c, 0xd50c_af31]
}

test "a stored log with copies and dropped samples reads as it always has" {
  expect answers(marks_v3) == times(0, 3) + report(378, 0) + times(6, 7)
}

test "a new log that follows an older one adds just its own samples and report" {
  older = each(
    short, ride, jostling, extremes, limits, short_v2, ride_v2, jostling_v2, extremes_v2, limits_v2,
    gentle_v2, wires_v2, marks_v2,
  )

  pages = ride_in_outage(adds_again: false)
  log = older + pages.join([])
  expect answers(log)
    == answers(older) + times(0, 547) + report(older.size + pages[0].size, 0) + times(1900, 1999)
  expect replay_of(log).rows.starts_with(replay_of(older).rows)
}

test "pages of version 1 are never taken for copies or holes" {
  new = three_pages().join([])
  expect replay(short + new) == replay(short) + replay(new)
  expect replay(new + short) == replay(new) + replay(short)
  expect replay(short + short) == replay(short) + replay(short)
}

test "a new writer's lost first page is reported after pages of version 1 too" {
  [_, middle, _] = three_pages()
  expect answers(short + middle) == answers(short) + report(short.size, 0) + times(3, 5)
}

test "stored logs of each version can be surveyed" {
  log = each(
    short, ride, jostling, extremes, limits, ride_v2, extremes_v2, limits_v2, marks_v2, wires_v2,
    extremes_v3, wires_v3, marks_v3,
  )
  expected = plain_survey(replay_of(log), 1000, 300)
  expect rides_in(log) == expected.rides and Survey.new(log).summary() == expected.summary
}

test "a stored ride of any version names the worn cell" {
  summary = Survey.new(each(ride, ride_v2, ride_v3)).summary()
  expect summary.rides == 1 and summary.suspect() == 8
}
