// A repairer's old logs have to stay readable. Each log in stored/ was written by the version of
// the format in its name, and these are the samples and fits that it held then. If one of these
// tests fails, the format has changed. Don't write the logs again: give the new format a new
// version, keep reading these, and add a row to the table for each new log.
//
// Each version logged the samples of the one before again, except in its log of marks.
//   short     Six samples of three cells.
//   ride      Fifty minutes of the made-up bike, in small pages that start under load.
//   jostling  Nine cells that rise through the cutoff, on sensors that come and go, at odd times.
//   extremes  Times, currents and voltages at the ends of their ranges.
//   limits    Sags of plus and minus 1 ohm, at up to 20,000 A, which take the model to its limits.
//   gentle    Ramps, stops and noise in the current, on either side of each limit in src/band.stet.
//   wires     Five cells under a changing load, whose readings are often missing or stray.
//   marks     Copies and holes, which have a test for each version.

import celllog { Sample }
import crc
import ./helpers/logger { ride_in_outage, three_pages }
import ./helpers/reading { answers, read_on, replay, replay_of, report, salvage, times }
import ./helpers/surveys { rides_in, summary_of }
import ./plain_reader { read_plainly }
import ./plain_survey { plain_survey }

const files = embed "stored/"

// How many samples each log has, a checksum of their lines, a checksum of their fits, and the last.
table StoredLog | size: Size | lines: u32  | fits: u32   | last_line: Str {
  v1_short      | 6          | 0x7e5a_93f2 | 0xc22e_aa23 | "90 -2000: - - -"
  v1_ride       | 3000       | 0x0de1_242d | 0x9149_b685 | "31199 0: 3896 3887 3900 3896 3895 3901 3895 3891 3879 3894 3890 3888 3890"
  v1_jostling   | 400        | 0xacd2_a74a | 0xb546_1c21 | "3992 -49: - - - 3029 3032 3042 3038 - 3043"
  v1_extremes   | 300        | 0x98dd_fe11 | 0x3d8f_59d5 | "-9223372036854775808 -8192: 3000 65528 3000"
  v1_limits     | 108        | 0x2640_b3ac | 0x6941_a8c9 | "1607 -19991973: 17960 42040 29840"

  v2_short      | 6          | 0x94f2_2c0c | 0x2ab0_f36e | "90 -2000: - - -"
  v2_ride       | 3000       | 0x1b2a_195e | 0x95ea_b273 | "31199 0: 3896 3887 3900 3896 3895 3901 3895 3891 3880 3894 3890 3888 3890"
  v2_jostling   | 400        | 0xf455_21cd | 0x9864_32ba | "3992 -49: - - - 3029 3031 3044 3039 - 3046"
  v2_extremes   | 300        | 0x9d0a_c72d | 0x57c6_51a3 | "-9223372036854775808 -8192: 3000 65526 3000"
  v2_limits     | 108        | 0x2640_b3ac | 0x51f2_f074 | "1607 -19991973: 17960 42040 29840"
  v2_gentle     | 1500       | 0x0172_e6ed | 0x5d18_bfc3 | "1499 -1644: 3918 3924 3916"
  v2_wires      | 800        | 0x5c66_f14c | 0x218e_00d9 | "799 6531: - 3450 3603 3643 3569"
  v2_marks      | 14         | 0x2fdd_9327 | 0x4997_8c09 | "7 5000: 3500 3600"

  v3_short      | 6          | 0x6a57_c565 | 0x3868_2dbe | "90 -2000: - - -"
  v3_ride       | 3000       | 0x05c2_60c9 | 0x6039_e676 | "31199 0: 3900 3886 3899 3892 3891 3899 3895 3893 3877 3898 3891 3889 3893"
  v3_jostling   | 400        | 0x7bd1_bdeb | 0xee5f_5874 | "3992 -49: - - - 3028 3032 3045 3040 - 3046"
  v3_extremes   | 300        | 0xf35a_3ede | 0x3beb_55ec | "-9223372036854775808 -8192: 3000 65518 3000"
  v3_limits     | 108        | 0x2640_b3ac | 0x51f2_f074 | "1607 -19991973: 17960 42040 29840"
  v3_gentle     | 1500       | 0xb8d3_83ca | 0xb9b5_712c | "1499 -1644: 3918 3925 3916"
  v3_wires      | 800        | 0x57bc_5045 | 0xd50c_af31 | "799 6531: - 3448 3601 3646 3571"
  v3_marks      | 6          | 0xf79f_ec15 | 0xa73c_0c00 | "7 49000: 1050 3600"
}

fn StoredLog.file_name(self) -> Text { "{@name}.bin" }

fn StoredLog.bytes(self) -> List<u8> {
  (_, bytes) = files.first_where(((name, _)) => name == @file_name()) else panic("it has a file")
  copy bytes
}

fn logs_of(kind: Str) -> List<StoredLog> { StoredLog.all.filter(log => log.name.ends_with(kind)) }

fn line_of(sample: Sample) -> Text {
  voltages = sample.voltages_mv.map(voltage => if voltage is some(mv) { "{mv}" } else { "-" })
  "{sample.time} {sample.current_ma}: {voltages.join(" ")}"
}

// Returns a checksum of every cell's fit at every sample.
fn checksum_of_fits(log: [u8]) -> u32 {
  var checksum = u32(0)
  read_on(log, (reader, _) => {
    for cell in 0..(reader.settings()?.cell_count else 0) {
      if reader.fit(cell) is some(fit) {
        checksum = crc.crc32(checksum, "{fit.offset_mv} {fit.sag_micro_ohms}\n")
      }
    }
  })

  checksum
}

test "the table has a row for each stored log" {
  expect StoredLog.all.map(log => log.file_name()).sorted()
    == files.map(((name, _)) => "{name}").sorted()
}

test "each stored log gives the samples that it always has" {
  log = each(StoredLog.all)
  found = salvage(log.bytes())
  expect found.damage.is_empty() or logs_of("marks").has(log)

  lines = found.samples.map(line_of)
  expect lines.size == log.size and lines[lines.size - 1] == log.last_line
  expect crc.crc32(0, lines.join("\n")) == log.lines
}

test "each stored log gives the fits that it always has" {
  log = each(StoredLog.all)
  expect checksum_of_fits(log.bytes()) == log.fits
}

test "a short stored log reads as it always has" {
  expect replay(StoredLog.v1_short.bytes()).map(line_of) == [
    "100 2000: 3400 3450 3420",
    "101 5000: 3300 3282 3320",
    "102 5050: 3290 3289 -",
    "104 15000: 3060 3000 -",
    "105 15200: 3055 2998 3118",
    "90 -2000: - - -",
  ]
}

// Two writers each log times 0 to 7. The first stores two pages twice, and the second loses one.
test "a stored log with copies, a restart and a hole reads as it always has" {
  expect answers(StoredLog.v2_marks.bytes())
    == times(0, 7) + times(0, 3) + report(330, 0) + times(6, 7)
}

// A writer stores two pages more than once. It adds time 1 again, and drops times 4 and 5.
test "a stored log with copies and dropped samples reads as it always has" {
  expect answers(StoredLog.v3_marks.bytes()) == times(0, 3) + report(378, 0) + times(6, 7)
}

// It knows nothing of version 1, of marks, or of the model's limits.
test "the plain reader agrees on stored logs" {
  logs = ["short", "ride", "jostling", "gentle", "wires"].flat_map(kind => logs_of(kind))
  log = each(logs.filter(stored => not stored.name.starts_with("v1_"))).bytes()
  expect read_plainly(log) == replay(log)
}

test "a new log that follows an older one adds just its own samples and report" {
  older = each(StoredLog.all).bytes()
  pages = ride_in_outage(adds_again: false)
  log = older + pages.join([])
  expect answers(log)
    == answers(older) + times(0, 547) + report(older.size + pages[0].size, 0) + times(1900, 1999)
  expect replay_of(log).rows.starts_with(replay_of(older).rows)
}

test "pages of version 1 are never taken for copies or holes" {
  (short, new) = (StoredLog.v1_short.bytes(), three_pages().join([]))
  expect replay(short + new) == replay(short) + replay(new)
  expect replay(new + short) == replay(new) + replay(short)
  expect replay(short + short) == replay(short) + replay(short)
}

test "a new writer's lost first page is reported after pages of version 1 too" {
  short = StoredLog.v1_short.bytes()
  [_, middle, _] = three_pages()
  expect answers(short + middle) == answers(short) + report(short.size, 0) + times(3, 5)
}

test "stored logs of each version can be surveyed" {
  log = each(StoredLog.all).bytes()
  expected = plain_survey(replay_of(log), 1000, 300)
  expect rides_in(log) == expected.rides and summary_of(log) == expected.summary
}

test "a stored ride of any version names the worn cell" {
  summary = summary_of(each(logs_of("ride")).bytes())
  expect summary.rides == 1 and summary.suspect() == 8
}
