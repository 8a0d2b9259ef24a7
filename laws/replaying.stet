// Laws about what a reader gives, for a log that may have holes and damage.

import ../celllog { Reader, Sample }
import ../src/page { ignores_what_follows, size_of_page }
import ../src/reader {
  Past, all_is_salvaged, has_no_overlap, is_hole_between, logs_join, no_past, past_after,
  resumes_anywhere, salvage_of, samples_after, samples_in, skips_erased, skips_to,
  undamaged_is_salvaged,
}

// Reading a log to its end gives all of its samples, or else reports damage.
pub fn replay(log: [u8]) -> List<Sample> {
  claim samples_in(log) == if succeeds { some(result) } else { none }

  var from = Reader.new(log), samples = List<Sample>()
  loop {
    invariant if from.remaining() is some(rest) {
      samples_in(log) == some(samples + rest)
    } else {
      samples_in(log) is none
    }

    samples.push(from.next() else return samples)
  }
}

// A reader that carries on past damage gives the samples of every good page, and no others.
pub fn salvage(log: [u8]) -> List<Sample> {
  claim if salvage_of(log) is some(samples) { result == samples }
  claim terminates

  var from = Reader.new(log), samples = List<Sample>()
  loop {
    invariant if salvage_of(log) is some(all) {
      from.salvageable() is some(rest) and all == samples + rest
    }

    decreases from.work_left()

    next = from.next() catch _ { continue }
    samples.push(next else return samples)
  }
}

// A log with a hole is never read as whole, whatever is before and after it.
pub proof fn hole_is_reported(before: [u8], earlier: [u8], gap: [u8], later: [u8], after: [u8]) {
  require samples_in(before) is not none, every byte in gap { byte == 0xff }
  require size_of_page(earlier) == earlier.size, size_of_page(later) == later.size
  require is_hole_between(earlier, later)
  claim samples_in(before + (earlier + (gap + (later + after)))) is none

  rest = gap + (later + after)
  logs_join(no_past(), before, earlier + rest)
  skips_erased(Past { latest: earlier, allows_hole: false }, rest, 0, gap.size)
  ignores_what_follows(later, after)
}

// Damage costs none of the samples before it or after it, and adds none, unless a right checksum
// happens to start in it, or in the checksum of a page before it. If the page after it is a copy of
// the page before, their samples still come just once.
pub proof fn damage_is_contained(before: [u8], damage: [u8], after: [u8]) {
  spec resumed = Past { ..past_after(no_past(), before), allows_hole: true }

  require samples_in(before) is not none, samples_in(after) is not none
  require every at in 0..damage.size { size_of_page((damage + after)[at..]) is none }
  require has_no_overlap(before, damage + after)

  claim samples_after(resumed, after) is some(later)
    and salvage_of(before + damage + after) == some((samples_in(before) else never) + later)

  resumes_anywhere(resumed.latest, after)
  all_is_salvaged(resumed, after)
  skips_to(resumed.latest, damage + after, 0, damage.size)
  undamaged_is_salvaged(no_past(), before, damage + after)
}
