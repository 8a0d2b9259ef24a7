// What a whole log's bytes mean.

part of reader

// The samples in a log, or none if it has anything but undamaged pages and erased bytes.
pub spec fn samples_in(log: [u8]) -> [Sample]? {
  decreases log.size

  if log.size == 0 { return [] }
  if log[0] == erased { return samples_in(log[1..]) }
  size = try size_of_page(log)
  (try samples_of_page(log[..size])) + try samples_in(log[size..])
}

// The samples that a reader has yet to give, or none if there's damage ahead of it.
pub spec fn Reader.remaining(self) -> [Sample]? {
  later = try samples_in(@log[@next_page_at..])
  current = @open else return later
  (try current.remaining()) + later
}

// The samples of every page whose checksum is right, whatever is between them. It's none only if
// such a page has impossible contents.
pub spec fn salvage_of(log: [u8]) -> [Sample]? {
  decreases log.size

  if log.size == 0 { return [] }
  size = size_of_page(log) else return salvage_of(log[1..])
  (try samples_of_page(log[..size])) + try salvage_of(log[size..])
}

// The samples that a reader has yet to give, if it carries on past damage.
pub spec fn Reader.salvageable(self) -> [Sample]? {
  later = try salvage_of(@log[@next_page_at..])
  current = @open else return later
  (try current.remaining()) + later
}

// This falls with each sample and each report of damage, so a reader always comes to the end.
pub spec fn Reader.work_left(self) -> Int {
  (@log.size - @next_page_at) * 0x2_0000
    + if @open is some(current) { current.samples_left + 1 } else { 0 }
}

spec fn OpenPage.remaining(self) -> [Sample]? {
  if @samples_left == 0 { [] } else { @track.parser(@decoder).parse_samples(@samples_left) }
}

spec fn followed_by(first: Sample, rest: [Sample]?) -> [Sample]? { [first] + try rest }

// Whether damage is just one page with impossible contents, or else has no good page starting in
// it.
spec fn spares_good_pages(log: [u8], damage: Damaged) -> Bool {
  Damaged { start, end } = damage
  start < end <= log.size
    and if size_of_page(log[start..]) is some(size) {
      end == start + size and samples_of_page(log[start..end]) is none
    } else {
      every at in start..end { size_of_page(log[at..]) is none }
    }
}

// A log that's added to an undamaged one reads just as it does alone.
pub proof fn logs_join(first: [u8], second: [u8]) {
  require samples_in(first) is not none, samples_in(second) is not none
  decreases first.size
  claim samples_in(first + second)
    == some((samples_in(first) else never) + (samples_in(second) else never))

  if first.size == 0 { return }
  if first[0] == erased {
    logs_join(first[1..], second)
  } else if size_of_page(first) is some(size) {
    page.ignores_what_follows(first, second)
    logs_join(first[size..], second)
  }
}

pub proof fn erased_is_empty(bytes: [u8]) {
  require every byte in bytes { byte == 0xff }
  claim samples_in(bytes) == some([])

  if bytes.size > 0 { erased_is_empty(bytes[1..]) }
}

proof fn skips_to(log: [u8], start: Int, end: Int) {
  require 0 <= start <= end <= log.size, every at in start..end { size_of_page(log[at..]) is none }
  decreases end - start
  claim salvage_of(log[start..]) == salvage_of(log[end..])

  if start < end { skips_to(log, start + 1, end) }
}

// Damage costs none of the samples before it or after it, unless it happens to have a right
// checksum.
pub proof fn damage_is_contained(before: [u8], damage: [u8], after: [u8]) {
  require samples_in(before) is not none, samples_in(after) is not none
  require every at in 0..damage.size { size_of_page((damage + after)[at..]) is none }
  claim salvage_of(before + damage + after)
    == some((samples_in(before) else never) + (samples_in(after) else never))

  undamaged_is_salvaged(after, [])
  skips_to(damage + after, 0, damage.size)
  undamaged_is_salvaged(before, damage + after)
}

proof fn undamaged_is_salvaged(first: [u8], second: [u8]) {
  require samples_in(first) is not none, salvage_of(second) is not none
  decreases first.size
  claim salvage_of(first + second)
    == some((samples_in(first) else never) + (salvage_of(second) else never))

  if first.size == 0 { return }
  if first[0] == erased {
    undamaged_is_salvaged(first[1..], second)
  } else if size_of_page(first) is some(size) {
    page.ignores_what_follows(first, second)
    undamaged_is_salvaged(first[size..], second)
  }
}
