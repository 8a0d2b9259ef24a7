// What a whole log's bytes mean.

part of reader

// The samples in a log, or none if it has anything but undamaged pages and erased bytes.
pub spec fn samples_in(log: [u8]) -> [Sample]? {
  decreases log.size

  if log.size == 0 { return [] }
  if log[0] == erased { return samples_in(log[1..]) }
  size = try size_of_page(log)
  (try samples_of_page(log[..size])) + try samples_in(log[size..])
}

// The samples that a reader has yet to give, or none if there's damage ahead of it.
pub spec fn Reader.remaining(self) -> [Sample]? {
  later = try samples_in(@log[@next_page_at..])
  current = @open else return later
  (try current.remaining()) + later
}

// The samples of every page whose checksum is right, whatever is between them, and even if one
// starts in another's checksum. It's none only if such a page has impossible contents.
pub spec fn salvage_of(log: [u8]) -> [Sample]? {
  decreases log.size

  if log.size == 0 { return [] }
  size = size_of_page(log) else return salvage_of(log[1..])
  (try samples_of_page(log[..size]))
    + try salvage_of(log[size - shared_size(log[size - checksum_size..])..])
}

// How much of the checksum that these bytes begin with is also the start of the next page. That's
// only looked for if there's damage after the checksum.
spec fn shared_size(log: [u8]) -> Int {
  opaque

  require log.size >= checksum_size
  claim 0 <= result <= checksum_size

  if not comes_to_damage(log[checksum_size..]) { return 0 }
  at = range_list(0, checksum_size).find_where(at => size_of_page(log[at..]) is not none)
    else return 0
  checksum_size - at
}

// Whether the first thing here, apart from erased bytes, is something other than a good page.
spec fn comes_to_damage(log: [u8]) -> Bool {
  decreases log.size
  claim if result { samples_in(log) is none }

  log.size > 0
    and if log[0] == erased { comes_to_damage(log[1..]) } else { size_of_page(log) is none }
}

// The samples that a reader has yet to give, if it carries on past damage.
pub spec fn Reader.salvageable(self) -> [Sample]? {
  current = @open else return salvage_of(@log[@next_page_at..])
  shared = shared_size(@log[@next_page_at - checksum_size..])
  (try current.remaining()) + try salvage_of(@log[@next_page_at - shared..])
}

// This falls with each sample and each report of damage, so a reader always comes to the end.
pub spec fn Reader.work_left(self) -> Int {
  current = @open else return (@log.size - @next_page_at) * 0x2_0000
  (@log.size - @next_page_at + checksum_size) * 0x2_0000 + current.samples_left + 1
}

spec fn OpenPage.remaining(self) -> [Sample]? {
  if @samples_left == 0 { [] } else { @track.parser(@decoder).parse_samples(@samples_left) }
}

spec fn followed_by(first: Sample, rest: [Sample]?) -> [Sample]? { [first] + try rest }

// Whether damage is just one page with impossible contents, or one page whose checksum the next
// starts in, or else has no good page starting in it.
spec fn spares_good_pages(log: [u8], damage: Damaged) -> Bool {
  Damaged { start, end } = damage
  start < end <= log.size
    and if size_of_page(log[start..]) is some(size) {
      if end == start + size {
        samples_of_page(log[start..end]) is none
      } else {
        start + size - checksum_size <= end < start + size and size_of_page(log[end..]) is not none
      }
    } else {
      every at in start..end { size_of_page(log[at..]) is none }
    }
}

// A log that's added to an undamaged one reads just as it does alone.
pub proof fn logs_join(first: [u8], second: [u8]) {
  require samples_in(first) is not none, samples_in(second) is not none
  decreases first.size
  claim samples_in(first + second)
    == some((samples_in(first) else never) + (samples_in(second) else never))

  if first.size == 0 { return }
  if first[0] == erased {
    logs_join(first[1..], second)
  } else if size_of_page(first) is some(size) {
    page.ignores_what_follows(first, second)
    logs_join(first[size..], second)
  }
}

pub proof fn erased_is_empty(bytes: [u8]) {
  require every byte in bytes { byte == 0xff }
  claim samples_in(bytes) == some([])

  if bytes.size > 0 { erased_is_empty(bytes[1..]) }
}

proof fn skips_to(log: [u8], start: Int, end: Int) {
  require 0 <= start <= end <= log.size, every at in start..end { size_of_page(log[at..]) is none }
  decreases end - start
  claim salvage_of(log[start..]) == salvage_of(log[end..])

  if start < end { skips_to(log, start + 1, end) }
}

// Damage costs none of the samples before it or after it, and adds none, unless a right checksum
// happens to start in it, or in the checksum of a page before it.
pub proof fn damage_is_contained(before: [u8], damage: [u8], after: [u8]) {
  require samples_in(before) is not none, samples_in(after) is not none
  require every at in 0..damage.size { size_of_page((damage + after)[at..]) is none }
  require has_no_overlap(before, damage + after)
  claim salvage_of(before + damage + after)
    == some((samples_in(before) else never) + (samples_in(after) else never))

  all_is_salvaged(after)
  skips_to(damage + after, 0, damage.size)
  undamaged_is_salvaged(before, damage + after)
}

// Whether no page starts in the checksum of one of the first's, when the second follows it.
spec fn has_no_overlap(first: [u8], second: [u8]) -> Bool {
  decreases first.size

  if first.size == 0 { return true }
  size = size_of_page(first) else return has_no_overlap(first[1..], second)
  (every at in size - checksum_size..size { size_of_page((first + second)[at..]) is none })
    and has_no_overlap(first[size..], second)
}

pub proof fn all_is_salvaged(log: [u8]) {
  require samples_in(log) is not none
  decreases log.size
  claim salvage_of(log) == samples_in(log)

  if log.size == 0 { return }
  if log[0] == erased {
    all_is_salvaged(log[1..])
  } else if size_of_page(log) is some(size) {
    all_is_salvaged(log[size..])
  }
}

proof fn undamaged_is_salvaged(first: [u8], second: [u8]) {
  require samples_in(first) is not none, salvage_of(second) is not none
  require has_no_overlap(first, second)
  decreases first.size
  claim salvage_of(first + second)
    == some((samples_in(first) else never) + (salvage_of(second) else never))

  if first.size == 0 { return }
  if first[0] == erased {
    undamaged_is_salvaged(first[1..], second)
  } else if size_of_page(first) is some(size) {
    page.ignores_what_follows(first, second)
    prove shared_size((first + second)[size - checksum_size..]) == 0
    undamaged_is_salvaged(first[size..], second)
  }
}
