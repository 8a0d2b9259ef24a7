// What a whole log's bytes mean, and lemmas about that. The laws are in laws/replaying.stet.

part of reader

// What came before some point in a log.
pub spec data Past {
  // The latest good page, which is empty if there has been none.
  latest: [u8],
  // Whether the next page needn't follow it, because there's none or damage has been reported
  // since.
  allows_hole: Bool,
}

pub spec fn no_past() -> Past { Past { latest: [], allows_hole: true } }

// The samples in a log, or none if it has a hole, or anything but undamaged pages and erased
// bytes.
pub spec fn samples_in(log: [u8]) -> [Sample]? { samples_after(no_past(), log) }

// The same, for the rest of a log.
pub spec fn samples_after(past: Past, log: [u8]) -> [Sample]? {
  decreases log.size

  if log.size == 0 { return [] }
  if log[0] == erased { return samples_after(past, log[1..]) }
  size = try size_of_page(log)
  if not past.allows_hole and is_hole_between(past.latest, log[..size]) { return none }
  (try added_by(past.latest, log[..size]))
    + try samples_after(Past { latest: log[..size], allows_hole: false }, log[size..])
}

// The past at the end of some undamaged pages.
pub spec fn past_after(past: Past, log: [u8]) -> Past {
  decreases log.size

  if log.size == 0 { return past }
  if log[0] == erased { return past_after(past, log[1..]) }
  size = size_of_page(log) else return past
  past_after(Past { latest: log[..size], allows_hole: false }, log[size..])
}

// Whether a page is the one before it again, perhaps with more samples.
pub spec fn is_copy(before: [u8], bytes: [u8]) -> Bool {
  opaque

  may_be_copy(before, bytes)
    and samples_of_page(before) is some(earlier)
    and samples_of_page(bytes) is some(all)
    and earlier.is_prefix_of(all)
}

spec fn may_be_copy(before: [u8], bytes: [u8]) -> Bool {
  mark_in(before) is some(earlier)
    and mark_in(bytes) is some(mark)
    and mark.place != :first
    and mark.number == earlier.number
}

// Whether samples are missing between two pages, or the pages are out of order.
pub spec fn is_hole_between(before: [u8], bytes: [u8]) -> Bool {
  not is_copy(before, bytes) and not may_follow(before, bytes)
}

// The samples that a page adds to the one before it.
pub spec fn added_by(before: [u8], bytes: [u8]) -> [Sample]? {
  all = try samples_of_page(bytes)
  if is_copy(before, bytes) { all[(try samples_of_page(before)).size..] } else { all }
}

spec fn Reader.past(self) -> Past {
  Past {
    latest: match @state {
      :in_page(current) => current.page.bytes
      :after_page(found) | :after_report(some(found)) => found.bytes
      :at_start | :after_report(none) | :at_end => []
    },
    allows_hole: @state is :at_start | :after_report(_) | :at_end,
  }
}

// The samples that a reader has yet to give, or none if there's damage or a hole ahead of it.
pub spec fn Reader.remaining(self) -> [Sample]? {
  later = try samples_after(@past(), @log[@next_page_at..])
  :in_page(current) = @state else return later
  (try current.remaining()) + later
}

// The samples that each page whose checksum is right adds to the one before, whatever is between
// them, and even if one starts in another's checksum. It's none only if such a page has impossible
// contents.
pub spec fn salvage_of(log: [u8]) -> [Sample]? { salvage_after([], log) }

pub spec fn salvage_after(latest: [u8], log: [u8]) -> [Sample]? {
  decreases log.size

  if log.size == 0 { return [] }
  size = size_of_page(log) else return salvage_after(latest, log[1..])
  (try added_by(latest, log[..size]))
    + try salvage_after(log[..size], log[size - shared_size(log[size - checksum_size..])..])
}

// How much of the checksum that these bytes begin with is also the start of the next page. That's
// only looked for if there's damage after the checksum.
spec fn shared_size(log: [u8]) -> Int {
  opaque

  require log.size >= checksum_size
  claim 0 <= result <= checksum_size

  if not comes_to_damage(log[checksum_size..]) { return 0 }
  at = range_list(0, checksum_size).find_where(at => size_of_page(log[at..]) is not none)
    else return 0
  checksum_size - at
}

// Whether the first thing here, apart from erased bytes, is something other than a good page.
spec fn comes_to_damage(log: [u8]) -> Bool {
  decreases log.size

  log.size > 0
    and if log[0] == erased { comes_to_damage(log[1..]) } else { size_of_page(log) is none }
}

// The samples that a reader has yet to give, if it carries on past damage.
pub spec fn Reader.salvageable(self) -> [Sample]? {
  shared = if @state is :in_page(_) | :after_page(_) {
    shared_size(@log[@next_page_at - checksum_size..])
  } else {
    0
  }

  later = try salvage_after(@past().latest, @log[@next_page_at - shared..])
  :in_page(current) = @state else return later
  (try current.remaining()) + later
}

// This falls with each sample and each report of damage, so a reader always comes to the end.
pub spec fn Reader.work_left(self) -> Int {
  unread = @log.size - @next_page_at
  match @state {
    :in_page(current) => (unread + checksum_size) * 0x2_0000 + current.samples_left + 3
    :after_page(_) => (unread + checksum_size) * 0x2_0000 + 2
    :at_start | :after_report(_) => unread * 0x2_0000 + 1
    :at_end => 0
  }
}

spec fn OpenPage.remaining(self) -> [Sample]? {
  if @samples_left == 0 { [] } else { @track.parser(@decoder).parse_samples(@samples_left) }
}

// Whether a page has the samples of this earlier one, and then just those that it has yet to give.
spec fn OpenPage.is_past(self, before: [u8]) -> Bool {
  @track.settings == @page.settings
    and samples_of_page(before) is some(earlier)
    and samples_of_page(@page.bytes) == joined(earlier, @remaining())
}

// Whether a log has this good page just before `end`.
spec fn ends_at(log: [u8], bytes: [u8], end: Int) -> Bool {
  checksum_size < bytes.size <= end <= log.size
    and log[end - bytes.size..end] == bytes
    and size_of_page(log[end - bytes.size..]) == bytes.size
}

spec fn followed_by(first: Sample, rest: [Sample]?) -> [Sample]? { [first] + try rest }
pub spec fn joined(first: [Sample], rest: [Sample]?) -> [Sample]? { first + try rest }

// What a reader had yet to give before it moved on, if `rest` is what it has yet to give now.
spec fn Reader.from_here(self, is_at_new_sample: Bool, rest: [Sample]?) -> [Sample]? {
  if is_at_new_sample and @state is :in_page(current) {
    followed_by(current.track.last, rest)
  } else {
    rest
  }
}

// Whether a report has the right bounds, and the reader will carry on from its end without
// reporting a hole there.
pub spec fn Reader.has_reported(self, damage: Damaged) -> Bool {
  @state is :after_report(_)
    and @next_page_at == damage.end
    and (spares_good_pages(@log, damage) or bounds_hole(@log, @past().latest, damage))
}

// Whether damage is just one page with impossible contents, or one page whose checksum the next
// starts in, or else has no good page starting in it.
spec fn spares_good_pages(log: [u8], damage: Damaged) -> Bool {
  Damaged { start, end } = damage
  start < end <= log.size
    and if size_of_page(log[start..]) is some(size) {
      if end == start + size {
        samples_of_page(log[start..end]) is none
      } else {
        start + size - checksum_size <= end < start + size and size_of_page(log[end..]) is not none
      }
    } else {
      every at in start..end { size_of_page(log[at..]) is none }
    }
}

// Whether a report is of just the bytes between two good pages with a hole, and they're all
// erased.
spec fn bounds_hole(log: [u8], before: [u8], damage: Damaged) -> Bool {
  Damaged { start, end } = damage
  before.size <= start <= end <= log.size
    and before.size > 0
    and log[start - before.size..start] == before
    and (every at in start..end { log[at] == erased })
    and size_of_page(log[end..]) is some(size)
    and is_hole_between(before, log[end..end + size])
}

// Whether a log has nothing but good pages and erased bytes. It may still have holes.
pub spec fn is_all_pages(log: [u8]) -> Bool {
  decreases log.size

  if log.size == 0 { return true }
  if log[0] == erased { return is_all_pages(log[1..]) }
  size_of_page(log) is some(size) and is_all_pages(log[size..])
}

// What's added to such a log changes none of its samples, and is read as what comes after it.
pub proof fn logs_join(past: Past, first: [u8], second: [u8]) {
  spec between = past_after(past, first)

  require is_all_pages(first) or samples_after(past, first) is not none
  decreases first.size

  claim is_all_pages(first + second) == is_all_pages(second)
  claim past_after(past, first + second) == past_after(between, second)
  claim samples_after(past, first + second)
    == if samples_after(past, first) is some(samples) {
      joined(samples, samples_after(between, second))
    } else {
      none
    }

  claim if is_all_pages(first)
      and is_all_pages(second)
      and salvage_after(past.latest, first) is some(samples) {
    salvage_after(past.latest, first + second)
      == joined(samples, salvage_after(between.latest, second))
  }

  if first.size == 0 { return }
  if first[0] == erased {
    logs_join(past, first[1..], second)
  } else if size_of_page(first) is some(size) {
    page.ignores_what_follows(first, second)
    logs_join(Past { latest: first[..size], allows_hole: false }, first[size..], second)
    if is_all_pages(first) and is_all_pages(second) {
      shares_nothing(first, size)
      shares_nothing(first + second, size)
    }
  }
}

proof fn shares_nothing(log: [u8], end: Int) {
  require checksum_size <= end <= log.size, is_all_pages(log[end..])
  claim shared_size(log[end - checksum_size..]) == 0

  has_no_damage(log[end..])
}

proof fn has_no_damage(log: [u8]) {
  require is_all_pages(log)
  decreases log.size
  claim not comes_to_damage(log)

  if log.size > 0 and log[0] == erased { has_no_damage(log[1..]) }
}

proof fn padding_is_all_pages(padding: [u8]) {
  require every byte in padding { byte == erased }
  decreases padding.size
  claim is_all_pages(padding)

  if padding.size > 0 { padding_is_all_pages(padding[1..]) }
}

// What one more page and its padding do to such a log.
pub proof fn page_joins(log: [u8], bytes: [u8], padding: [u8]) {
  spec past = past_after(no_past(), log)
  spec next = Past { latest: bytes, allows_hole: false }

  require is_all_pages(log), size_of_page(bytes) == bytes.size
  require every byte in padding { byte == erased }

  claim is_all_pages(log + (bytes + padding))
  claim past_after(no_past(), log + (bytes + padding)) == next
  claim samples_in(log + (bytes + padding))
    == if samples_in(log) is some(samples)
        and (past.allows_hole or not is_hole_between(past.latest, bytes)) {
          joined(samples, added_by(past.latest, bytes))
        } else {
          none
        }

  claim if salvage_of(log) is some(samples) {
    salvage_of(log + (bytes + padding)) == joined(samples, added_by(past.latest, bytes))
  }

  page.ignores_what_follows(bytes, padding)
  padding_is_all_pages(padding)
  logs_join(no_past(), log, bytes + padding)
  skips_erased(next, padding, 0, padding.size)
  shares_nothing(bytes + padding, bytes.size)
  skips_to(bytes, padding, 0, padding.size)
}

pub proof fn skips_erased(past: Past, log: [u8], start: Int, end: Int) {
  require 0 <= start <= end <= log.size, every at in start..end { log[at] == erased }
  decreases end - start
  claim samples_after(past, log[start..]) == samples_after(past, log[end..])
  claim past_after(past, log[start..]) == past_after(past, log[end..])

  if start < end { skips_erased(past, log, start + 1, end) }
}

pub proof fn skips_to(latest: [u8], log: [u8], start: Int, end: Int) {
  require 0 <= start <= end <= log.size, every at in start..end { size_of_page(log[at..]) is none }
  decreases end - start
  claim salvage_after(latest, log[start..]) == salvage_after(latest, log[end..])

  if start < end { skips_to(latest, log, start + 1, end) }
}

proof fn damage_is_noticed(past: Past, log: [u8]) {
  require comes_to_damage(log)
  decreases log.size
  claim samples_after(past, log) is none

  if log[0] == erased { damage_is_noticed(past, log[1..]) }
}

// Whether no page starts in the checksum of one of the first's, when the second follows it.
pub spec fn has_no_overlap(first: [u8], second: [u8]) -> Bool {
  decreases first.size

  if first.size == 0 { return true }
  size = size_of_page(first) else return has_no_overlap(first[1..], second)
  (every at in size - checksum_size..size { size_of_page((first + second)[at..]) is none })
    and has_no_overlap(first[size..], second)
}

pub proof fn resumes_anywhere(latest: [u8], log: [u8]) {
  require samples_in(log) is not none
  decreases log.size
  claim samples_after(Past { latest, allows_hole: true }, log) is not none

  if log.size > 0 and log[0] == erased { resumes_anywhere(latest, log[1..]) }
}

pub proof fn all_is_salvaged(past: Past, log: [u8]) {
  require samples_after(past, log) is not none
  decreases log.size
  claim salvage_after(past.latest, log) == samples_after(past, log)

  if log.size == 0 { return }
  if log[0] == erased {
    all_is_salvaged(past, log[1..])
  } else if size_of_page(log) is some(size) {
    next = Past { latest: log[..size], allows_hole: false }
    if comes_to_damage(log[size..]) { damage_is_noticed(next, log[size..]) }
    all_is_salvaged(next, log[size..])
  }
}

pub proof fn undamaged_is_salvaged(past: Past, first: [u8], second: [u8]) {
  require samples_after(past, first) is not none, has_no_overlap(first, second)
  decreases first.size
  claim salvage_after(past.latest, first + second) == joined(
    samples_after(past, first) else never,
    salvage_after(past_after(past, first).latest, second),
  )

  if first.size == 0 { return }
  if first[0] == erased {
    undamaged_is_salvaged(past, first[1..], second)
  } else if size_of_page(first) is some(size) {
    page.ignores_what_follows(first, second)
    prove shared_size((first + second)[size - checksum_size..]) == 0
    undamaged_is_salvaged(Past { latest: first[..size], allows_hole: false }, first[size..], second)
  }
}
