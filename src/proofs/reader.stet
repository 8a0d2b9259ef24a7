// What a whole log's bytes mean.

part of reader

// The samples in a log, or none if it has anything but undamaged pages and erased bytes.
pub spec fn samples_in(log: [u8]) -> [Sample]? {
  decreases log.size

  if log.size == 0 { return [] }
  if log[0] == erased { return samples_in(log[1..]) }
  size = try size_of_page(log)
  (try samples_of_page(log[..size])) + try samples_in(log[size..])
}

// The samples that a reader has yet to give, or none if there's damage ahead of it.
pub spec fn Reader.remaining(self) -> [Sample]? {
  later = try samples_in(@log[@next_page_at..])
  current = @open else return later
  (try current.remaining()) + later
}

spec fn OpenPage.remaining(self) -> [Sample]? {
  if @samples_left == 0 { [] } else { @track.parser(@decoder).parse_samples(@samples_left) }
}

spec fn followed_by(first: Sample, rest: [Sample]?) -> [Sample]? { [first] + try rest }

// Whether damage is just one page with impossible contents, or else has no good page starting in
// it.
spec fn spares_good_pages(log: [u8], damage: Damaged) -> Bool {
  Damaged { start, end } = damage
  start < end <= log.size
    and if size_of_page(log[start..]) is some(size) {
      end == start + size and samples_of_page(log[start..end]) is none
    } else {
      every at in start..end { size_of_page(log[at..]) is none }
    }
}

// A log that's added to an undamaged one reads just as it does alone.
pub proof fn logs_join(first: [u8], second: [u8]) {
  require samples_in(first) is not none, samples_in(second) is not none
  decreases first.size
  claim samples_in(first + second)
    == some((samples_in(first) else never) + (samples_in(second) else never))

  if first.size == 0 { return }
  if first[0] == erased {
    logs_join(first[1..], second)
  } else if size_of_page(first) is some(size) {
    page.ignores_what_follows(first, second)
    logs_join(first[size..], second)
  }
}

pub proof fn erased_is_empty(bytes: [u8]) {
  require every byte in bytes { byte == 0xff }
  claim samples_in(bytes) == some([])

  if bytes.size > 0 { erased_is_empty(bytes[1..]) }
}
