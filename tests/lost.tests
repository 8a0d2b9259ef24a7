// A page may be wholly erased or left out, and then leaves no damaged bytes behind.

import celllog { Damaged }
import ./helpers/flash { Call, Fate, Stored, erased, flipped, stored_by }
import ./helpers/logger { Logger, three_pages }
import ./helpers/reading { Answer, answers, report, times }
import ./helpers/samples { a, b, loaded }

test "a page that's erased, left out or damaged is reported once" {
  [first, middle, last] = three_pages()
  remains = each(erased(middle.size), [], flipped(middle))
  expect answers(first + remains + last)
    == times(0, 2) + report(first.size, remains.size) + times(6, 8)
}

test "a report makes sense even if it has no bytes" {
  expect "{Damaged { start: 55, end: 55 }}" == "samples are missing from the log at byte 55"
  expect "{Damaged { start: 55, end: 110 }}" == "the log is damaged from byte 55 up to byte 110"
}

test "a log may begin and end at any page, and be padded" {
  [first, middle, last] = three_pages()
  expect answers(middle + last) == times(3, 8)
  expect answers(first + middle) == times(0, 5)
  expect answers(erased(first.size) + middle + erased(last.size)) == times(3, 5)
  expect answers([first, middle, last].flat_map(page => page + erased(100))) == times(0, 8)
}

test "pages that are out of order are replayed as given, with a report at each hole" {
  [first, middle, last] = three_pages()
  expect answers(first + last + middle)
    == times(0, 2)
      + report(first.size, 0)
      + times(6, 8)
      + report(first.size + last.size, 0)
      + times(3, 5)
}

test "losing the longer copy of a page is reported" {
  var logger = Logger.new()
  logger.add_all(loaded(0, 2, a))
  logger.flush(:stores_and_fails)
  logger.add_all(loaded(3, 6, b))
  logger.flush()
  logger.add_all(loaded(7, 7, b))
  logger.flush()

  [first, second, later] = logger.pages else panic("three pages were stored")
  expect answers(first + erased(second.size) + later)
    == times(0, 2) + report(first.size, second.size) + times(7, 7)
}

test "a jump in the times isn't a loss" {
  var logger = Logger.new()
  for first in [0, 1000, -50] {
    logger.add_all(loaded(first, first + 2, a))
    logger.flush()
  }

  expect answers(logger.pages.join([])) == times(0, 2) + times(1000, 1002) + times(-50, -48)
}

test "a new writer's lost first page is reported, even if it was as long as the old writer's log" {
  var earlier = Logger.new()
  earlier.add_all(loaded(0, 2, [3500, 3601]))
  earlier.flush()

  [_, middle, _] = three_pages()
  first = earlier.pages[0]
  expect answers(first + middle) == times(0, 2) + report(first.size, 0) + times(3, 5)
}

// Works out what a reader should say from the history of each page, and not from its bytes.
fn expected_answers(stored: [Stored]) -> List<Answer> {
  var expected = List<Answer>(), at = 0, next_time = 0
  var damage_start: Int? = none, good_end: Int? = none
  for page in stored {
    if page.is_good() {
      is_after_hole = page.first > next_time and page.first > page.restarted_at
      if (damage_start else if is_after_hole { good_end } else { none }) is some(start) {
        expected += report(start, at - start)
      }

      expected += times(max(page.first, next_time), page.last)
      (next_time, damage_start, good_end) = (page.last + 1, none, at + page.bytes.size)
    } else if page.fate is :flipped | :torn and damage_start is none {
      damage_start = at
    }

    at += page.remains().size
  }

  if damage_start is some(start) { expected + report(start, at - start) } else { expected }
}

test "each hole is reported once, with its bounds, and nothing else is" (
  calls: List<Call>,
  fates: List<Fate>,
) {
  // A few drawn calls seldom store many pages, so they're made several times over.
  stored = stored_by(calls + calls + calls + calls, fates)
  expect answers(stored.flat_map(page => page.remains())) == expected_answers(stored)
}

// A page of 54 bytes has room for just one sample.
type TinyPage = Int where 54 <= it <= 60

test "samples that a logger dropped are reported just as lost pages are, and no others" (
  calls: List<Call>,
  fates: List<Fate>,
  drops: List<Bool>,
  page_size: TinyPage,
) {
  stored = stored_by(calls + calls + calls + calls, each(fates, []), drops, page_size)
  expect answers(stored.flat_map(page => page.remains())) == expected_answers(stored)
}
