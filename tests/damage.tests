import celllog { Damaged, Settings }
import crc
import random
import ./helpers/flash { reseal }
import ./helpers/logger { log_of, pages_of }
import ./helpers/reading { Salvage, replay, salvage }
import ./helpers/samples { jostling }

fn jostling_pages() -> [List<u8>; 3] {
  pages = pages_of(Settings { cell_count: 3, cutoff_mv: 3000 }, jostling(3, 100), 100)
  [pages[0], pages[1], pages[2]]
}

// Returns the page that a logger whose clock was set differently would write, with this checksum.
fn with_checksum(page: [u8], checksum: u32) -> List<u8> {
  (time_at, end) = (20, page.size - 4)
  var moved = copy page, register = ~checksum
  moved.store_le32(time_at, 0)

  // This runs the checksum backward as far as the time, which then makes up the difference.
  for byte in reverse moved[time_at..end] {
    for _ in 0..8 {
      register = if register >> 31 == 1 {
        ((register ^ 0xedb8_8320) << 1) | 1
      } else {
        register << 1
      }
    }

    register ^= u32(byte)
  }

  moved.store_le32(time_at, register ^ ~crc.crc32(0, moved[..time_at]))
  reseal(edit moved)
  expect moved.load_le32(end) == checksum
  moved
}

test "any flipped bit is reported, and costs only its own page" {
  [first, middle, last] = jostling_pages()
  samples = replay(first) + replay(last)
  for bit in 0..middle.size * 8 {
    var flipped = middle
    flipped[bit / 8] ^= u8(1) << (bit % 8)
    damage = Damaged { start: first.size, end: first.size + middle.size }
    expect salvage(first + flipped + last) == Salvage { samples, damage: [damage] }
  }
}

test "a page that a power cut tore is reported, wherever it stopped" {
  [first, middle, last] = jostling_pages()
  for size in 1..middle.size {
    torn = first + middle[..size]
    at_end = Damaged { start: first.size, end: torn.size }
    expect salvage(torn) == Salvage { samples: replay(first), damage: [at_end] }

    padded = torn + List.filled(100 - size, u8(0xff))
    before_last = Damaged { start: first.size, end: padded.size }
    expect salvage(padded + last)
      == Salvage { samples: replay(first) + replay(last), damage: [before_last] }
  }
}

test "a page that's torn one byte short doesn't take the next page's first byte" {
  pages = pages_of(Settings { cell_count: 3, cutoff_mv: 3000 }, jostling(3, 5000), 70)
  at = try pages.find_where(page => page.last() == 'C')
  (torn, next) = (pages[at][..pages[at].size - 1], pages[at + 1])

  intact = replay(next)
  found = salvage(torn + next)
  expect found.samples.last_items(intact.size) == intact
  expect found.damage == [Damaged { start: 0, end: torn.size }]
}

test "losing the bytes on either side of a join is reported, and costs no other page" (seed: Int) {
  settings = Settings { cell_count: each(3, 67, 255), cutoff_mv: 3000 }
  pages =
    List.filled_by(3, at => log_of(settings, jostling(settings.cell_count, 2, seed +% at), 4096))
  (first, last) = (pages[0], pages[2])

  // The worst checksums are those that end as the next page begins.
  var checksum = copy pages[1].last_items(4)
  shared = each(0..=3)
  checksum[4 - shared..].copy_from(last[..shared])
  middle = with_checksum(pages[1], checksum.load_le32(0))
  (before, between, after) = (replay(first), replay(middle), replay(last))
  expect replay(first + middle + last) == before + between + after

  // A page is given just if all of its bytes can still be found, even if some are its neighbor's.
  for lost in 1..=5 {
    torn = middle[..middle.size - lost] + last
    expect salvage(first + torn) == Salvage {
      samples: if torn.starts_with(middle) { before + between + after } else { before + after },
      damage: [Damaged { start: first.size, end: first.size + middle.size - lost }],
    }

    headless = middle + last[lost..]
    found = salvage(first + headless)
    expect found.damage.size == 1
    expect found.samples
      == if headless.ends_with(last) { before + between + after } else { before + between }
  }
}

test "erased flash around pages isn't damage" {
  [first, middle, _] = jostling_pages()
  erased = List.filled(37, u8(0xff))
  expect replay(erased + first + erased + middle + erased) == replay(first + middle)
}

test "something that isn't a log is reported" {
  expect replay("time,current,cell 1") fails Damaged { start: 0, end: 19 }
  expect replay([0, 0, 0]) fails Damaged { start: 0, end: 3 }
}

test "a page of a later version is reported, and not misread" {
  var page = copy jostling_pages()[0]
  page[2] = 4
  reseal(edit page)
  expect salvage(page) == Salvage { samples: [], damage: [Damaged { start: 0, end: page.size }] }
}

test "a page whose count of samples is forged is reported" {
  var page = copy jostling_pages()[0]
  page.store_le16(6, each(u16(0), 1, 2, 65_535))
  reseal(edit page)
  expect salvage(page).damage == [Damaged { start: 0, end: page.size }]
}

test "each exact copy of a forged page is reported too" {
  var page = copy jostling_pages()[1]
  page.store_le16(6, each(u16(2), 65_535))
  reseal(edit page)

  (once, between) = (salvage(page), List.filled(each(0, 3), u8(0xff)))
  second = page.size + between.size
  expect salvage(page + between + page) == Salvage {
    samples: once.samples + once.samples,
    damage: once.damage + [Damaged { start: second, end: second + page.size }],
  }
}

test "a forged page can't crash the reader, or harm the next page" (seed: Int) {
  [first, middle, _] = jostling_pages()
  var forged = first, rng = random.new(seed)
  for _ in 0..rng.between(1, 8) { forged[rng.between(6, first.size - 5)] = u8(rng.below(256)) }
  reseal(edit forged)

  intact = replay(middle)
  found = salvage(forged + middle)
  expect found.samples.last_items(intact.size) == intact

  // A forged number or count can make it seem that samples are missing before the next page.
  alone = salvage(forged).damage
  expect alone.all(damage => damage == Damaged { start: 0, end: first.size })
  if alone.is_empty() and number_after(forged) != number_after(first) {
    expect found.damage == [Damaged { start: first.size, end: first.size }]
  } else {
    expect found.damage == alone
  }
}

// Returns the number of the sample after those in this page of three cells.
fn number_after(page: [u8]) -> u32 { page.load_le32(46) +% u32(page.load_le16(6)) }
