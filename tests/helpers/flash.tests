// What may become of pages in flash.

import celllog { Sample }
import crc
import ./logger { Logger, Save }
import ./samples { two_cells }

pub fn flipped(page: [u8]) -> List<u8> {
  var damaged = copy page
  damaged[page.size / 2] ^= 1
  damaged
}

pub fn erased(size: Size) -> List<u8> { List.filled(size, u8(0xff)) }

// Makes a page's checksum right again, as only a forger would.
pub fn reseal(edit page: [u8]) {
  end = page.size - 4
  page.store_le32(end, crc.crc32(0, page[..end]))
}

// Returns a log of these pages, with the chosen ones erased.
pub fn without(pages: [List<u8>], lost: [Int]) -> List<u8> {
  var log = List<u8>()
  for at, page in pages {
    log.extend(if lost.has(at) { erased(page.size) } else { page })
  }

  log
}

pub type Call = add(Save) | flush(Save) | restart

// What becomes of a page after it's stored.
pub type Fate = kept | padded | flipped | torn | erased | left_out

// A page in flash, with the times of its first and last samples, and of its writer's first.
pub data Stored { bytes: List<u8>, first: Int, last: Int, restarted_at: Int, fate: Fate }

// Makes these calls, in pages so small that they often fill. Each new sample has the next time, so
// the times say what a page has without reading it. A refused sample is added again, unless `drops`
// says to drop it. Those and the fates are given out in turn.
pub fn stored_by(
  calls: [Call],
  fates: [Fate],
  drops: [Bool] = [],
  page_size: Int = 64,
) -> List<Stored> {
  var logger = Logger.new(two_cells, page_size), stored = List<Stored>()
  var time = 0, accepted_at = -1, restarted_at = 0
  for at, call in calls {
    (first, last) = (accepted_at + 1 - logger.writer.unsaved, accepted_at)
    match call {
      :add(save) => {
        sample = Sample { time, current_ma: 5000, voltages_mv: [3500, u16(3490 + time * 7 % 20)] }
        if logger.add(sample, save) {
          (accepted_at, time) = (time, time + 1)
        } else if not drops.is_empty() and drops[at % drops.size] {
          time += 1
        }
      }
      :flush(save) => logger.flush(save)
      :restart => (logger, restarted_at) = (Logger.new(two_cells, page_size), time)
    }

    for bytes in replace(edit logger.pages, []) {
      fate = if fates.is_empty() { Fate.kept } else { fates[stored.size % fates.size] }
      stored.push(Stored { bytes, first, last, restarted_at, fate })
    }
  }

  stored
}

pub fn Stored.is_good(self) -> Bool { @fate is :kept | :padded }

// Returns what's left of the page.
pub fn Stored.remains(self) -> List<u8> {
  match @fate {
    :kept => @bytes
    :padded => @bytes + erased(7)
    :flipped => flipped(@bytes)
    :torn => copy @bytes[..@bytes.size / 2]
    :erased => erased(@bytes.size)
    :left_out => []
  }
}
