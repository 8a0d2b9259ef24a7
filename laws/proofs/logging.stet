// The logger that `log_and_replay` drives. Its claims say what holds from one call to the next.

part of logging

// A writer, the flash that it saves to, and each sample that it has accepted.
type Logger {
  settings: Settings,
  page_size: Int,
  writer: Writer,
  flash: Flash = Flash {},
  accepted: List<Sample> = [],
  // The time of the first sample that has been refused since one was last accepted.
  refused: Int? = none,
  // How many holes there have been, and the accepted samples that followed the first and the
  // latest.
  holes: Size = 0,
  first_hole: Int? = none,
  latest_hole: Int? = none,
}
  claim @writer.chosen_settings() == @settings and @writer.page_size() == @page_size
  claim all_suit(@flash.pages, @settings, @page_size)
  claim all_numbered(@flash.pages, @origin())
  claim if next_mark(@writer).place == :first { @flash.pages.size == 0 }
  claim next_mark(@writer).place == :later or (@accepted.size == @writer.unsaved and @holes == 0)
  claim @refused == first_refused(@writer) and (@refused is none or @accepted.size > 0)
  claim 0 <= @accepted.size - @writer.unsaved <= @flash.stored <= @accepted.size
  claim @holes <= @accepted.size and (@first_hole is none) == (@latest_hole is none)
  claim if @first_hole is some(first) and @latest_hole is some(latest) {
    (first == latest or first < @flash.stored)
      and first <= latest <= @accepted.size - @writer.unsaved
      and latest < @accepted.size
  }
  claim is_all_pages(@flash.bytes)
  claim (samples_in(@flash.bytes) is none) == (@first_hole is some(at) and at < @flash.stored)
  claim salvage_of(@flash.bytes) is some(saved)
    and saved.size == @flash.stored
    and all_keep_rules(@settings, @accepted, saved + @writer.logged[@copied()..])
  claim awaits(
    past_after(no_past(), @flash.bytes),
    next_mark(@writer),
    @writer.logged[..@copied()],
    @latest_hole == @flash.stored,
  )

// Whether each page is numbered as its writer's first sample was, plus the samples before it.
spec fn all_numbered(pages: [NumberedPage], origin: u32) -> Bool {
  every page in pages {
    mark_in(page.bytes) is some(mark)
      and mark.number == u32.wrap(origin + page.start_number)
      and (page.start_number == 0 or mark.place == :later)
      and 0 <= page.start_number < page.end_number
      and count_in(page.bytes) == page.end_number - page.start_number
  }
}

// The number of the writer's first sample.
spec fn Logger.origin(self) -> u32 {
  u32.wrap(next_mark(@writer).number - (@accepted.size - @writer.unsaved + @holes))
}

// How many of the open page's samples a failed save has stored.
spec fn Logger.copied(self) -> Int { @flash.stored - (@accepted.size - @writer.unsaved) }

data Flash {
  bytes: List<u8> = [],
  // Each page that was passed to it, whether or not it was stored.
  pages: List<NumberedPage> = [],
  // How many of the accepted samples have reached it.
  stored: Int = 0,
}

// Whether a log is ready for a page with this mark, and already has these of its samples.
spec fn awaits(past: Past, mark: Mark, copied: [Sample], is_at_hole: Bool) -> Bool {
  if copied.size > 0 {
    not is_at_hole
      and mark.place != :first
      and mark_in(past.latest)?.number == mark.number
      and samples_of_page(past.latest) == some(copied)
  } else if mark.place == :later {
    not past.allows_hole
      and count_in(past.latest) > 0
      and mark_in(past.latest) is some(earlier)
      and mark.number == u32.wrap(earlier.number + count_in(past.latest) + Int(is_at_hole))
  } else {
    not is_at_hole and past.latest.size == 0
  }
}

fn Logger.add(edit self, reading: Sample, call: Call) {
  claim @settings == old @settings
  claim @accepted == old @accepted + [reading] or @accepted == old @accepted
  claim if call.save == :stores and reading.voltages_mv.size == @settings.cell_count {
    @accepted == old @accepted + [reading]
  }

  claim if call.save == :stores and old @refused is none {
    @refused is none and @first_hole == old @first_hole
  }

  claim if (old self).copied() == 0 and call.save != :stores_and_fails { @copied() == 0 }

  unsaved = @unsaved()
  @writer.add(reading, bytes => @flash.save(bytes, call, unsaved)) catch _ {
    if reading.voltages_mv.size == @settings.cell_count and @refused is none {
      @refused = reading.time
    }

    return
  }

  is_hole = @refused is some(time) and time != reading.time

  // The sample either joins the open page, or starts one with all before it in the flash.
  prove if @writer.unsaved == 1 {
    @flash.stored == @accepted.size
      and awaits(past_after(no_past(), @flash.bytes), next_mark(@writer), [], is_hole)
  } else {
    not is_hole and @flash == old @flash and next_mark(@writer) == next_mark(old @writer)
  }

  prove all_numbered(@flash.pages, (old self).origin())

  // The flash and the open page have what they had between them, and then this sample.
  spec before = (salvage_of(old @flash.bytes) else []) + (old @writer.logged)[(old self).copied()..]
  spec latest = @writer.logged[@writer.logged.size - 1]
  prove salvage_of(@flash.bytes) is some(saved)
    and saved.size == @flash.stored
    and saved + @writer.logged[@flash.stored - (@accepted.size + 1 - @writer.unsaved)..]
      == before + [latest]
  prove all_keep_rules(@settings, @accepted + [reading], before + [latest])

  // A page that's stored adds a report just if it follows a hole.
  prove (@flash.bytes == old @flash.bytes and @flash.stored == old @flash.stored)
    or (@flash.stored == @accepted.size
      and (samples_in(@flash.bytes) is none)
        == (samples_in(old @flash.bytes) is none or unsaved.is_at_hole))

  // Any new hole is ahead of what the flash has, so it's only an earlier one that can be reported.
  prove (samples_in(@flash.bytes) is none) == (@first_hole is some(at) and at < @flash.stored)
  if is_hole {
    @holes += 1
    (@first_hole, @latest_hole) = (@first_hole else @accepted.size, @accepted.size)
  }

  @refused = none
  @accepted.push(reading)
}

fn Logger.flush(edit self, call: Call) {
  claim @settings == old @settings and @accepted == old @accepted
  claim if call.save == :stores { @writer.unsaved == 0 }
  claim if (old self).copied() == 0 and call.save != :stores_and_fails { @copied() == 0 }

  unsaved = @unsaved()
  @writer.flush(bytes => @flash.save(bytes, call, unsaved)) catch _ {}
}

// What the writer holds in memory. Its indexes are among the accepted samples, so unlike a page's
// numbers, they don't count holes.
data Unsaved {
  start_index: Size,
  end_index: Size,
  holes_before: Size,
  // Whether there's a hole between it and what the flash has.
  is_at_hole: Bool,
  mark: ProofOnly<Mark>,
  samples: ProofOnly<List<Sample>>,
}

fn Logger.unsaved(self) -> Unsaved {
  Unsaved {
    start_index: @accepted.size - @writer.unsaved,
    end_index: @accepted.size,
    holes_before: @holes,
    is_at_hole: @latest_hole == @flash.stored,
    mark: proof_only(next_mark(@writer)),
    samples: @writer.logged,
  }
}

fn Unsaved.numbered(self, page: [u8]) -> NumberedPage {
  NumberedPage {
    bytes: page,
    start_number: @start_index + @holes_before,
    end_number: @end_index + @holes_before,
  }
}

fn Flash.save(edit self, page: [u8], call: Call, unsaved: Unsaved) {
  spec copied = old @stored - unsaved.start_index

  claim @pages == old @pages + [unsaved.numbered(page)]
  claim fails == (call.save != :stores)
  claim if call.save == :refuses {
    @bytes == old @bytes and @stored == old @stored
  } else {
    @stored == unsaved.end_index
  }

  claim if call.save != :refuses
      and holds(page, unsaved.mark, unsaved.samples)
      and 0 <= copied <= unsaved.samples.size
      and awaits(
        past_after(no_past(), old @bytes),
        unsaved.mark,
        unsaved.samples[..copied],
        unsaved.is_at_hole,
      )
      and is_all_pages(old @bytes)
      and salvage_of(old @bytes) is some(saved) {
    is_all_pages(@bytes)
      and salvage_of(@bytes) == some(saved + unsaved.samples[copied..])
      and (samples_in(@bytes) is none) == (samples_in(old @bytes) is none or unsaved.is_at_hole)
      and past_after(no_past(), @bytes) == Past { latest: page, allows_hole: false }
  }

  @pages.push(unsaved.numbered(page))
  if call.save != :refuses {
    padding = List.filled(call.padding, u8(0xff))
    proof if size_of_page(page) == page.size and is_all_pages(@bytes) {
      page_joins(@bytes, page, padding)
    }

    @bytes.extend(page + padding)
    @stored = unsaved.end_index
  }

  call.report()
}
