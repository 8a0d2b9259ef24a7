# Notes

## Open questions
The owner should know of the first. The spec is a brief, so all of these were decided here.
- **Can rules 12 and 16 hold for stray readings in old logs?** Not always. Rounding used to be free to
  move a reading across a quarter of the cutoff, and to change which cell is lowest apart from the stray
  ones. The writer now keeps both, in the same format. An older log has lost them for good, so it's
  judged by its logged voltages.
- **Is a quarter of the cutoff rounded?** No. With a cutoff of 3000 mV, 750 isn't stray, and with 3001 it is.
- **Which cell wins a tie?** The one with the smallest index. A missing cell is never the lowest.
- **Is a voltage that equals the cutoff across it?** Controllers differ, so the log keeps all three
  cases apart: below, exactly at, and above.
- **When are cells "near cutoff", or "competing"?** Both are settings, and both are judged on the
  measured voltages.
- **May the current be rounded?** The spec only rounds voltages, so it's exact unless the caller
  asks for a step.
- **When has a bike that slows gently stopped?** Each step of a gentle ride is as small as noise, and
  such rides have to teach sags. So a gentle stop is allowed 64 samples, as README.md says.
- **Is it a hole if a version 1 page is followed by a newer page that isn't its writer's first?** Yes,
  since that writer's earlier samples are missing. A version 1 page itself may follow anything.
- **Does damage before a log's first sample, or after its last, mark a ride?** Yes, like any other
  report. It's only the start and the end themselves that mark nothing.
- **What starts afresh with another pack?** Just the cells' figures, and so the suspect. The counts of
  rides, incomplete rides and reports are of the whole log.
- **Can a forged page spoil a ride that's given as complete?** Yes. Such a page may give samples before
  it's reported, as below, and a ride may end among them. Rule 13 is about accidents.

## Rules that must always hold
1. The log blames the same cell as the sensors did, at every sample, ties included.
2. No voltage moves across the cutoff, onto it or off it.
3. No voltage is further from what was measured than its error limit, which is the finer one near
   cutoff and when cells compete for lowest place.
4. A disconnected sensor comes back as missing, and a connected one never does.
5. Every sample that reached the flash in a good page comes back exactly once, whatever `save`
   reported, in order, and with its time and its current.
6. Damage to a log is reported, costs only the pages that it touched, and never crashes the reader.
7. The logger's memory doesn't grow, however long it runs.
8. A log that an earlier release wrote still reads as the same samples and fits.
9. Given the log's own cutoff, a replayed ride blames the same cell as the sensors' readings would.
10. A hole in the middle of a writer's log is always reported, and a whole log never is. If a logger
    drops the refused samples and logs on, that's reported. If it adds them again, it isn't.
11. Standing still doesn't change a cell's sag.
12. Apart from sags, a survey says just what the sensors' own voltages would, with the logged currents.
13. If times never go backward, a ride given as complete is just as it would be without the reported
    damage.
14. Every loaded sample that a log gives is in exactly one ride, and no bytes crash a survey.
15. A survey's memory doesn't grow with the log.
16. A survey never blames a cell for a stray reading, which is one below a quarter of the cutoff that it
    was logged with. It treats that as missing, and counts it. A replay and a Ride take it as a voltage.
17. Stray readings change neither where rides start and end, nor how many loaded samples they have.
18. A cell's sag never changes while its readings are missing or stray. Losing readings, or getting them
    back, is never taken for any cell's sag. This holds from version 3, until the logger restarts.

## Other rules
- Times are kept exactly, in any unit, and may repeat or go backward.
- A current halfway between two steps is rounded away from zero.
- A page's first sample has its exact voltages. A page ends after 65,535 samples, even if it has room.
- A sample with the wrong number of voltages is refused, and changes nothing. It neither makes a hole
  nor settles one.
- A page whose `save` fails is offered again, with any samples that have joined it since.
- The default page size suits up to 237 cells. A larger pack is refused until it's given a larger one.
- Pages are replayed in the order that they're given, so a logger that overwrites its oldest has to
  give the oldest first. A copy of a page that comes after a later page, or after a longer copy, is
  out of order, so its samples come again.
- A torn page is whole again if the bytes after it happen to be just those that it lost. Its samples
  are then given. If those bytes begin the next page, the tear is reported and that page is given too.
- A page of a later version of the format is reported as damage.
- A page that has the right checksum but impossible contents may give some samples before it's
  reported. The checksum guards against accidents, and not forgery.
- Offsets and sags are estimates. A sag starts at zero with each new writer, is learned as the
  current changes, and stops at 1 ohm. A page's first sample teaches nothing, so a logger that
  flushes after every sample learns no sags. From version 2, a sag is given to the nearest 31 microohms.
- A cell is "seen while the load changes" if it has a good reading both before and after the change.
- `reader.fit` gives a stray cell the sag that it had, and the offset that it reads.
- A sample that's refused because a full page couldn't be saved may still have taught the sags, if it
  shows a change of load.
- For a Ride, a cell that's exactly at the cutoff hasn't fallen below it. If two cells were lowest
  equally often, the smaller index is blamed.
- The summary of a log with no samples has no cells.
- A new cutoff ends a ride, but the cells' figures carry on. Each sample is judged by its own cutoff.
- An incomplete ride still counts for the cells that were missing in it, and for their sags.
- A stray reading that's inside a ride but isn't loaded is counted, and doesn't make its cell missing.
- Stray readings in an incomplete ride are counted too.
