# Notes

## Open questions
- **May a cell that's connected late pull another's sag while it learns its own?** It may for now, as
  README.md says. Its return teaches nothing, but its wrong sag is then shared out just as in a ride with
  sound wires. To stop that would take a change to how those rides teach, or a larger header.

## Rules that must always hold
1. The log blames the same cell as the sensors did, at every sample, ties included.
2. No voltage moves across the cutoff, onto it or off it.
3. No voltage is further from what was measured than its error limit, which is the finer one near
   cutoff and when cells compete for lowest place.
4. A disconnected sensor comes back as missing, and a connected one never does.
5. Every sample that reached the flash in a good page comes back exactly once, whatever `save`
   reported, in order, and with its time and its current.
6. Damage to a log is reported, costs only the pages that it touched, and never crashes the reader.
7. The logger's memory doesn't grow, however long it runs.
8. A log that an earlier release wrote still reads as the same samples and fits.
9. Given the log's own cutoff, a replayed ride blames the same cell as the sensors' readings would.
10. A hole in the middle of a writer's log is always reported, and a whole log never is. If a logger
    drops the refused samples and logs on, that's reported. If it adds them again, it isn't.
11. Standing still doesn't change a cell's sag, if the logged current stays within 250 mA of a steady
    value. That's after rounding to the current step.
12. Apart from sags, a survey says just what the sensors' own voltages would, with the logged currents.
    A log from before rounding kept stray readings apart is judged by its logged voltages.
13. If times never go backward, a ride given as complete is just as it would be without the reported
    damage.
14. Every loaded sample that a log gives is in exactly one ride, and no bytes crash a survey.
15. A survey's memory doesn't grow with the log.
16. A survey never blames a cell for a stray reading, which is one below a quarter of the cutoff that it
    was logged with. It treats that as missing, and counts it. A replay and a Ride take it as a voltage.
    In an old log, as in rule 12, it's the logged voltage that is stray or not, whatever the sensor read.
17. Stray readings change neither where rides start and end, nor how many loaded samples they have.
18. A cell's sag never changes while its readings are missing or stray. Losing readings, or getting them
    back, is never taken for any cell's sag. This holds from version 3, until the logger restarts.

## Other rules
- Times are kept exactly, in any unit, and may repeat or go backward.
- A quarter of the cutoff isn't rounded. With a cutoff of 3000 mV, 750 isn't stray, and with 3001 it is.
- Whether a cell is near cutoff, or competes for lowest place, is judged on the measured voltages.
- A current halfway between two steps is rounded away from zero.
- A page's first sample has its exact voltages. A page ends after 65,535 samples, even if it has room.
- A sample with the wrong number of voltages is refused, and changes nothing. It neither makes a hole
  nor settles one.
- A page whose `save` fails is offered again, with any samples that have joined it since.
- Pages are replayed in the order that they're given, so a logger that overwrites its oldest has to
  give the oldest first. A copy of a page that comes after a later page, or after a longer copy, is
  out of order, so its samples come again.
- It's a hole if a version 1 page is followed by a newer page that isn't its writer's first. A version 1
  page itself may follow anything.
- A torn page is whole again if the bytes after it happen to be just those that it lost. Its samples
  are then given. If those bytes begin the next page, the tear is reported and that page is given too.
- A page of a later version of the format is reported as damage.
- A page that has the right checksum but impossible contents may give some samples before it's
  reported. The checksum guards against accidents, and not forgery. So such a page may spoil a ride
  that's given as complete.
- Offsets and sags are estimates. A sag starts at zero with each new writer, is learned as the
  current changes, and stops at 1 ohm. A page's first sample teaches nothing, so a logger that
  flushes after every sample learns no sags. From version 2, a sag is given to the nearest 31 microohms.
- A cell is "seen while the load changes" if it has a good reading both before and after the change.
- `reader.fit` gives a stray cell the sag that it had, and the offset that it reads.
- A sample that's refused because a full page couldn't be saved may still have taught the sags, if it
  shows a change of load.
- For a Ride, a cell that's exactly at the cutoff hasn't fallen below it. If two cells were lowest
  equally often, the smaller index is blamed.
- The summary of a log with no samples has no cells.
- A new cutoff ends a ride, but the cells' figures carry on. Each sample is judged by its own cutoff.
- Damage before a log's first sample, or after its last, marks a ride like any other report.
- An incomplete ride still counts for the cells that were missing in it, and for their sags.
- A stray reading that's inside a ride but isn't loaded is counted, and doesn't make its cell missing.
- Stray readings in an incomplete ride are counted too.
