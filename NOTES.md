# Notes

## Rules that must always hold
1. The log has the same lowest cell as the sensors did, at every sample, ties included. Given the log's
   own cutoff, a replayed `Ride` blames the same cell as their readings would.
2. No voltage moves across the cutoff, onto it or off it. Nor does one move further than its error
   limit, which is the finer one near cutoff and when cells compete for lowest place.
3. A disconnected sensor comes back as missing, and a connected one never does.
4. Every sample that reached the flash in a good page comes back exactly once, whatever `save`
   reported, in order, and with its time and its current.
5. Damage, and a hole in the middle of a writer's log, are always reported, and a whole log never is.
   Refused samples are a hole if the logger drops them and logs on, and not if it adds them again.
6. Damage costs only the pages that it touched, and no bytes crash a reader or a survey.
7. Neither a logger's memory nor a survey's grows with the log.
8. A log that an earlier release wrote still reads as the same samples and fits.
9. Standing still doesn't change a cell's sag, if the logged current stays within 250 mA of a steady
   value. That's after rounding to the current step.
10. A cell's sag never changes while its readings are missing or stray. Losing readings, or getting them
    back, is never taken for any cell's sag. This holds from version 3, until the logger restarts.
11. Apart from sags, a survey says just what the sensors' own voltages would, with the logged currents.
    A log from before rounding kept stray readings apart is judged by its logged voltages, even as to
    which are stray.
12. Every loaded sample that a log gives is in exactly one ride. If times never go backward, a ride
    given as complete is just as it would be without the reported damage.
13. A survey never blames a cell for a stray reading, which is one below a quarter of the cutoff that it
    was logged with. It treats that as missing, and counts it. Stray readings change neither where rides
    start and end, nor how many loaded samples they have.

## Other rules
### Logging
- Times may repeat or go backward.
- A quarter of the cutoff isn't rounded. With a cutoff of 3000 mV, 750 isn't stray, and with 3001 it is.
- Whether a cell is near cutoff, or competes for lowest place, is judged on the measured voltages.
- A current halfway between two steps is rounded away from zero.
- A page ends after 65,535 samples, even if it has room.
- A sample with the wrong number of voltages is refused, and changes nothing. It neither makes a hole
  nor settles one.
- A page whose `save` fails is offered again, with any samples that have joined it since.

### Replaying
- A copy of a page that comes after a later page, or after a longer copy, is out of order, so its samples
  come again.
- It's a hole if a version 1 page is followed by a newer page that isn't its writer's first.
- A torn page is whole again if the bytes after it happen to be just those that it lost. Its samples
  are then given. If those bytes begin the next page, the tear is reported and that page is given too.
- A page of a later version of the format is reported as damage.
- The checksum guards against accidents, and not forgery. A page that has the right checksum but
  impossible contents may give some samples before it's reported, and so spoil a ride that's given as
  complete.

### Sags
- A sag stops at 1 ohm. From version 2, it's given to the nearest 31 microohms.
- A page's first sample teaches nothing, so a logger that flushes after every sample learns no sags.
- A sample that's refused because a full page couldn't be saved may still have taught the sags, if it
  shows a change of load.
- `reader.fit` gives a stray cell the sag that it had, and the offset that it reads.

### Rides and surveys
- A cell that's exactly at the cutoff hasn't fallen below it.
- If two cells were lowest equally often, a `Ride` blames the smaller index.
- The summary of a log with no samples has no cells.
- The cells' figures carry on past a new cutoff, and each sample is judged by its own.
- Damage before a log's first sample, or after its last, marks a ride like any other report.
- An incomplete ride still counts for the cells that were missing in it, for their sags and for their
  stray readings.
- A stray reading that's inside a ride but isn't loaded doesn't make its cell missing.
