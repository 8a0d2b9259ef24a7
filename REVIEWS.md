# Reviews
Both reviews below have been dealt with. Their bugs in sags and in reading copies are fixed, and dropped
samples are reported. README.md gives each of their other points as a limit.

## 2027-01-09, of 0d4cc34
I called the package from another project, and compared it with a separate model on 32,000 random logs.
They had ties, stray and missing readings, extreme settings and times, 1 to 255 cells, failed saves,
restarts, and pages that were torn, flipped, erased or left out. Every sample came once and kept the
rules, and each survey matched. I also ran README.md's example, the demo and the benchmark, timed forged
and repeated pages, and built rides from known sags. I found no lost sample, no panic, and no blame that
breaks a rule.

Below, the cutoff is 3000 mV, settings are the defaults, and there's a sample a second, unless it says
otherwise. A cell with a known sag reads 3900 mV less that sag times the current.

### Bugs
1. **A stray reading can spoil every cell's sag for the rest of a ride.** Take 13 cells that sag by
   12 mV/A, except cell 1, by 18. Times 0 to 599 draw 2 A and 12 A in turn, and times 600 to 2399 draw 6 A.
   Cells 0 and 2 read 0 at time 600 alone.
   - Right: about 12.0, 17.2, 12.0 and 12.0 mV/A for cells 0 to 3, as with those two readings missing.
     README.md says that a stray reading disturbs sags "for some tens of samples", and 1,799 follow.
   - Seen: the summary has 0.6, 7.8, 0.6 and 2.5. Cells 1 and 3 had no stray reading.
   - One stray reading is enough. With just cells 0 and 1, 13 A in place of 6, and only cell 0 reading 0,
     it has 18.7 and 18.2, and not 12.9 and 17.6. So the healthy cell looks the worse. With all 13, and
     15 A, cell 0 has 14.5 and not 12.0.
   - In 40 rides like the demo's, an error of over 2 mV/A lasted up to 97 samples after one stray reading,
     and 196 after two at once. The suspect isn't affected, but README.md says to check it by the sags.
2. **Spare copies of a long page take minutes to read.** Take 13 cells at 0 mA, with `current_step_ma: 50`.
   All read 3900 mV, except cell 8, 3860. Add times 0 to 79,934, with a `save` that stores each page and
   then fails, and flush with success. So saves time out for the last four hours. The log is 2.6 MB, and
   is 14,401 copies of one page of 65,535 samples.
   - Right: seconds at most. README.md allows such a `save`, one copy takes 7 ms to survey, and the
     benchmark reads eight weeks, in 3.7 MB, in half a second.
   - Seen: the survey was right, but took 124 s. An hour of such failures, with a flush after each of
     times 60,000 to 63,599, made 637 KB that took 29 s.
3. **A load that creeps by 8 mA a sample can keep teaching sags.** This one does no harm that I can see.
   Take sags of 12, 24 and 12 mV/A, and 64 KB pages. Draw 1000 mA, rising by 100 a sample to 2900, and then
   by 8 a sample for 1,500 more.
   - Right: no sag changes once the creep is 64 samples old, as "Standing still" in README.md says.
   - Seen: cell 1's went from 854 microohms there to 1,800 at the end. At 7 mA a sample it stays still.

### For the owner to decide
README.md or NOTES.md names or allows each of these, but they could mislead a repairer.
- **Should a ride that a power cut ends be given as complete?** Times 0 to 99 are loaded at [3500, 3600],
  and 100 to 102 at [3100, 2950]. The last flush was after time 89, the cutoff takes the logger's power,
  and it restarts at time 1000. The ride is complete, has no cutoff, and makes cell 0 the suspect, with no
  report. If the pack powers the logger, every cutoff could be lost that way.
- **Should a current step be able to fade a parked bike's sags?** The promise is about the logged current,
  and README.md says to set the step above the sensor's noise. With a sensor up to 200 mA out and a step
  of 300, a day in the shed took 11.6, 17.2 and 10.8 mV/A to 2.1, 4.6 and 1.3. With a step of 1 or 250 they
  held. Rule 11 in NOTES.md has no such exception.
- **Should a survey give a sag that it has hardly learned?** An hour of ramps between 0 and 15 A, at 50 mA
  a sample, gave 1.4, 13.1 and 1.4 mV/A for true sags of 12, 24 and 12. Ten hours gave 8.2, 20.2 and 8.2.
  A faster logger makes any ride that gentle. README.md warns only of short or steady rides.
- **Is a quarter of the cutoff the right line?** In 20 rides at [3600, 3500, 3700], one reading of 750 mV
  from cell 0, as from a wire caught in mid-bounce, makes it the suspect. And in a ride at
  [3600, 3500, 700], the suspect is cell 1, and only its count of stray readings points to the dead cell 2.
- **Should a log that's appended to itself be reported?** If it has its writer's first page, it passes for
  a restart. Each ride and cutoff then counts twice, with no report.
- **Does the default page size suit 237 cells?** NOTES.md says so, but 600 samples took 614 KB, twice their
  size as plain numbers. With 200 cells they took 8 KB.

## 2027-01-09, of 96f670e
I looked where the review above didn't, by calling the package from another project.
- 1,600 random logs from four earlier releases, of both versions, read as the same samples and fits. The
  release before this one read 400 new logs the same, too.
- On 100 random logs, a JavaScript build wrote the same bytes and gave the same answers as a native one.
  Logging those replays again changed nothing in their surveys but sags.
- With 3 to 255 cells, a survey took at most about four times as long as reading. 64 MB of junk, 500,000
  torn pages and 200,000 restarts each took under 3 s. No disturbance kept a steady log growing fast.
- I built rides from known sags, with missing and stuck sensors, a bad current sensor, nine shapes of
  load, frequent flushes and coarse error limits.

I found two bugs, both in sags. Neither loses a sample or changes the suspect, but README.md says to check
the suspect by the sags. The settings and the cells are as above, and sags are in mV/A.

### Bugs
1. **A missing sample spoils every cell's sag, if a page happens to start there.** Take 13 cells that sag
   by 12, except cell 1, by 18. Times 0 to 600 draw 2 A and 12 A in turn, and times 601 to 2399 draw 13 A.
   Every sensor is disconnected at time 600 alone, as when a plug bounces. Flush after time 599.
   - Right: 12.0, 17.2 and 12.0 for cells 0 to 2, as without the flush, or without the missing readings.
     NOTES.md says that a missing reading doesn't teach sags, and README.md warns only of stray ones.
   - Seen: the summary has 0.9, 6.2 and 0.9.
   - It needs no flush. Move the missing sample to time 508, where the default page fills, and draw 13 A
     from 509. The sags are again 0.9, 6.2 and 0.9.
   - One missing cell can be enough. If just cell 0 is missing, and it rests 100 mV higher, it gets 9.7.
   - In 60 rides like the demo's, I unplugged the sensors for 30 s. A flush in that time moved cell 0's sag
     by over 2 in 12 of them, by as much as 12.6, and for as long as 397 samples.
2. **A disconnected cell is given the other cells' sag.** Take two cells that sag by 12 and 40. Times 0 to
   599 draw 2 A and 12 A in turn, and times 600 to 2399 draw 6 A. Cell 0 is missing until time 700.
   - Right: no sag for cell 0, which was never seen while the load changed. If it's connected, it gets 12.7.
   - Seen: the summary has 39.9 for both, so the healthy cell looks worn.
   - A worn cell can look healthy, too. With 13 cells that sag by 12, except cell 1, by 40, and with cell 1
     as the missing one, it gets 12.0 and not 39.3.
   - A sag that was already learned is lost. Let the two sag by 12 and 18, and cell 1 by 40 from time 600.
     Keep the load changing until time 1200, with cell 0 missing from 600 to 1299. Its sag goes from 12.8
     to 35.2 while it has no readings.

### For the owner to decide
- **Should samples that `add` refused count as a hole?** A logger with little memory has to drop them. Log
  [3500, 3600] at 2 A and 12 A in turn, with a cutoff at [3100, 2950] at times 1500 to 1502, and then rest
  until 1999. Saves fail from time 100 to 1899, so 1,352 samples are refused. The ride ends at 547, is
  complete, has no cutoff, and makes cell 0 the suspect, with no report. README.md's list of the losses
  that go unreported leaves this one out, and here the writer knew.
- **Should one stray reading of the current count as a ride?** Take three cells that sag by 12, 18 and 12,
  with cell 2 resting 5 mV lower. Ride at 2 A and 12 A in turn for 600 samples, and then park. The current
  sensor alone reads 12 A at times 1000, 2000, 3000, 4000 and 5000. There are then six rides, the suspect
  is cell 2 and not cell 1, and the sags are 0.1, 0.6 and 0.1. One such reading takes 40% off them. Nor can
  the current be marked as missing, though SPEC.md says that of disconnected sensors.
- **Should two downloads that overlap count their rides twice?** NOTES.md allows it. Five rides have a page
  each. Cell 0 has a cutoff in the second, and cell 1 has one in the fourth and limits the rest. Pages 1 to 3
  followed by pages 2 to 5 give seven rides and one report, and the suspect changes from cell 1 to cell 0.
- **Should README.md say that a discharge is positive?** Only a comment in src/sample.stet does. With the
  other sign, a ride that ended in cell 1's cutoff was no ride, the charge after it was one, and cell 0 was
  the suspect.
