# Reviews

## 2027-01-09, of 0d4cc34
I called the package from another project, and compared it with a separate model on 32,000 random logs.
They had ties, stray and missing readings, extreme settings and times, 1 to 255 cells, failed saves,
restarts, and pages that were torn, flipped, erased or left out. Every sample came once and kept the
rules, and each survey matched. I also ran README.md's example, the demo and the benchmark, timed forged
and repeated pages, and built rides from known sags. I found no lost sample, no panic, and no blame that
breaks a rule.

Below, the cutoff is 3000 mV, settings are the defaults, and there's a sample a second, unless it says
otherwise. A cell with a known sag reads 3900 mV less that sag times the current.

### Bugs
1. **A stray reading can spoil every cell's sag for the rest of a ride.** Take 13 cells that sag by
   12 mV/A, except cell 1, by 18. Times 0 to 599 draw 2 A and 12 A in turn, and times 600 to 2399 draw 6 A.
   Cells 0 and 2 read 0 at time 600 alone.
   - Right: about 12.0, 17.2, 12.0 and 12.0 mV/A for cells 0 to 3, as with those two readings missing.
     README.md says that a stray reading disturbs sags "for some tens of samples", and 1,799 follow.
   - Seen: the summary has 0.6, 7.8, 0.6 and 2.5. Cells 1 and 3 had no stray reading.
   - One stray reading is enough. With just cells 0 and 1, 13 A in place of 6, and only cell 0 reading 0,
     it has 18.7 and 18.2, and not 12.9 and 17.6. So the healthy cell looks the worse. With all 13, and
     15 A, cell 0 has 14.5 and not 12.0.
   - In 40 rides like the demo's, an error of over 2 mV/A lasted up to 97 samples after one stray reading,
     and 196 after two at once. The suspect isn't affected, but README.md says to check it by the sags.
2. **Spare copies of a long page take minutes to read.** Take 13 cells at 0 mA, with `current_step_ma: 50`.
   All read 3900 mV, except cell 8, 3860. Add times 0 to 79,934, with a `save` that stores each page and
   then fails, and flush with success. So saves time out for the last four hours. The log is 2.6 MB, and
   is 14,401 copies of one page of 65,535 samples.
   - Right: seconds at most. README.md allows such a `save`, one copy takes 7 ms to survey, and the
     benchmark reads eight weeks, in 3.7 MB, in half a second.
   - Seen: the survey was right, but took 124 s. An hour of such failures, with a flush after each of
     times 60,000 to 63,599, made 637 KB that took 29 s.
3. **A load that creeps by 8 mA a sample can keep teaching sags.** This one does no harm that I can see.
   Take sags of 12, 24 and 12 mV/A, and 64 KB pages. Draw 1000 mA, rising by 100 a sample to 2900, and then
   by 8 a sample for 1,500 more.
   - Right: no sag changes once the creep is 64 samples old, as "Standing still" in README.md says.
   - Seen: cell 1's went from 854 microohms there to 1,800 at the end. At 7 mA a sample it stays still.

### For the owner to decide
README.md or NOTES.md names or allows each of these, but they could mislead a repairer.
- **Should a ride that a power cut ends be given as complete?** Times 0 to 99 are loaded at [3500, 3600],
  and 100 to 102 at [3100, 2950]. The last flush was after time 89, the cutoff takes the logger's power,
  and it restarts at time 1000. The ride is complete, has no cutoff, and makes cell 0 the suspect, with no
  report. If the pack powers the logger, every cutoff could be lost that way.
- **Should a current step be able to fade a parked bike's sags?** The promise is about the logged current,
  and README.md says to set the step above the sensor's noise. With a sensor up to 200 mA out and a step
  of 300, a day in the shed took 11.6, 17.2 and 10.8 mV/A to 2.1, 4.6 and 1.3. With a step of 1 or 250 they
  held. Rule 11 in NOTES.md has no such exception.
- **Should a survey give a sag that it has hardly learned?** An hour of ramps between 0 and 15 A, at 50 mA
  a sample, gave 1.4, 13.1 and 1.4 mV/A for true sags of 12, 24 and 12. Ten hours gave 8.2, 20.2 and 8.2.
  A faster logger makes any ride that gentle. README.md warns only of short or steady rides.
- **Is a quarter of the cutoff the right line?** In 20 rides at [3600, 3500, 3700], one reading of 750 mV
  from cell 0, as from a wire caught in mid-bounce, makes it the suspect. And in a ride at
  [3600, 3500, 700], the suspect is cell 1, and only its count of stray readings points to the dead cell 2.
- **Should a log that's appended to itself be reported?** If it has its writer's first page, it passes for
  a restart. Each ride and cutoff then counts twice, with no report.
- **Does the default page size suit 237 cells?** NOTES.md says so, but 600 samples took 614 KB, twice their
  size as plain numbers. With 200 cells they took 8 KB.
