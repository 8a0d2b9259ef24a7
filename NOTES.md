# Notes

## Open questions
The spec is a brief, so these were decided here.
- **Which cell wins a tie?** The one with the smallest index. A missing cell is never the lowest.
- **Is a voltage that equals the cutoff across it?** Controllers differ, so the log keeps all three
  cases apart: below, exactly at, and above.
- **When are cells "near cutoff", or "competing"?** Both are settings, and both are judged on the
  measured voltages.
- **May the current be rounded?** The spec only rounds voltages, so it's exact unless the caller
  asks for a step.

## Rules that must always hold
1. The log blames the same cell as the sensors did, at every sample, ties included.
2. No voltage moves across the cutoff, onto it or off it.
3. No voltage is further from what was measured than its error limit, which is the finer one near
   cutoff and when cells compete for lowest place.
4. A disconnected sensor comes back as missing, and a connected one never does.
5. Every sample that the logger accepted comes back once, in order, with its time and its current.
6. Damage to a log is reported, costs only the pages that it touched, and never crashes the reader.
7. The logger's memory doesn't grow, however long it runs.
