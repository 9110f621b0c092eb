# Notes

## Rules that must always hold
1. No stake is connected to the current source and the voltmeter together.
2. No relay switches while current flows.
3. A stake that carried current has had the whole rest that the user asked for before it's connected to
   the voltmeter.
4. Every position of the chosen array, down to the chosen level, is planned. Every planned combination
   appears exactly once, as a reading or an explained omission. That holds in the report and in the
   saved file, after any series of resumes.
5. A reading is only given when its last three cycles agree within the user's tolerance, and natural
   voltages don't count toward it. No new reading comes from cycles that spread over more than five times
   its tolerance. A kept reading was held to today's tolerance or a tighter one.
6. When the survey ends, the current is off and every relay is open.
7. A saved reading is never lost or altered, unless a tighter reading of the same combination replaces
   it. That holds when the line is shortened, and when a write fails or is interrupted. A file is refused
   if resuming it would drop a reading that stands on one of its lines, or a note in a reading's `omitted`
   cell. `ohm_m` is never read, so whatever is typed there isn't a note, and is replaced.
8. Rows that a resume passes over have no effect on what's measured, or on the table, the section or the
   watering list.
9. A site gives the same survey whichever line ends it has.

## Other rules
- A stake rests for 30 seconds unless `--rest` says otherwise, and a contact test counts as carrying
  current.
- A short rest gets no warning, though leftover voltage can then make cycles agree on a wrong value. With
  `stakes 32`, `soil 20`, `contact 20000` and `--array schlumberger --rest 0`, a reading is 3% off at a
  tolerance of 2%.
- A survey takes every position of one standard array (Wenner, Schlumberger or dipole-dipole) down to a
  chosen level.
- The plan has no cap. It takes about 250 bytes a combination, so every level of 65,536 stakes would
  need over 100 GB.
- The order comes from a search for little waiting, and needn't be the best one. That matters with long
  rests: at `--rest 3600`, 64 stakes wait 3:48 hours and 128 wait 7:13.
- The waiting "in the table's order" is forecast without repeated cycles. So on a noisy site it
  overstates what the order saved: 27 minutes in one case, where that order really waits 19.
- A stake needs watering if its contact is over 5 kΩ. It's still used up to 50 kΩ. Above that, its
  combinations are omitted untried, and each names the worst of its four stakes.
- Those two limits apply to a stake's test, which reads high, and not to its own contact. So
  `contact 45000` gives no readings, and a 3 kΩ stake in a dry patch can be listed as 6 kΩ.
- A contact is tested against up to 8 neighbors in parallel, so it reads a little high: by an eighth on
  an even line, and by a third on one of 4 stakes. One that isn't good is tried again against the stake
  that looks best, and then against any that those tries show may be better. A try counts for both of
  its stakes, and each keeps its lowest result. If no stake is good, the report warns that some may be
  better than they look.
- A line that's nearly all loose isn't searched for stakes that work. If no two neighbors touch the
  soil, as when only stakes 10, 15, 20 and 25 of 32 do, all may be reported as loose, with that warning.
- A reading gets the largest current, from 0.1 to 100 mA, that its stakes allow and that doesn't
  overload the voltmeter, and then the highest gain that leaves a quarter of the range spare.
- A cycle is four pulses of 250 ms: forward, reversed, reversed, forward. One that goes out of range is
  dropped, lowers the gain, and starts the count of three and the spread afresh.
- Cycles agree if their spread, plus one count of the voltmeter, is within the tolerance of the smallest.
  So a reading is always positive. After 12 cycles the combination is omitted, and isn't tried again.
- The limit of five times the tolerance has no count added, and applies to the cycles in whole micro-ohms.
  A saved reading isn't held to it, since the file doesn't have its cycles.
- The table is listed by level and position. Its Time column shows the order that was used.
- The section's five shades go in equal ratios from the lowest reading to the highest, but each covers
  at least 10%, so that noise doesn't look like a wall. A row's depth is its median depth of
  investigation, in kilometers from 10 km on. A line of over 35 stakes is drawn in panels.
- In a site file, a setting or a stake that's given twice is refused. So is a number outside a generous
  physical range, which the message gives.
- `--save` only makes a new file, and `--resume` only updates one that's there. A refusal comes before
  any surveying, and changes no file.
- A resume tests every contact afresh. It keeps each saved reading whose tolerance is today's or
  tighter, even if its stake is now unusable, and surveys the rest of today's plan. A looser reading
  that can't be replaced stays in the file, and doesn't count toward exiting with 0.
- A resume passes over a row that uses a stake beyond today's last, if today's array and `--levels` would
  plan it on a line of 65,536 stakes. It's checked like any other row. The report counts such rows if
  there are any, and they don't affect the exit code.
- A passed-over omission is dropped from the file. A passed-over reading is written after today's rows,
  by level and position, and is an ordinary saved reading again once the line reaches it.
- The file is written before the report, and each is tried whether or not the other can be written.
- If FILE is made or changed by something else during a survey, it's left as it is. That counts as a
  file that can't be written, so the report is printed and the exit is 3.
- In a saved file, cells may be quoted and numbers may have an exponent, as in `1E-06`. A row of 13 empty
  cells is a blank line. An omission's reason and its other results are never read.
- White space in a reading's `omitted` cell includes Unicode's, such as a no-break space, and isn't kept.
- A line break in a cell is an LF or a CR, and is refused even in a row that's otherwise blank.
- A saved `ohms` with a seventh decimal that isn't 0 is refused, since no survey gives one, and rounding
  it would alter a saved reading.
- A refusal's line number counts from the heading, even if blank lines come before it.
