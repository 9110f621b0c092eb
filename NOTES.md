# Notes

## Rules that must always hold
1. No stake is connected to the current source and the voltmeter together.
2. No relay switches while current flows.
3. A stake that carried current, even in a contact test, has had the whole rest that the user asked for
   before it's connected to the voltmeter.
4. Every position of the chosen array, down to the chosen level, is planned. Every planned combination
   appears exactly once, as a reading or an explained omission. That holds in the report and in the
   saved file, after any series of resumes.
5. A reading is only given when its last three cycles agree within the user's tolerance, and natural
   voltages don't count toward it. No new reading comes from cycles that spread over more than five times
   its tolerance. A kept reading was held to today's tolerance or a tighter one.
6. When the survey ends, the current is off and every relay is open.
7. A saved reading is never lost or altered, unless a tighter reading of the same combination replaces
   it. That holds when the line is shortened, and when a write fails or is interrupted. A file is refused
   if resuming it would drop a reading that stands on one of its lines, or a note in a reading's `omitted`
   cell. `ohm_m` is never read, so whatever is typed there isn't a note, and is replaced.
8. Rows that a resume passes over have no effect on what's measured, or on the table, the section, the
   watering list or the exit code.
9. A site gives the same survey whichever line ends it has.

## Other rules

### Contacts
- A stake needs watering if its test reads over 5 kΩ, and is still used up to 50 kΩ. Above that, its
  combinations are omitted untried, and each names the worst of its four stakes.
- A stake is tested against up to 8 neighbors in parallel, so it reads high: by an eighth on an even line,
  and by a third on one of 4 stakes. So `contact 45000` gives no readings.
- A stake that isn't good is tried again against the one that looks best, and then against any that those
  tries show may be better. A try counts for both of its stakes, and each keeps its lowest result.
- If no stake is good, the report warns that some may be better than they look. If no two neighbors touch
  the soil, every stake may be reported as loose, with that warning.

### Readings
- A reading gets the largest current, from 0.1 to 100 mA, that its stakes allow and that doesn't
  overload the voltmeter, and then the highest gain that leaves a quarter of the range spare.
- A cycle that goes out of range is dropped, lowers the gain, and starts the count of three and the spread
  afresh.
- Three cycles agree if their spread, plus one count of the voltmeter, is within the tolerance of the
  smallest, so a reading is always positive. The limit of five times the tolerance has no count added, and
  applies to the cycles in whole micro-ohms.

### The section
- The five shades go in equal ratios from the lowest reading to the highest, but each covers at least 10%,
  so that noise doesn't look like a wall.
- A row's depth is its median depth of investigation, in kilometers from 10 km on.
- A line of over 35 stakes is drawn in panels.

### Site files
- A line, and so a comment, ends with LF, CRLF or a lone CR. They may be mixed, and each counts once in a
  message's line number.
- A setting or a stake that's given twice is refused. So is a number outside a generous physical range,
  which the message gives.

### Saved files
- `--resume` is refused if its file isn't there.
- The file and the report are each written even if the other can't be. A reader that closes its pipe early,
  as `head` does, ends the command with 141, unless the file couldn't be saved.
- If something else makes or changes the file during a survey, it's left as it is, and counts as a file
  that can't be written.
- Readings that are passed over are written by level and position.
- Cells may be quoted, and numbers may have an exponent, as in `1E-06`. Blank lines are skipped, and a row
  of 13 empty cells is one.
- White space in a reading's `omitted` cell includes Unicode's, such as a no-break space, and isn't kept.
- A saved `ohms` with a seventh decimal that isn't 0 is refused, since rounding would alter the reading.
- An LF or a CR in a cell is refused even in a row that's otherwise blank.
- A refusal names the line where the row begins. The heading is line 1, even if blank lines come before it.
