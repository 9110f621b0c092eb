# Notes

## Open questions
- SPEC.md doesn't say how long a stake rests. It's 30 seconds unless `--rest` says otherwise, and a
  contact test counts as carrying current.
- SPEC.md doesn't say which combinations are useful. A survey takes every position of one standard
  array (Wenner, Schlumberger or dipole-dipole) down to a chosen level.
- "Minimize waiting" is taken as a search for a good order, with no promise that it's the best one.
  That matters with long rests: at `--rest 3600`, 64 stakes wait 3:48 hours and 128 wait 7:13.
- Should the 5 kΩ and 50 kΩ limits apply to a stake's own contact? They apply to its test, which reads
  high. So `contact 45000` gives no readings, and a 3 kΩ stake in a dry patch can be listed as 6 kΩ.
  Testing three stakes in pairs would give each one's own contact, but would drop that margin.
- Should a line that's nearly all loose be searched for stakes that work? If no two neighbors touch the
  soil, as when only stakes 10, 15, 20 and 25 of 32 do, all may be reported as loose, with a warning.
  Finding them would take tests across the whole line.
- Should a short rest get a warning? Leftover voltage then makes cycles agree on a wrong value. With
  `soil 20`, `contact 20000` and `--array schlumberger --rest 0`, a reading is 4% off at a tolerance of 2%.
- Should the waiting "in the table's order" allow for repeated cycles? It assumes none, so on a noisy
  site it overstates what the order saved: 27 minutes in one case, where that order really waits 19.
- Should a huge plan be refused? It takes about 220 bytes a combination, so every level of 65,536
  stakes would need over 100 GB.

## Rules that must always hold
1. No stake is connected to the current source and the voltmeter together.
2. No relay switches while current flows.
3. A stake that carried current has had the whole rest that the user asked for before it's connected to
   the voltmeter.
4. Every position of the chosen array, down to the chosen level, is planned. Every planned combination
   appears exactly once, as a reading or an explained omission.
5. A reading is only given when its last three cycles agree within the user's tolerance, and natural
   voltages don't count toward it.
6. When the survey ends, the current is off and every relay is open.

## Other rules
- A stake needs watering if its contact is over 5 kΩ. It's still used up to 50 kΩ. Above that, its
  combinations are omitted untried, and each names the worst of its four stakes.
- A contact is tested against up to 8 neighbors in parallel, so it reads a little high: by an eighth on
  an even line, and by a third on one of 4 stakes. One that isn't good is tried again against the stake
  that looks best, and then against any that those tries show may be better. A try counts for both of
  its stakes, and each keeps its lowest result. If no stake is good, the report warns that some may be
  better than they look.
- A reading gets the largest current, from 0.1 to 100 mA, that its stakes allow and that doesn't
  overload the voltmeter, and then the highest gain that leaves a quarter of the range spare.
- A cycle is four pulses of 250 ms: forward, reversed, reversed, forward. One that goes out of range is
  dropped, lowers the gain, and starts the count of three again.
- Cycles agree if their spread, plus one count of the voltmeter, is within the tolerance of the smallest.
  So a reading is always positive. After 12 cycles the combination is omitted, and isn't tried again.
- The table is listed by level and position. Its Time column shows the order that was used.
- The section's five shades go in equal ratios from the lowest reading to the highest, but each covers
  at least 10%, so that noise doesn't look like a wall. A row's depth is its median depth of
  investigation, in kilometers from 10 km on. A line of over 35 stakes is drawn in panels.
- In a site file, a setting or a stake that's given twice is refused. So is a number outside a generous
  physical range, which the message gives.
