# Notes

## Open questions
- SPEC.md doesn't say how long a stake rests. It's 30 seconds unless `--rest` says otherwise, and a
  contact test counts as carrying current.
- SPEC.md doesn't say which combinations are useful. A survey takes every position of one standard
  array (Wenner, Schlumberger or dipole-dipole) down to a chosen level.
- "Minimize waiting" is taken as a search for a good order, with no promise that it's the best one.

## Rules that must always hold
1. No stake is connected to the current source and the voltmeter together.
2. No relay switches while current flows.
3. A stake that carried current has had its whole rest before it's connected to the voltmeter.
4. Every planned combination appears exactly once, as a reading or an explained omission.
5. A reading is only given when its repeats agree, and natural voltages don't count toward it.
6. When the survey ends, the current is off and every relay is open.
