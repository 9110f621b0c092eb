# Reviews

## 2027-01-07, at 11d39f6
**No bug found.** Six things that could hurt a user are listed below, for the owner to decide.

Tried on the built program:
- 250 random series of a save and five resumes, against an outside model. They lengthened and shortened
  the line, shuffled and quoted the rows, and varied the array, levels, tolerance, spacing and contacts.
  The plan, kept readings, Ohm-m, counts and exit codes all matched, and passed-over rows changed nothing.
- Odd numbers, quotes, line ends and encodings in a saved file, the same file twice over, and one cut short
  at every byte from the end of its heading on.
- A file behind a link, replaced or removed during a survey, or too large to write. Three resumes or saves
  at once, 51 kills at different times, pipes and devices as FILE, and the report piped back in.
- 1,500 random lines of bad contacts, where no stake over 5 kΩ was missed. Readings on uniform ground, the
  ends of the options' ranges, 65,536 stakes, and README.md's courtyard survey and resume.

### For the owner to decide
1. **Should a resume keep readings that were taken through dry stakes?** Three noisy cycles can agree by
   chance. On uniform 100 Ω·m ground, `stakes 32`, `contact 40000` and `seed 18` with `--array dipole --save`
   give readings from 80.3 to 116.3, at a tolerance of 2%. Drop the `contact` line and resume: both are
   kept, the section has four shades, and the report says "No stake needs watering". A fresh survey of
   that watered site gives 99.6 to 100.3. This follows the rules, but nothing marks the doubtful rows.
2. **Should a resume keep readings that were taken with a short rest?** NOTES.md says that a short rest
   gets no warning, and the file doesn't record it either. `stakes 32`, `soil 5` and `contact 20000` with
   `--array dipole --rest 0 --save` give 22 readings, up to 8% off. A resume at the usual rest keeps all 22.
3. **Should a quoted cell be allowed to span lines?** Save `stakes 6`, and in a text editor type a ditto
   mark (`"`) at the end of the first two rows. That's valid CSV, in which the second row is part of the
   first one's `omitted` cell. Resume with `stake 3 loose` added: it exits with 0, and the second row's
   reading is gone from the file, with no warning. A spreadsheet would escape the marks.
4. **Should passed-over readings stay in the file?** This is the open question in NOTES.md. Save `stakes 7`,
   and resume twice with `stakes 5`. Both say "Passed over 3", though the ticket says that the second
   doesn't meet those rows. `--levels 1` is then refused, for a level that the short line doesn't have.
5. **Should a usable line be called unusable?** Both cases are in NOTES.md, and both give a warning and
   exit with 1. `stakes 32` with `contact 45000` gives no readings. With every stake loose but 10, 15, 20 and
   25, good stake 10 is listed as "no contact", and their one Wenner reading isn't taken.
6. **Does the longest line have to be quick over a layer?** `stakes 65536` with `wall 0 32768 0 0.3 1000`, a
   topsoil under the whole line, takes 114 s, where README.md gave 2 s for that many stakes. It isn't
   counted as a bug, since that line is 33 km long, and 256 stakes over such a layer take 0.4 s.
