# Reviews
The owner has answered questions 1 to 11. Numbers 1, 3, 8 and 9 were mended, and the rest are settled as the
program stands.

## 2027-01-07, at 11d39f6
**No bug found.** Six things that could hurt a user are listed below, for the owner to decide.

Tried on the built program:
- 250 random series of a save and five resumes, against an outside model. They lengthened and shortened
  the line, shuffled and quoted the rows, and varied the array, levels, tolerance, spacing and contacts.
  The plan, kept readings, Ohm-m, counts and exit codes all matched, and passed-over rows changed nothing.
- Odd numbers, quotes, line ends and encodings in a saved file, the same file twice over, and one cut short
  at every byte from the end of its heading on.
- A file behind a link, replaced or removed during a survey, or too large to write. Three resumes or saves
  at once, 51 kills at different times, pipes and devices as FILE, and the report piped back in.
- 1,500 random lines of bad contacts, where no stake over 5 kΩ was missed. Readings on uniform ground, the
  ends of the options' ranges, 65,536 stakes, and README.md's courtyard survey and resume.

### For the owner to decide
1. **Should a resume keep readings that were taken through dry stakes?** Three noisy cycles can agree by
   chance. On uniform 100 Ω·m ground, `stakes 32`, `contact 40000` and `seed 18` with `--array dipole --save`
   give readings from 80.3 to 116.3, at a tolerance of 2%. Drop the `contact` line and resume: both are
   kept, the section has four shades, and the report says "No stake needs watering". A fresh survey of
   that watered site gives 99.6 to 100.3. This follows the rules, but nothing marks the doubtful rows.
2. **Should a resume keep readings that were taken with a short rest?** NOTES.md says that a short rest
   gets no warning, and the file doesn't record it either. `stakes 32`, `soil 5` and `contact 20000` with
   `--array dipole --rest 0 --save` give 22 readings, up to 8% off. A resume at the usual rest keeps all 22.
3. **Should a quoted cell be allowed to span lines?** Save `stakes 6`, and in a text editor type a ditto
   mark (`"`) at the end of the first two rows. That's valid CSV, in which the second row is part of the
   first one's `omitted` cell. Resume with `stake 3 loose` added: it exits with 0, and the second row's
   reading is gone from the file, with no warning. A spreadsheet would escape the marks.
4. **Should passed-over readings stay in the file?** This is the open question in NOTES.md. Save `stakes 7`,
   and resume twice with `stakes 5`. Both say "Passed over 3", though the ticket says that the second
   doesn't meet those rows. `--levels 1` is then refused, for a level that the short line doesn't have.
5. **Should a usable line be called unusable?** Both cases are in NOTES.md, and both give a warning and
   exit with 1. `stakes 32` with `contact 45000` gives no readings. With every stake loose but 10, 15, 20 and
   25, good stake 10 is listed as "no contact", and their one Wenner reading isn't taken.
6. **Does the longest line have to be quick over a layer?** `stakes 65536` with `wall 0 32768 0 0.3 1000`, a
   topsoil under the whole line, takes 114 s, where README.md gave 2 s for that many stakes. It isn't
   counted as a bug, since that line is 33 km long, and 256 stakes over such a layer take 0.4 s.

## 2027-01-07, second review, at 4ac8e68
**No bug found.** This looked where the first review didn't. Five more things for the owner are below.

Tried on the built program:
- 2,000 random sites, ordinary and extreme, each saved and resumed. An outside model checked the rests in
  the Time column, Ohm-m, the section's columns and shades across panels, and that no order waited longer
  than the table's. On uniform ground it also checked current, gain and the reasons for omissions. The only
  misses were noisy cycles that agreed by chance, as README.md warns.
- 1,500 resumes beside the build from before the last ticket (9a4bf0f), over half with an odd value in one
  cell. The reports, refusals and updated files were all identical. The 16 given cases pass too.
- Options in any order, repeated or malformed; odd, long and non-UTF-8 file names; and closed or full
  standard streams. Odd numbers, bytes and line ends in a site.
- A wall that fills the ground, which reads within 3% of its own resistivity on all three arrays at a
  contrast of 100. A site of 2,400 walls, 1.1 million combinations (8 s), and a day's rest on 65,536 stakes (5 s).

Not tried: file permissions as an ordinary user, or a plan that's too large for memory.

### For the owner to decide
The numbers go on from the first review's.

7. **Should a resume check that the file is of this line?** README.md warns of both of these cases, but the
   program can't, since it measures no kept reading again. Both exit with 0.
   - Save `stakes 16`, and resume with `wall 3 4 0.2 1.5 2000` added, as if on the next line. All 35 readings
     are kept, and the section shows no wall.
   - Save `stakes 20` and `wall 4 5 0.2 1.5 2000` with `--array schlumberger`. Pull up the *first* four stakes,
     which makes it `stakes 16` and `wall 2 3 0.2 1.5 2000`, and resume. The wall is drawn under stake 10,
     where it's now under stake 6, so the crew would dig 2 m off. The report has the usual "Passed over" line.
     Before the last ticket, a file with rows beyond the last stake was refused.
8. **Should a lone carriage return end a line in a site file?** It doesn't end a comment, so settings can be
   lost with no warning. `printf 'stakes 16 # north\rspacing 2\rwall 12 16 0.2 5 2000\r'` is surveyed as
   uniform ground at 0.5 m, and exits with 0. Without the comment it's refused, and so is a saved file with
   such line ends. It isn't counted as a bug, since few editors still write them.
9. **Should a resume keep what the crew types in the `omitted` column?** It's the only cell that takes free
   text, and an extra column is refused. Save `stakes 6`, add `root under stake 2` to the end of a reading's
   row, and resume. The reading is kept, and the note is erased with no warning. NOTES.md says that the column
   is never read, but README.md, which invites a spreadsheet, doesn't.
10. **Should a stone at the surface outshine the walls?** Add `wall 6.9 7.6 0 0.2 2000` to
    sites/courtyard.site, and use `--array schlumberger`. That slab is 20 cm thick, but it's drawn as the only
    solid band, down to 1.24 m, and both real walls turn a shade paler. At 100000 Ω·m the walls almost vanish,
    since the highest reading sets the scale. README.md says that a wall smears downward and can be overstated.
11. **Should a shortened site be allowed to mention the stakes that were pulled up?** README.md says just to
    lower `stakes` and resume. Doing that to sites/courtyard.site, with `stakes 28`, is refused with "line 13:
    expected a stake, from 1 to 28", because of `stake 29 loose`. Stakes on rock will usually have such a line.
    Nothing is lost, and the message names the line to delete.
