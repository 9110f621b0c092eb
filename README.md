# wallsurvey

wallsurvey looks for buried walls under a row of stakes. It passes a current between two stakes, A and B,
and reads the voltage across two others, M and N. Stone resists more than soil, so readings from all along
the row show where the walls are. The relay box, the meter and the ground are simulated.

## Survey a line

A site file describes the stakes and the ground. These commands build the program, survey the sample site
and save the results in a new file. Times are simulated, so the survey runs in under a second.

    stet build
    tmp/main sites/courtyard.site --array schlumberger --save tmp/courtyard.csv

```text
Level     A     B     M     N     Time Current Gain Cycles      Ohms     Ohm-m
    1     1     4     2     3  0:06:07   50 mA    1      3     47.81     150.2
    …
    1    26    29    27    28        -  omitted: stake 29 passed no current
    …

Schlumberger section, with stakes 0.5 m apart. W marks one to water.

    stake  1       5        10        15        20        25        30
    depth  | | | | | | | | | | | | | W W | | | | | | | | | | | | | W | | |
   0.26 m    ········░░░░▒▒▒▒░░░░············░░░░▒▒▒▒▒▒░░······xxxxxxxx
   0.46 m      ····░░░░▒▒▓▓▓▓▒▒░░░░········░░░░▒▒▓▓▓▓▒▒▒▒░░░░xx··xxxx
   0.66 m        ░░░░░░░░▓▓▓▓░░░░░░░░░░░░░░░░░░▒▒▓▓██▒▒░░░░xx░░··xx
   0.85 m          ····░░████░░··░░░░░░░░░░░░░░░░▓▓██▒▒░░xx░░░░░░
   1.05 m            ··░░████░░····░░▒▒▒▒░░····░░████▒▒xx····░░
   1.24 m              ░░████░░····░░░░░░░░····░░████xx······
   1.43 m                ████░░················░░██xx▒▒····
   1.62 m                  ██░░················░░xx██▒▒··

Ohm-m:  ·· 163.7 ░░ 199.0 ▒▒ 241.9 ▓▓ 294.2 ██   xx omitted

Water these stakes:
  stake 14: dry, about 18 kΩ
  stake 15: dry, about 9 kΩ
  stake 29: no contact, so check its clip and push it in too

176 planned, 162 read, 14 omitted.
It took 0:10:08, of which 0:00:21 was waiting for stakes to rest.
In the table's order, the waiting would have been about 0:24:27.
```

The table, which is cut short here, has a row for each combination of four stakes. Its Time column shows
the order that they were taken in, which lets some stakes rest while others work. The section below it is
a slice through the ground, and the two solid bands are the walls.

## Water and resume

Water the stakes that the report lists. In the simulation, that means dropping their lines from the site.
Then resume with the same array, and at least as many levels.

    grep -v '^stake ' sites/courtyard.site > tmp/watered.site
    tmp/main tmp/watered.site --array schlumberger --resume tmp/courtyard.csv

```text
…
No stake needs watering.

176 planned, 162 kept, 14 read, 0 omitted.
It took 0:01:59, of which 0:00:58 was waiting for stakes to rest.
In the table's order, the waiting would have been about 0:04:16.
```

The saved readings are kept, the missing ones are taken, and the file is updated. The table marks the old
ones as `kept`, and the times cover only this run.

## Options

| Option | Default | Meaning |
|-|-|-|
| `--array NAME` | `wenner` | `wenner`, `schlumberger` or `dipole` |
| `--levels N` | 8 | how many depths to measure, as far as the line allows |
| `--rest SECONDS` | 30 | how long a stake rests between carrying current and measuring, up to a day |
| `--tolerance PERCENT` | 2 | how closely three cycles have to agree, as a whole number from 1 to 100 |
| `--save FILE` | | also writes the survey to a CSV file that doesn't exist yet |
| `--resume FILE` | | continues the survey in that file, and can't be used with `--save` |

The command exits with 0 if the report has a reading, new or kept, and with 1 if it has none. It exits
with 2 if it refuses an option, the site or the file, and with 3 if the report or the file couldn't be
written.

## Site files

`stakes` comes first, the other lines are optional, and `#` starts a comment. To read a site from standard
input, give `-` as its name. The survey itself is told only the number of stakes and their spacing.

| Line | Default | Meaning |
|-|-|-|
| `stakes N` | | from 4 to 65,536, which is all that the box can address |
| `spacing METERS` | 0.5 | between neighboring stakes |
| `soil OHM_METERS` | 100 | the soil's resistivity |
| `wall LEFT RIGHT TOP BOTTOM OHM_METERS` | | in meters from stake 1 and below the surface; walls can't overlap |
| `contact OHMS` | 1000 | the usual stake's contact with the soil |
| `stake NUMBER OHMS`, `stake NUMBER loose` | | one stake's contact |
| `natural MILLIVOLTS` | 25 | each stake has a natural voltage of up to about this, which drifts |
| `noise MICROVOLTS` | 20 | the voltmeter's noise, which dry stakes add to |
| `seed N` | 1 | the same seed gives the same survey |

## Finer rules

NOTES.md has the rules that aren't here.

**Readings.** The program repeats a cycle of current reversals until three cycles in a row agree, and the
reading is their mean. Noisy cycles can agree by luck, so all of them so far also have to be close. The
highest minus the lowest may be at most five times the tolerance of the lowest, which is 10% by default.
A combination that has no reading after 12 cycles is omitted.

**Resuming.** Every contact is tested afresh. A saved reading is kept if its tolerance is today's or
tighter, even if its stake is now unusable, and the rest of today's plan is surveyed. So you can add
levels, add stakes at the far end, tighten the tolerance or delete a doubtful row. If a looser reading
can't be replaced, the report shows today's omission, and the file still has the reading.

**Shortening a line.** Stakes are numbered from the near end, so only pull them up at the far one. Lower
`stakes` in the site, delete its `stake` lines for those stakes, and resume. Rows that need a stake beyond
the last are passed over, and the report counts them so that you notice a mistyped `stakes`. Their
omissions are dropped. Their readings stay at the end of the file, and each resume counts them again until
you delete them or the line reaches them.

**Editing the file.** The file has a row for each combination, and one with empty `ohms` is an omission.

```text
spacing,level,a,b,m,n,tolerance,ma,gain,cycles,ohms,ohm_m,omitted
0.5,1,1,4,2,3,2,50,1,3,47.813120,150.2,
…
0.5,1,26,29,27,28,,,,,,,stake 29 passed no current
…
```

A spreadsheet may reorder the rows, and add or drop trailing zeros. The file keeps no notes, so a resume
replaces whatever is typed in `ohm_m`, or after an omission's stakes. A file is refused, with the line at
fault, if it has any of these, even in a row that would be passed over:
- the wrong heading, the wrong number of fields or another spacing;
- a combination that's repeated, or that today's array and levels wouldn't plan even on 65,536 stakes;
- a reading that no survey gives, or one with anything but white space in its `omitted` cell;
- a cell that holds a line break, which ditto marks (`"`) typed in a text editor can make.

## Limits

- **The tolerance doesn't limit a reading's error.** Luck can still pass both rules, so through very dry
  stakes a reading can be 15% off at a tolerance of 2%.
- **Another line's file with the same layout can't be told apart,** and its readings would be kept as this
  line's. Name each file for its line.
- A short rest gets no warning, though leftover voltage can make cycles agree on a wrong value. The file
  doesn't record the rest, so a resume keeps those readings too.
- The section shows each reading where it was taken, and isn't an inversion, so a wall smears downward. A
  stone at the surface can look deep, and make real walls paler.
- The simulated ground is a first-order approximation, which overstates a wall that's very unlike its soil.
- The order needn't be the best one, which matters with long rests. The waiting "in the table's order"
  assumes three cycles a reading, so it's too high on a noisy site.
- On a disk with no journal, such as FAT or exFAT, a power cut during the write can lose the file. Another
  program's edit can be lost if it comes just as the file is replaced.
- A line of 65,536 stakes on 8 levels takes about 2 seconds and 150 MB, or 220 MB to resume. A wall under
  the whole of it can take 2 minutes to simulate. The plan has no cap, and every level of that line would
  need over 100 GB.

## What's proved

The proofs take the box to do as it's told, and to start with no current and its relays open. One about
how a survey ends or what it gives says nothing of a run that panics or runs out of memory.

These hold for the commands that a survey gives, whatever the instrument answers:
- No stake is connected to the current source and the voltmeter together.
- No relay switches, and the polarity doesn't change, while the source is on.
- A stake has had its whole rest before it's connected to the voltmeter, counted from when it was last
  disconnected from the source. Contact tests count.
- In a reading's pulse, the meters are read once the current has been on for 250 ms.
- A survey ends with the source off and every relay open.

These hold for the results:
- The plan has just the positions of the array that fit on the line, down to the last level. Each is in
  the results exactly once, in the table's order, as a reading or an omission with a reason.
- Planned combinations keep their saved readings exactly as "Resuming" says, unchanged and not measured
  again. No reading in the results is looser than today's tolerance, taking the file's word for a kept one.
- Any other combination is left untried exactly when one of its stakes was found loose or too dry, and it
  names such a stake. Otherwise it has the outcome of its own try, with just its four stakes connected.
- A new reading is the mean of its last three cycles. They agreed, and all since the last that was out of
  range were close, as "Readings" says. Each of the three was forward, reversed, reversed and forward, at
  the reading's current and gain, with the current held and the voltage in range.
- A cycle's resistance follows Ohm's law. At a steady current, a natural voltage adds nothing to it if it's
  steady, or changes by the same amount from each pulse to the next.
- The waiting that's reported for the table's order is that order's forecast. Every run checks that the
  order it picks is forecast to wait no longer.

These hold for the command:
- The survey has the options that were read and the site's stakes. The simulator has that site and that
  rest, and the table and the section have the site's spacing.
- Apart from `--help`, a refusal and a failed write, standard output is just that survey's report, and the
  exit code is 0 exactly when it has a reading.
- The table has just one row for each result, in order. A row begins with its level and its stakes, and an
  omission's ends with its reason.
- A refusal comes before any surveying or saving. The file is saved before the report is printed, and if
  that fails the exit code is 3.

These hold for the saved file:
- It has just the heading, a row for each result in order, and a row for each reading that was passed over.
- Every new reading is saved. So is every reading that was read from the old file, unless a tighter one of
  the same combination replaces it.
- A reading is only passed over if today's array and levels would plan it on 65,536 stakes, but not on
  today's line. The survey never sees such a reading.
- Files are only changed by two library calls, which write all or nothing.

## What's only tested

Everything else is only tested, including these:
- Reading the options and the site, with their defaults and the site's line ends.
- Finding dry stakes, picking the current and the gain, and spacing the pulses evenly.
- That a try gives a reading as soon as it should, or else the right reason, and how accurate readings are.
- That the survey follows the order it picks, that forecasts come true on a quiet site, and that the order
  is the best possible on the short lines where every order was tried.
- The table's other columns, the section and its depths, the watering list, and the summary's counts and
  times.
- That the file is the one you named, that every row of it is read, that a reading's numbers come back
  unchanged, and that a bad file is refused.
- The count and the order of the rows that are passed over.
- That a full disk, a kill, a power cut or a second run at the same time loses no saved reading, and that
  the report is still printed if the file can't be saved.
- The simulator, and its ground model against published depths and closed formulas. As it runs, the
  simulator also checks each command against the first three proved rules, from records of its own.
