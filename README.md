# wallsurvey

Looks for buried walls under a row of stakes, with a simulated relay box and meter. It tests each
stake's contact, and orders the four-wire readings so that some stakes rest while others work. For each
reading it picks a current and a gain, and reverses the polarity until three cycles in a row agree.

    stet build
    tmp/main sites/courtyard.site --array schlumberger

```text
Level     A     B     M     N     Time Current Gain Cycles      Ohms     Ohm-m
    1     1     4     2     3  0:06:07   50 mA    1      3     47.81     150.2
    1     2     5     3     4  0:07:42   50 mA    1      3     47.89     150.5
    …
    1    26    29    27    28        -  omitted: stake 29 passed no current
    1    27    30    28    29        -  omitted: stake 29 passed no current
    …

Schlumberger section, with stakes 0.5 m apart. W marks one to water.

    stake  1       5        10        15        20        25        30
    depth  | | | | | | | | | | | | | W W | | | | | | | | | | | | | W | | |
   0.26 m    ········░░░░▒▒▒▒░░░░············░░░░▒▒▒▒▒▒░░······xxxxxxxx
   0.46 m      ····░░░░▒▒▓▓▓▓▒▒░░░░········░░░░▒▒▓▓▓▓▒▒▒▒░░░░xx··xxxx
   0.66 m        ░░░░░░░░▓▓▓▓░░░░░░░░░░░░░░░░░░▒▒▓▓██▒▒░░░░xx░░··xx
   0.85 m          ····░░████░░··░░░░░░░░░░░░░░░░▓▓██▒▒░░xx░░░░░░
   1.05 m            ··░░████░░····░░▒▒▒▒░░····░░████▒▒xx····░░
   1.24 m              ░░████░░····░░░░░░░░····░░████xx······
   1.43 m                ████░░················░░██xx▒▒····
   1.62 m                  ██░░················░░xx██▒▒··

Ohm-m:  ·· 163.7 ░░ 199.0 ▒▒ 241.9 ▓▓ 294.2 ██   xx omitted

Water these stakes:
  stake 14: dry, about 18 kΩ
  stake 15: dry, about 9 kΩ
  stake 29: no contact, so check its clip and push it in too

176 planned, 162 read, 14 omitted.
It took 0:10:08, of which 0:00:21 was waiting for stakes to rest.
In the table's order, the waiting would have been about 0:24:27.
```

Current passes from A to B, and the voltage is read from M to N. Stone resists more than soil, so the
walls are the two solid bands. The section shows each reading where it was taken, and isn't an
inversion, so a wall smears downward. A stone at the surface can look deep, and make real walls paler.
Times are simulated, and the survey above runs in under a second. The last line assumes that every reading
takes just three cycles, so it's too high on a noisy site.

A reading is the mean of its last three cycles. Noisy ones can agree by luck, so all of its cycles so far
also have to be close: the highest minus the lowest is at most five times the tolerance of the lowest,
which is 10% by default. A cycle that goes out of range starts this afresh, as it does the count of three.
A combination that has no reading after 12 cycles is omitted. **Luck can still pass both rules,** so the
tolerance doesn't limit a reading's error. Through very dry stakes, one can be 15% off at a tolerance of 2%.

| Option | Default | |
|-|-|-|
| `--array NAME` | `wenner` | `wenner`, `schlumberger` or `dipole` |
| `--levels N` | 8 | how many depths to measure, as far as the line allows |
| `--rest SECONDS` | 30 | how long a stake rests between carrying current and measuring, up to a day |
| `--tolerance PERCENT` | 2 | how closely three cycles have to agree, as a whole number from 1 to 100 |
| `--save FILE` | | also writes the survey to a new CSV file |
| `--resume FILE` | | continues the survey in that file, and updates it |

It exits with 0 if there's at least one reading, new or kept, 1 if there's none, 2 for a wrong option,
site or saved file, and 3 if the report or the file couldn't be written. Otherwise a reader that closes
its pipe early, as `head` does, ends it with 141. The file is saved even if the report is lost, and the
report is printed even if the file can't be saved.

## Survey, water and resume

Save the survey. The file has a row for each planned combination, and mustn't exist yet.

    tmp/main sites/courtyard.site --array schlumberger --save tmp/courtyard.csv

```text
spacing,level,a,b,m,n,tolerance,ma,gain,cycles,ohms,ohm_m,omitted
0.5,1,1,4,2,3,2,50,1,3,47.813120,150.2,
…
0.5,1,26,29,27,28,,,,,,,stake 29 passed no current
…
```

Water the stakes that the report lists, which in the simulation means dropping their lines from the site.
Then resume with the same array, and at least as many levels.

    grep -v '^stake ' sites/courtyard.site > tmp/watered.site
    tmp/main tmp/watered.site --array schlumberger --resume tmp/courtyard.csv

```text
Level     A     B     M     N     Time Current Gain Cycles      Ohms     Ohm-m
    1     1     4     2     3     kept   50 mA    1      3     47.81     150.2
    …
    1    26    29    27    28  0:01:55   50 mA    1      3     47.86     150.4
    …

No stake needs watering.

176 planned, 162 kept, 14 read, 0 omitted.
It took 0:01:59, of which 0:00:58 was waiting for stakes to rest.
In the table's order, the waiting would have been about 0:04:16.
```

Every contact is tested afresh. A saved reading is kept if its tolerance is today's or tighter, and the
rest of today's plan is surveyed. So you can add levels, add stakes at the far end, tighten the tolerance
or delete a doubtful row. If a looser reading can't be replaced, the report shows today's omission, and
the file still has the reading. The times cover only this run. A resume also keeps readings that were
taken with a short rest, since the file doesn't record the rest.

A line can be shortened too, but only at its far end, since stakes are numbered from the near one. Lower
`stakes` in the site, and resume. The site's `stake` lines for the stakes that were pulled up must go too.
The rows that need a stake beyond the last aren't surveyed, listed or drawn, and the report counts them,
so that you notice a mistyped `stakes`.

```text
2 planned, 1 kept, 1 read, 0 omitted.
Passed over 3 of the file's rows, beyond stake 5.
```

Those that were omissions are dropped from the file. **Those with readings stay at the end of the file,**
since a saved reading is never lost. Each resume passes over them again, until you delete them or raise
`stakes` to reach them.

**Another line's file with the same layout can't be told apart.** The file doesn't say where it was
taken, so that line's readings would be kept as this one's. Name each file for its line.

The file may go through a spreadsheet, which can reorder its rows and add or drop trailing zeros. `ohm_m`
is worked out again, and a row with empty `ohms` is an omission. The file is refused, with the line at
fault, if it has the wrong heading, or a row with the wrong number of fields, another spacing, a
combination that's repeated or that today's array and levels wouldn't plan even on 65,536 stakes, or a
reading that no survey gives. A row is one line, so a cell that holds a line break is refused too, at the
line where its row begins. Ditto marks (`"`) that are typed in a text editor can make one. All of that
goes for rows beyond the last stake too.

**The file keeps no notes.** A reading's `omitted` cell must be empty, so a row that has `ohms` and anything
but white space there is refused in the same way. An omission's cell is replaced, whatever it says, and so
is `ohm_m`.

## Site files

A site file describes what's simulated, and `-` reads one from standard input. The survey is told only
the number of stakes and their spacing. `stakes` comes first, the rest is optional, and `#` starts a
comment. A line, and so a comment, ends with LF, CRLF or a lone CR. They may be mixed, and each counts once
in a message's line number.

| Line | Default | |
|-|-|-|
| `stakes N` | | from 4 to 65,536, which is all that the box can address |
| `spacing METERS` | 0.5 | between neighboring stakes |
| `soil OHM_METERS` | 100 | the soil's resistivity |
| `wall LEFT RIGHT TOP BOTTOM OHM_METERS` | | in meters from stake 1 and below the surface; walls can't overlap |
| `contact OHMS` | 1000 | the usual stake's contact with the soil |
| `stake NUMBER OHMS`, `stake NUMBER loose` | | one stake's contact |
| `natural MILLIVOLTS` | 25 | each stake has a natural voltage of up to about this, which drifts |
| `noise MICROVOLTS` | 20 | the voltmeter's noise, which dry stakes add to |
| `seed N` | 1 | the same seed gives the same survey |

The ground's response is a first-order approximation, which overstates a wall that's very unlike its
soil.

## What's proved, and what's tested

Proved of the commands that a survey gives, whatever the instrument answers, if it starts with no
current and its relays open:
- No stake is connected to the current source and the voltmeter together.
- No relay switches, and the polarity doesn't change, while the source is on.
- Before a stake is connected to the voltmeter, the driver has waited out its whole rest, counted from
  when it was last disconnected from the source. Contact tests count.
- A survey ends with the source off and every relay open.
- In a reading's pulse, the meters are read while the current is on, once the driver has waited 250 ms.

The proofs stop at those commands, and take the box to do as it's told. At run time the simulator also
checks the first three on every command, from records of its own. A proof about how a survey ends or
what it gives says nothing of one that panics or runs out of memory.

Proved of the command line:
- The survey has the array, levels, rest and tolerance in the options, and the site's stakes. The
  simulator gets that site and that rest.
- Standard output is that one survey's report and nothing else, and the exit is 0 exactly when there's a
  reading, new or kept. This leaves out `--help`, a refusal and a failed write.
- A refusal comes before any surveying or saving. The file is saved before the report is printed, and if
  that fails the exit is 3. That the report is then still printed is only tested.
- The table and the section are given the site's spacing. The Ohm-m and depths that they work out from
  it are only tested.

Reading the options and the site, including its line ends, and their defaults, are only tested.

Proved of the results:
- The plan has every position of the array that fits on the line, down to the last level, once each and
  in the table's order. It has nothing else.
- Each planned combination is in the results exactly once, as a reading or an omission with a reason.
- The table has one row for each result, in order, and no others. A row begins with its level and its
  stakes, and an omission's ends with its reason. The other columns are only tested.
- A saved reading is kept, unchanged, exactly when its combination is planned and its tolerance is
  today's or tighter, and it isn't measured again. No reading in the results has a looser tolerance. For
  a kept one, that takes the file's word for it.
- Of the rest, a combination is left untried exactly when one of its stakes was found loose or too dry,
  and it names such a stake. Any other has the outcome of its own try, which was made with just its four
  stakes connected, as A, B, M and N. That a try gives a reading when it should, and the reason when it
  doesn't, are only tested.
- A new reading is the mean of its own last three cycles, which agreed within the tolerance. In each, the
  pulses were forward, reversed, reversed and forward, at the reading's current and gain, with the
  current held and the voltage in range. All of its cycles since the last that was out of range spread
  over at most five times the tolerance of the lowest. That it stops as soon as both rules are met is only
  tested.
- A cycle's resistance is what Ohm's law makes of the meter's answers. At a steady current, a natural
  voltage that's steady, or changes by the same amount from each pulse to the next, adds nothing to it.
  That the pulses are evenly spaced in time is only tested.
- Every run checks that the order it picks is forecast to wait no longer than the table's order. The
  waiting that's reported for the table's order is that order's forecast. That the survey follows the
  picked order, and that forecasts come true on a quiet site, are only tested.

Proved of the saved file:
- It has the heading, one row for each result, in order, one for each reading that was passed over, and
  nothing else.
- Every new reading is saved.
- Every reading that was read from the old file is saved again, unless a tighter one of the same
  combination replaces it.
- A reading is only passed over if today's array and levels would plan it on 65,536 stakes, but not on
  today's line. The survey never sees such a reading.
- Files are only changed by two library calls, which write all or nothing.

Those proofs don't cover turning rows into readings and back. So it's only tested that every row of the
old file is read, that a reading's numbers come back unchanged, and that a bad file is refused, such
as one with a line break in a cell or a note beside a reading. So are the count and order of the rows that
are passed over, and that the file is the one you named.

That a full disk, a kill, a power cut or a second run at the same time loses no saved reading is only
tested too. On a disk with no journal, such as FAT or exFAT, a power cut during the write can still lose
the file. Another program's edit can be lost if it comes just as the file is replaced.

Only tested: finding dry stakes, picking current and gain, the readings' accuracy, the simulator and its
ground model (against published depths and closed formulas), site files, the picture, the watering list
and the summary's counts and times. So is how good the order is: it's the best possible on the short
lines where every order was tried, and has no such promise on longer ones.

A line of 65,536 stakes has about 524,000 readings on 8 levels, and takes about 2 seconds and 150 MB.
Resuming it takes about 2 seconds and 220 MB. A wall that runs under the whole line is much slower to
simulate, and can take 2 minutes.
