// These tests run the real main on a simulated machine.
import server/scenarios {
  CommandResult, check_all_or_nothing, check_concurrent, read_file, run_command, set_disk_fault,
  write_file,
}

fn with_tool(scene: fn()) {
  scenarios.run(main, autostart: false, files: [("five", "stakes 5\n")], scene)
}

test "prints a row for each combination, a section, and the stakes to water" with scenarios {
  with_tool(() => {
    result =
      run_command("- --array dipole", input: "stakes 6\nnoise 0\nstake 2 9000\nstake 6 loose")
    expect result.exit_code == 0 and result.stderr == ""
    expect result.stdout == """
      Level     A     B     M     N     Time Current Gain Cycles      Ohms     Ohm-m
          1     2     1     3     4  0:00:32   10 mA   16      3     10.61     100.0
          1     3     2     4     5  0:00:36   10 mA   16      3     10.61     100.0
          1     4     3     5     6        -  omitted: stake 6 passed no current
          2     2     1     4     5  0:00:39   10 mA   64      3     2.653     100.0
          2     3     2     5     6        -  omitted: stake 6 passed no current
          3     2     1     5     6        -  omitted: stake 6 passed no current

      Dipole-dipole section, with stakes 0.5 m apart. W marks one to water.

          stake  1       5
          depth  | W | | | W
         0.21 m    ····xx
         0.35 m     ··xx
         0.48 m      xx

      Ohm-m:  ·· 110.0 ░░ 121.0 ▒▒ 133.1 ▓▓ 146.4 ██   xx omitted

      Water these stakes:
        stake 2: dry, about 9 kΩ
        stake 6: no contact, so check its clip and push it in too

      6 planned, 3 read, 3 omitted.
      It took 0:00:43, of which 0:00:29 was waiting for stakes to rest.
      In the table's order, the waiting would have been about 0:00:29.

      """
  })
}

test "a survey with no readings says why, and exits with 1" with scenarios {
  with_tool(() => {
    result = run_command("-", input: "stakes 4\ncontact 80000")
    expect result.exit_code == 1 and result.stderr == "wallsurvey: no reading could be taken\n"
    expect result.stdout.contains("omitted: stake 1 is too dry")
  })
}

test "four watered stakes on a parched line give their reading" with scenarios {
  with_tool(() => {
    watered = [6, 11, 16, 21].map(stake => "stake {stake} 1000\n").join("")
    result = run_command("-", input: "stakes 26\ncontact 500000\n{watered}")
    expect result.exit_code == 0 and result.stdout.contains("\n100 planned, 1 read, 99 omitted.\n")
    expect not result.stdout.contains("  stake 6: ")
  })
}

test "a wrong site or option is refused" with scenarios {
  with_tool(() => {
    expect run_command("x")
      == CommandResult { exit_code: 2, stderr: "wallsurvey: \"x\": no such file or folder\n" }
    expect run_command("-", input: "stakes 5\nstake 6 100") == CommandResult {
      exit_code: 2,
      stderr: "wallsurvey: line 2: expected a stake, from 1 to 5\n",
    }

    expect run_command("five --levels 0").exit_code == 2
    expect run_command("five --rest -1").exit_code == 2
    expect run_command("five --rest 86401").exit_code == 2
    expect run_command("five --tolerance 0").exit_code == 2
    expect run_command("five --tolerance 101").exit_code == 2
    expect run_command("five --array pole").exit_code == 2
  })
}

test "the ends of each option's range are accepted" with scenarios {
  option = each("--levels 1", "--rest 0", "--rest 86400", "--tolerance 1", "--tolerance 100")
  with_tool(() => { expect run_command("five {option}").exit_code == 0 })
}

const courtyard: [u8] = embed "../sites/courtyard.site"

test "the sample site's strongest readings are over its two walls" with scenarios {
  with_tool(() => {
    result = run_command("- --array schlumberger --levels 4", input: courtyard.utf8_lossy())
    expect result.exit_code == 0
    row = result.stdout.lines().first_where(line => line.starts_with("   0.85 m"))
      else panic("no level 4")

    // After the label, each column is a quarter of a meter.
    var meters = List<F64>()
    for column, mark in row.char_list()[10..] {
      if mark == '█' { meters.push((F64(column) - 0.5) / 4.0) }
    }

    (first, second) = (meters.count(x => 3.5 < x < 4.5), meters.count(x => 9.5 < x < 10.7))
    expect first > 0 and second > 0 and first + second == meters.size
  })
}

// The tests below know only the command line and what was printed.

// `seconds` is none for a combination that wasn't tried, and `ohm_meters` for any omission.
data PrintedRow { level: Int, stakes: List<Int>, seconds: Int?, ohm_meters: F64? }

fn whole(word: Str) -> Int { word.to_int() else panic("{word} isn't a whole number") }

fn seconds_in(clock_time: Str) -> Int? {
  [hours, minutes, seconds] = clock_time.split(':').list() else return none
  whole(hours) * 3600 + whole(minutes) * 60 + whole(seconds)
}

fn printed_rows(stdout: Str) -> List<PrintedRow> {
  stdout.cut_text("\n\n").0.lines()[1..].map(line => {
    words = line.words().list()
    is_omitted = words[6] == "omitted:"
    expect if is_omitted { words.size > 7 } else { words.size == 12 }
    PrintedRow {
      level: whole(words[0]),
      stakes: words[1..5].map(word => whole(word)),
      seconds: seconds_in(words[5]),
      ohm_meters: if is_omitted { none } else { words[11].to_float() },
    }
  })
}

// Slides the array along the line at each level, and gives each position's level and its A, B, M
// and N.
fn positions(array: plan.Array, stakes: Int, levels: Int) -> List<(Int, List<Int>)> {
  var found = List<(Int, List<Int>)>()
  for level in 1..=levels {
    for left in 1..=stakes {
      four: List<Int> = match array {
        :wenner => [left, left + 3 * level, left + level, left + 2 * level]
        :schlumberger => [left, left + 2 * level + 1, left + level, left + level + 1]
        :dipole => [left + 1, left, left + level + 1, left + level + 2]
      }

      if four.all(stake => stake <= stakes) { found.push((level, four)) }
    }
  }

  found
}

test "every position is printed once, and counted, down to the level that was asked for"
    with scenarios {
  (array, stakes, option, levels) = each(
    (plan.Array.wenner, 40, "--levels 12", 12),
    (plan.Array.schlumberger, 24, "--levels 30", 30),
    (plan.Array.dipole, 14, "--levels 1", 1),
    (plan.Array.dipole, 14, "", 8),
  )
  with_tool(() => {
    field = "stakes {stakes}\nstake 5 loose\nstake 9 30000"
    stdout = run_command("- --array {array.name} --rest 5 {option}", input: field).stdout
    rows = printed_rows(stdout)
    expect rows.map(row => (row.level, row.stakes)) == positions(array, stakes, levels)
    expect rows.all(row => (row.seconds is none) == row.stakes.has(5))

    taken = rows.count(row => row.ohm_meters is not none)
    expect stdout.contains("\n{rows.size} planned, {taken} read, {rows.size - taken} omitted.\n")
  })
}

test "the printed times show the whole rest that was asked for" with scenarios {
  (option, rest) = each(("", 30), ("--rest 7", 7), ("--rest 120", 120), ("--rest 86400", 86_400))
  with_tool(() => {
    rows = printed_rows(run_command("- {option}", input: "stakes 9").stdout)
    times = rows.map(row => row.seconds else panic("every stake is good"))

    // The contact tests take 3 seconds, and a reading takes 3.5. Times are rounded.
    expect times.min() == rest + 3
    for earlier, source in rows {
      for later, probe in rows {
        is_shared = probe.stakes[2..].any(stake => source.stakes[..2].has(stake))
        if is_shared and times[later] > times[earlier] {
          expect times[later] - times[earlier] >= rest + 3
        }
      }
    }
  })
}

test "a tighter tolerance omits more of a noisy site, and 2% is the usual one" with scenarios {
  with_tool(() => {
    field = "stakes 10\nsoil 5\nnoise 3000"
    printed =
      [1, 2, 3, 100].map(percent => run_command("- --tolerance {percent}", input: field).stdout)
    omitted = printed.map(stdout => stdout.count("omitted: no agreement"))
    expect omitted[0] > omitted[1] > omitted[2] > omitted[3] and omitted[3] == 0
    expect run_command("-", input: field).stdout == printed[1]
  })
}

test "resistivities and depths follow the site's spacing" with scenarios {
  (spacing, depth) = each(("0.1", "0.05"), ("2", "1.04"), ("25", "12.98"))
  with_tool(() => {
    stdout = run_command("-", input: "stakes 7\nspacing {spacing}\nsoil 250\nnoise 0").stdout
    expect printed_rows(stdout).all(row => row.ohm_meters is some(value) and 249.5 < value < 250.5)
    expect stdout.contains("\nWenner section, with stakes {spacing} m apart.")
    expect stdout.contains(" {depth} m    ········\n")
    expect stdout.contains("\nOhm-m:  ·· 275.0 ░░ ")
  })
}

test "one reading is enough for exit code 0, and an empty site is refused" with scenarios {
  with_tool(() => {
    expect run_command("-", input: "stakes 4").exit_code == 0
    expect run_command("-") == CommandResult {
      exit_code: 2,
      stderr: "wallsurvey: a site begins with its number of stakes, as in: stakes 32\n",
    }
  })
}

// The tests below save and resume surveys.

const heading: Str = "spacing,level,a,b,m,n,tolerance,ma,gain,cycles,ohms,ohm_m,omitted\n"

fn quiet(stakes: Int, more: Str = "") -> Text { "stakes {stakes}\nnoise 0\nnatural 0\n{more}" }

fn is_refused(result: CommandResult, words: Str) -> Bool {
  result.exit_code == 2 and result.stdout == "" and result.stderr.contains(words)
}

test "a saved survey has its usual report, and a row in the file for each combination"
    with scenarios {
  with_tool(() => {
    result = run_command("- --save north.csv", input: quiet(5, "stake 5 loose"))
    expect result == run_command("-", input: quiet(5, "stake 5 loose"))
    expect result == CommandResult {
      stdout: """
        Level     A     B     M     N     Time Current Gain Cycles      Ohms     Ohm-m
            1     1     4     2     3  0:00:32   50 mA    1      3     31.83     100.0
            1     2     5     3     4        -  omitted: stake 5 passed no current

        Wenner section, with stakes 0.5 m apart. W marks one to water.

            stake  1       5
            depth  | | | | W
           0.26 m    ··xx

        Ohm-m:  ·· 110.0 ░░ 121.0 ▒▒ 133.1 ▓▓ 146.4 ██   xx omitted

        Water these stakes:
          stake 5: no contact, so check its clip and push it in too

        2 planned, 1 read, 1 omitted.
        It took 0:00:35, of which 0:00:30 was waiting for stakes to rest.
        In the table's order, the waiting would have been about 0:00:30.

        """,
    }

    expect read_file("north.csv")
      == heading
        + "0.5,1,1,4,2,3,2,50,1,3,31.831040,100.0,\n"
        + "0.5,1,2,5,3,4,,,,,,,stake 5 passed no current\n"
  })
}

test "a survey with no readings is saved too" with scenarios {
  with_tool(() => {
    expect run_command("- --save dry.csv", input: "stakes 4\ncontact 80000").exit_code == 1
    expect read_file("dry.csv") == heading + "0.5,1,1,4,2,3,,,,,,,stake 1 is too dry\n"
  })
}

test "a save is refused if its file exists, or is -" with scenarios {
  contents = each("", heading, "notes")
  with_tool(() => {
    write_file("north.csv", contents)
    expect run_command("five --save north.csv") == CommandResult {
      exit_code: 2,
      stderr: "wallsurvey: north.csv already exists, and --save only makes a new file\n",
    }

    expect read_file("north.csv") == contents
    expect is_refused(run_command("five --save -"), "--save") and read_file("-") is none
  })
}

test "a survey that can't be saved is still reported, and exits with 3" with scenarios {
  field = each("stakes 5", "stakes 4\ncontact 80000")
  with_tool(() => {
    set_disk_fault(:full)
    result = run_command("- --save north.csv", input: field)
    expect result.exit_code == 3 and result.stdout == run_command("-", input: field).stdout
    expect result.stderr.contains("couldn't be saved: \"north.csv\"")
    expect read_file("north.csv") is none
  })
}

test "a resume reads what was omitted, and keeps a reading whose stake has come loose"
    with scenarios {
  with_tool(() => {
    _ = run_command("- --save north.csv", input: quiet(5, "stake 5 loose"))
    expect run_command("- --resume north.csv", input: quiet(5)) == CommandResult {
      stdout: """
        Level     A     B     M     N     Time Current Gain Cycles      Ohms     Ohm-m
            1     1     4     2     3     kept   50 mA    1      3     31.83     100.0
            1     2     5     3     4  0:00:32   50 mA    1      3     31.83     100.0

        Wenner section, with stakes 0.5 m apart. W marks one to water.

            stake  1       5
            depth  | | | | |
           0.26 m    ····

        Ohm-m:  ·· 110.0 ░░ 121.0 ▒▒ 133.1 ▓▓ 146.4 ██   xx omitted

        No stake needs watering.

        2 planned, 1 kept, 1 read, 0 omitted.
        It took 0:00:35, of which 0:00:30 was waiting for stakes to rest.
        In the table's order, the waiting would have been about 0:00:30.

        """,
    }

    finished = heading
      + "0.5,1,1,4,2,3,2,50,1,3,31.831040,100.0,\n"
      + "0.5,1,2,5,3,4,2,50,1,3,31.831040,100.0,\n"
    expect read_file("north.csv") == finished
    expect run_command("- --resume north.csv", input: quiet(5, "stake 2 loose")) == CommandResult {
      stdout: """
        Level     A     B     M     N     Time Current Gain Cycles      Ohms     Ohm-m
            1     1     4     2     3     kept   50 mA    1      3     31.83     100.0
            1     2     5     3     4     kept   50 mA    1      3     31.83     100.0

        Wenner section, with stakes 0.5 m apart. W marks one to water.

            stake  1       5
            depth  | W | | |
           0.26 m    ····

        Ohm-m:  ·· 110.0 ░░ 121.0 ▒▒ 133.1 ▓▓ 146.4 ██   xx omitted

        Water these stakes:
          stake 2: no contact, so check its clip and push it in too

        2 planned, 2 kept, 0 read, 0 omitted.
        It took 0:00:02, of which 0:00:00 was waiting for stakes to rest.
        In the table's order, the waiting would have been about 0:00:00.

        """,
    }

    expect read_file("north.csv") == finished
  })
}

test "a looser reading is taken again, and stays in the file if it can't be" with scenarios {
  with_tool(() => {
    write_file(
      "south.csv",
      "\u{feff}{heading.trim()}\r\n0.5,1,3,6,4,5,5,20,4,7,33,103.7,\r\n"
        + "0.5,1,1,4,2,3,5,10,4,5,40.5,127.2,\r\n\r\n0.50,1,2,5,3,4,1,20,4,4,70.1,999,",
    )
    field = quiet(6, "stake 1 loose")
    expect run_command("- --resume south.csv", input: field) == CommandResult {
      stdout: """
        Level     A     B     M     N     Time Current Gain Cycles      Ohms     Ohm-m
            1     1     4     2     3        -  omitted: stake 1 passed no current
            1     2     5     3     4     kept   20 mA    4      4     70.10     220.2
            1     3     6     4     5  0:00:32   50 mA    1      3     31.83     100.0

        Wenner section, with stakes 0.5 m apart. W marks one to water.

            stake  1       5
            depth  W | | | | |
           0.26 m    xx██··

        Ohm-m:  ·· 117.1 ░░ 137.1 ▒▒ 160.6 ▓▓ 188.1 ██   xx omitted

        Water these stakes:
          stake 1: no contact, so check its clip and push it in too

        3 planned, 1 kept, 1 read, 1 omitted.
        It took 0:00:35, of which 0:00:30 was waiting for stakes to rest.
        In the table's order, the waiting would have been about 0:00:30.

        """,
    }

    expect read_file("south.csv")
      == heading
        + "0.5,1,1,4,2,3,5,10,4,5,40.500000,127.2,\n"
        + "0.5,1,2,5,3,4,1,20,4,4,70.100000,220.2,\n"
        + "0.5,1,3,6,4,5,2,50,1,3,31.831040,100.0,\n"
    expect run_command("- --resume south.csv --tolerance 5", input: field) == CommandResult {
      stdout: """
        Level     A     B     M     N     Time Current Gain Cycles      Ohms     Ohm-m
            1     1     4     2     3     kept   10 mA    4      5     40.50     127.2
            1     2     5     3     4     kept   20 mA    4      4     70.10     220.2
            1     3     6     4     5     kept   50 mA    1      3     31.83     100.0

        Wenner section, with stakes 0.5 m apart. W marks one to water.

            stake  1       5
            depth  W | | | | |
           0.26 m    ░░██··

        Ohm-m:  ·· 117.1 ░░ 137.1 ▒▒ 160.6 ▓▓ 188.1 ██   xx omitted

        Water these stakes:
          stake 1: no contact, so check its clip and push it in too

        3 planned, 3 kept, 0 read, 0 omitted.
        It took 0:00:02, of which 0:00:00 was waiting for stakes to rest.
        In the table's order, the waiting would have been about 0:00:00.

        """,
    }
  })
}

test "a resume can add a level, but can't drop one" with scenarios {
  with_tool(() => {
    rows = [1, 2, 3, 4].map(a => "0.5,1,{a},{a + 3},{a + 1},{a + 2},2,50,1,3,31.831040,100.0,\n")
    write_file("east.csv", heading + rows.join(""))
    expect run_command("- --resume east.csv --rest 120", input: quiet(7)) == CommandResult {
      stdout: """
        Level     A     B     M     N     Time Current Gain Cycles      Ohms     Ohm-m
            1     1     4     2     3     kept   50 mA    1      3     31.83     100.0
            1     2     5     3     4     kept   50 mA    1      3     31.83     100.0
            1     3     6     4     5     kept   50 mA    1      3     31.83     100.0
            1     4     7     5     6     kept   50 mA    1      3     31.83     100.0
            2     1     7     3     5  0:02:02   50 mA    4      3     15.92     100.0

        Wenner section, with stakes 0.5 m apart. W marks one to water.

            stake  1       5
            depth  | | | | | | |
           0.26 m    ········
           0.52 m       ··

        Ohm-m:  ·· 110.0 ░░ 121.0 ▒▒ 133.1 ▓▓ 146.4 ██   xx omitted

        No stake needs watering.

        5 planned, 4 kept, 1 read, 0 omitted.
        It took 0:02:06, of which 0:02:00 was waiting for stakes to rest.
        In the table's order, the waiting would have been about 0:02:00.

        """,
    }

    before = read_file("east.csv")
    expect run_command("- --resume east.csv --levels 1", input: quiet(7)) == CommandResult {
      exit_code: 2,
      stderr: "wallsurvey: east.csv: line 6: this combination isn't in today's plan\n",
    }

    expect read_file("east.csv") == before
  })
}

test "a looser reading that stays in the file doesn't count toward exiting with 0" with scenarios {
  with_tool(() => {
    _ = run_command("- --save west.csv --tolerance 3", input: quiet(4))
    before = read_file("west.csv")
    result = run_command("- --resume west.csv", input: quiet(4, "stake 1 loose"))
    expect result.exit_code == 1 and read_file("west.csv") == before
    expect result.stdout.contains("\n1 planned, 0 kept, 0 read, 1 omitted.\n")
  })
}

test "a resume is refused if its file can't be read, or with --save" with scenarios {
  with_tool(() => {
    write_file("north.csv", heading)
    write_file("folder/notes", "")
    expect is_refused(run_command("five --resume gone.csv"), "\"gone.csv\": no such file")
    expect is_refused(run_command("five --resume folder"), "folder")
    expect is_refused(run_command("five --resume five"), "five: line 1: expected the heading")
    expect is_refused(run_command("five --resume -", input: heading), "--resume")
    expect is_refused(
      run_command("five --resume north.csv --save new.csv"),
      "--save new.csv and --resume north.csv",
    )
    expect read_file("north.csv") == heading and read_file("five") == "stakes 5\n"
    expect read_file("gone.csv") is none and read_file("new.csv") is none
  })
}

test "a resume that can't write leaves the old file whole, and still reports" with scenarios {
  with_tool(() => {
    _ = run_command("- --save north.csv", input: quiet(5, "stake 5 loose"))
    before = read_file("north.csv")
    set_disk_fault(:full)
    result = run_command("five --resume north.csv")
    expect result.exit_code == 3
      and result.stdout.contains("\n2 planned, 1 kept, 1 read, 0 omitted.\n")
    expect result.stderr.contains("north.csv") and read_file("north.csv") == before
  })
}

test "a save or a resume that's interrupted leaves the old file or the new one" with scenarios {
  command = each("five --save new.csv", "five --resume north.csv", "five --resume longer.csv")
  with_tool(() => {
    write_file("longer.csv", heading + "0.5,1,3,6,4,5,2,50,1,3,31.831040,100.0,\n")
    write_file("north.csv", heading + "0.5,1,1,4,2,3,2,50,1,3,31.831040,100.0,\n")
    check_all_or_nothing(command)
  })
}

// Each run can only read the combination that the other can't.
test "two resumes at once don't lose each other's readings" with scenarios {
  with_tool(() => {
    write_file("north.csv", heading)
    write_file("left", quiet(5, "stake 5 loose"))
    write_file("right", quiet(5, "stake 1 loose"))
    check_concurrent("left --resume north.csv", "right --resume north.csv", busy: ["changed"])
  })
}

test "of two saves at once, the later doesn't replace the earlier" with scenarios {
  with_tool(() => {
    write_file("four", "stakes 4")
    check_concurrent("five --save new.csv", "four --save new.csv", busy: ["couldn't be saved"])
  })
}

// The tests below resume on a line that's been shortened.

test "omissions beyond the last stake are passed over, and aren't met again" with scenarios {
  with_tool(() => {
    rocky = quiet(7, "stake 5 loose\nstake 6 loose\nstake 7 loose")
    expect run_command("- --save ridge.csv", input: rocky) == CommandResult {
      stdout: """
        Level     A     B     M     N     Time Current Gain Cycles      Ohms     Ohm-m
            1     1     4     2     3  0:00:32   50 mA    1      3     31.83     100.0
            1     2     5     3     4        -  omitted: stake 5 passed no current
            1     3     6     4     5        -  omitted: stake 6 passed no current
            1     4     7     5     6        -  omitted: stake 7 passed no current
            2     1     7     3     5        -  omitted: stake 7 passed no current

        Wenner section, with stakes 0.5 m apart. W marks one to water.

            stake  1       5
            depth  | | | | W W W
           0.26 m    ··xxxxxx
           0.52 m       xx

        Ohm-m:  ·· 110.0 ░░ 121.0 ▒▒ 133.1 ▓▓ 146.4 ██   xx omitted

        Water these stakes:
          stake 5: no contact, so check its clip and push it in too
          stake 6: no contact, so check its clip and push it in too
          stake 7: no contact, so check its clip and push it in too

        5 planned, 1 read, 4 omitted.
        It took 0:00:36, of which 0:00:29 was waiting for stakes to rest.
        In the table's order, the waiting would have been about 0:00:29.

        """,
    }

    expect run_command("- --resume ridge.csv", input: quiet(5)) == CommandResult {
      stdout: """
        Level     A     B     M     N     Time Current Gain Cycles      Ohms     Ohm-m
            1     1     4     2     3     kept   50 mA    1      3     31.83     100.0
            1     2     5     3     4  0:00:32   50 mA    1      3     31.83     100.0

        Wenner section, with stakes 0.5 m apart. W marks one to water.

            stake  1       5
            depth  | | | | |
           0.26 m    ····

        Ohm-m:  ·· 110.0 ░░ 121.0 ▒▒ 133.1 ▓▓ 146.4 ██   xx omitted

        No stake needs watering.

        2 planned, 1 kept, 1 read, 0 omitted.
        Passed over 3 of the file's rows, beyond stake 5.
        It took 0:00:35, of which 0:00:30 was waiting for stakes to rest.
        In the table's order, the waiting would have been about 0:00:30.

        """,
    }

    expect read_file("ridge.csv")
      == heading
        + "0.5,1,1,4,2,3,2,50,1,3,31.831040,100.0,\n"
        + "0.5,1,2,5,3,4,2,50,1,3,31.831040,100.0,\n"
    expect run_command("- --resume ridge.csv", input: quiet(5)) == CommandResult {
      stdout: """
        Level     A     B     M     N     Time Current Gain Cycles      Ohms     Ohm-m
            1     1     4     2     3     kept   50 mA    1      3     31.83     100.0
            1     2     5     3     4     kept   50 mA    1      3     31.83     100.0

        Wenner section, with stakes 0.5 m apart. W marks one to water.

            stake  1       5
            depth  | | | | |
           0.26 m    ····

        Ohm-m:  ·· 110.0 ░░ 121.0 ▒▒ 133.1 ▓▓ 146.4 ██   xx omitted

        No stake needs watering.

        2 planned, 2 kept, 0 read, 0 omitted.
        It took 0:00:02, of which 0:00:00 was waiting for stakes to rest.
        In the table's order, the waiting would have been about 0:00:00.

        """,
    }
  })
}

test "blank lines aren't counted as passed over, and no reading still exits with 1" with scenarios {
  with_tool(() => {
    write_file(
      "gate.csv",
      "{heading.trim()}\r\n0.5,2,2,1,4,5,,,,,,,stake 1 passed no current\r\n\r\n"
        + "0.5,1,2,1,3,4,,,,,,,stake 1 passed no current\r\n"
        + "0.50,1,3,2,4,5,,,,,,,stake 5 is too dry\r\n",
    )
    field = quiet(4, "stake 1 loose")
    expect run_command("- --array dipole --resume gate.csv", input: field) == CommandResult {
      exit_code: 1,
      stderr: "wallsurvey: no reading could be taken\n",
      stdout: """
        Level     A     B     M     N     Time Current Gain Cycles      Ohms     Ohm-m
            1     2     1     3     4        -  omitted: stake 1 passed no current

        Dipole-dipole section, with stakes 0.5 m apart. W marks one to water.

        There are no readings to draw.

        Water these stakes:
          stake 1: no contact, so check its clip and push it in too

        1 planned, 0 kept, 0 read, 1 omitted.
        Passed over 2 of the file's rows, beyond stake 4.
        It took 0:00:01, of which 0:00:00 was waiting for stakes to rest.
        In the table's order, the waiting would have been about 0:00:00.

        """,
    }
  })
}

test "a row at the far end of the longest line is passed over" with scenarios {
  with_tool(() => {
    write_file(
      "long.csv",
      heading
        + "0.5,1,1,4,2,3,1,20,4,5,40.5,127.2,\n"
        + "0.5,8,65519,65536,65527,65528,,,,,,,stake 65536 is too dry\n",
    )
    expect run_command("- --array schlumberger --resume long.csv", input: quiet(4))
      == CommandResult {
        stdout: """
          Level     A     B     M     N     Time Current Gain Cycles      Ohms     Ohm-m
              1     1     4     2     3     kept   20 mA    4      5     40.50     127.2

          Schlumberger section, with stakes 0.5 m apart. W marks one to water.

              stake  1
              depth  | | | |
             0.26 m    ··

          Ohm-m:  ·· 140.0 ░░ 154.0 ▒▒ 169.3 ▓▓ 186.3 ██   xx omitted

          No stake needs watering.

          1 planned, 1 kept, 0 read, 0 omitted.
          Passed over 1 of the file's rows, beyond stake 4.
          It took 0:00:01, of which 0:00:00 was waiting for stakes to rest.
          In the table's order, the waiting would have been about 0:00:00.

          """,
      }
  })
}

test "another array, a deeper level and a repeat are refused beyond the last stake" with scenarios {
  (option, rows, words) = each(
    ("", "0.5,2,1,6,3,4,,,,,,,stake 6 is too dry\n", "line 4: this combination isn't in"),
    (
      "--levels 1",
      "0.5,1,3,6,4,5,,,,,,,stake 5 is too dry\n0.5,2,1,7,3,5,,,,,,,stake 5 is too dry\n",
      "line 5: this combination isn't in",
    ),
    ("", "0.5,1,2,5,3,4,,,,,,,stake 5 passed no current\n", "line 4: this combination was already"),
  )
  with_tool(() => {
    file = heading
      + "0.5,1,1,4,2,3,2,50,1,3,31.831040,100.0,\n"
      + "0.5,1,2,5,3,4,,,,,,,stake 5 is too dry\n"
      + rows
    write_file("line.csv", file)
    expect is_refused(run_command("- {option} --resume line.csv", input: quiet(4)), words)
    expect read_file("line.csv") == file
  })
}

test "a mistyped number of stakes loses no reading" with scenarios {
  with_tool(() => {
    _ = run_command("- --save north.csv", input: "stakes 14\nstake 14 loose")
    before = read_file("north.csv")
    expect run_command("- --resume north.csv", input: "stakes 4").stdout.contains(
      "\n1 planned, 1 kept, 0 read, 0 omitted.\nPassed over 25 of the file's rows, beyond stake 4.\n"
    )

    // The four omissions are gone. The readings that stay don't count toward exiting with 0.
    again = run_command("- --resume north.csv --tolerance 1", input: "stakes 4\nstake 1 loose")
    expect again.exit_code == 1 and again.stdout.contains("\nPassed over 21 of the file's rows,")

    mended = run_command("- --resume north.csv", input: "stakes 14\nstake 14 loose\nseed 2")
    expect mended.stdout.contains("\n26 planned, 22 kept, 0 read, 4 omitted.\nIt took")
    expect read_file("north.csv") == before
  })
}

// Gives each row's cells, without the heading.
fn saved_rows(path: Str) -> List<List<Text>> {
  file = read_file(path) else panic("{path} is missing")
  file.lines()[1..].map(line => line.split(',').map(cell => copy cell))
}

fn write_rows(path: Str, rows: [List<Text>]) {
  write_file(path, heading + rows.map(cells => cells.join(",")).join("\n"))
}

fn is_beyond(cells: [Text], stakes: Int) -> Bool { cells[2..6].any(cell => whole(cell) > stakes) }

type Tolerance = Int where 1 <= it <= 4

data Day {
  tolerance: Tolerance,
  loose_stake: u8?,
  seed: u8,
  is_noisy: Bool,
  adds_stake: Bool,
  adds_level: Bool,
  deleted_row: u8?,
  pulled_stakes: u8?,  // how many are missing from the far end, on this day only
}

test "no series of resumes loses a reading, or reports one that's too loose" (
  array: plan.Array,
  days: [Day; 4],
) with scenarios {
  with_tool(() => {
    var full_length = 6, levels = 1, before = List<List<Text>>()
    for number, day in days {
      if day.adds_stake { full_length += 1 }
      stakes = full_length - Int(day.pulled_stakes else 0) % (full_length - 3)
      if day.adds_level { levels += 1 }
      if day.deleted_row is some(row) and not before.is_empty() {
        _ = before.remove(Int(row) % before.size)
        write_rows("line.csv", before.reversed())
      }

      var field = "stakes {stakes}\nsoil 5\nseed {day.seed}\n"
      if day.is_noisy { field.add("noise 3000\n") }
      if day.loose_stake is some(stake) { field.add("stake {Int(stake) % stakes + 1} loose\n") }
      action = if number == 0 { "--save" } else { "--resume" }
      options = "--array {array.name} --levels {levels} --tolerance {day.tolerance} --rest 0"
      result = run_command("- {action} line.csv {options}", input: field)

      // Rows beyond the last stake only add a line to the report, and their readings stay.
      beyond = before.filter(cells => is_beyond(cells, stakes))
      if not beyond.is_empty() {
        write_rows("trimmed.csv", before.filter(cells => not is_beyond(cells, stakes)))
        trimmed = run_command("- --resume trimmed.csv {options}", input: field)
        line = "Passed over {beyond.size} of the file's rows, beyond stake {stakes}."
        stdout = trimmed.stdout.replace(" omitted.\n", " omitted.\n{line}\n")
        expect result == CommandResult { ..trimmed, stdout }
      }

      expect result.stdout.contains("Passed over") == not beyond.is_empty()
      rows = saved_rows("line.csv")
      after = rows.filter(cells => not is_beyond(cells, stakes))
      spared = beyond.filter(cells => cells[10] != "")
      expect rows == after + spared.sorted_by(cells => (whole(cells[1]), whole(cells[2])))

      printed = printed_rows(result.stdout)
      wanted = positions(array, stakes, levels)
      expect printed.map(row => (row.level, row.stakes)) == wanted
      expect after.map(cells => (whole(cells[1]), cells[2..6].map(cell => whole(cell)))) == wanted
      expect result.exit_code == if printed.any(row => row.ohm_meters is not none) { 0 } else { 1 }
      for index, cells in after {
        earlier =
          before.first_where(old_cells => old_cells[..6] == cells[..6] and old_cells[10] != "")
        is_kept = result.stdout.lines()[index + 1].contains(" kept ")
        expect is_kept == (earlier is some(old_cells) and whole(old_cells[6]) <= day.tolerance)
        if printed[index].ohm_meters is some(value) {
          expect cells[11].to_float() == value
          expect if is_kept { cells == earlier } else { whole(cells[6]) == day.tolerance }
        } else {
          expect if earlier is none {
            cells[10] == "" and cells[12] != ""
          } else {
            cells == earlier
          }
        }
      }

      before = rows
    }
  })
}

// The tests below are of readings and settings that could go wrong with no warning.

test "cycles that agree by luck are omitted, and read again after watering" with scenarios {
  with_tool(() => {
    field = "stakes 32\nseed 18\n"
    dry = run_command("- --array dipole --save dry.csv", input: field + "contact 40000")
    for stakes in [[4, 3, 12, 13], [13, 12, 21, 22]] {
      expect dry.stdout.lines()[1..]
            .first_where(line => line.words().list()[1..5].map(word => whole(word)) == stakes)
          is some(row)
        and row.ends_with("omitted: no agreement in 12 cycles")
    }

    watered = run_command("- --array dipole --resume dry.csv", input: field)
    expect printed_rows(watered.stdout)
      .all(row => row.ohm_meters is some(value) and 95.0 < value < 105.0)
  })
}

test "a noisy reading is only given if all of its cycles were close" with scenarios {
  with_tool(() => {
    field = "stakes 4\nsoil 1\nnoise 2000\nnatural 0\n"
    expect run_command("-", input: field + "seed 168\n") == CommandResult {
      exit_code: 1,
      stderr: "wallsurvey: no reading could be taken\n",
      stdout: """
        Level     A     B     M     N     Time Current Gain Cycles      Ohms     Ohm-m
            1     1     4     2     3  0:00:31  omitted: no agreement in 12 cycles

        Wenner section, with stakes 0.5 m apart. W marks one to water.

        There are no readings to draw.

        No stake needs watering.

        1 planned, 0 read, 1 omitted.
        It took 0:00:44, of which 0:00:30 was waiting for stakes to rest.
        In the table's order, the waiting would have been about 0:00:30.

        """,
    }

    expect run_command("-", input: field + "seed 134\n") == CommandResult {
      stdout: """
        Level     A     B     M     N     Time Current Gain Cycles      Ohms     Ohm-m
            1     1     4     2     3  0:00:31   50 mA  256      8    0.3328     1.046

        Wenner section, with stakes 0.5 m apart. W marks one to water.

            stake  1
            depth  | | | |
           0.26 m    ··

        Ohm-m:  ·· 1.150 ░░ 1.265 ▒▒ 1.392 ▓▓ 1.531 ██   xx omitted

        No stake needs watering.

        1 planned, 1 read, 0 omitted.
        It took 0:00:40, of which 0:00:30 was waiting for stakes to rest.
        In the table's order, the waiting would have been about 0:00:30.

        """,
    }
  })
}

test "ditto marks don't hide a saved reading, even beyond the last stake" with scenarios {
  field = each(quiet(6, "stake 6 loose"), quiet(4))
  with_tool(() => {
    file = heading
      + "0.5,1,1,4,2,3,2,50,1,3,31.831040,100.0,\n"
      + "0.5,1,2,5,3,4,,,,,,,\"\n"
      + "0.5,1,3,6,4,5,2,50,1,3,31.831040,100.0,\"\n"
    write_file("ditto.csv", file)
    expect run_command("- --resume ditto.csv", input: field) == CommandResult {
      exit_code: 2,
      stderr: "wallsurvey: ditto.csv: line 3: a quote isn't closed on this line, and a cell can't hold a line break\n",
    }

    expect read_file("ditto.csv") == file
  })
}

test "a lone carriage return ends a site's line, and its comment" with scenarios {
  with_tool(() => {
    field = "stakes 4 # north\rspacing 2\rsoil 500\rnoise 0\rnatural 0\r"
    expect run_command("-", input: field) == CommandResult {
      stdout: """
        Level     A     B     M     N     Time Current Gain Cycles      Ohms     Ohm-m
            1     1     4     2     3  0:00:31   50 mA    1      3     39.79     500.0

        Wenner section, with stakes 2 m apart. W marks one to water.

            stake  1
            depth  | | | |
           1.04 m    ··

        Ohm-m:  ·· 550.0 ░░ 605.0 ▒▒ 665.5 ▓▓ 732.0 ██   xx omitted

        No stake needs watering.

        1 planned, 1 read, 0 omitted.
        It took 0:00:35, of which 0:00:30 was waiting for stakes to rest.
        In the table's order, the waiting would have been about 0:00:30.

        """,
    }

    expect run_command("-", input: "# north\rstakes 4\r\n\rsoil 500 # sand\nsoil 20\r")
      == CommandResult { exit_code: 2, stderr: "wallsurvey: line 5: soil was already given\n" }
  })
}

test "a note beside a reading is refused, even beyond the last stake" with scenarios {
  (stakes, rows, line_number) = each(
    (5, "0.5,1,2,5,3,4,2,50,1,3,31.831040,100.0,root under stake 2\n", 3),
    (4, "0.5,1,2,5,3,4,,,,,,,on rock\n0.5,1,3,6,4,5,2,50,1,3,31.831040,100.0,doubtful\n", 4),
  )
  with_tool(() => {
    file = heading + "0.5,1,1,4,2,3,2,50,1,3,31.831040,100.0,\n" + rows
    write_file("note.csv", file)
    expect run_command("- --resume note.csv", input: quiet(stakes)) == CommandResult {
      exit_code: 2,
      stderr: "wallsurvey: note.csv: line {line_number}: a reading's omitted cell must be empty, since the file keeps no notes\n",
    }

    expect read_file("note.csv") == file
  })
}

test "white space isn't a note, and an omission's cell is replaced whatever it says"
    with scenarios {
  with_tool(() => {
    write_file(
      "fine.csv",
      heading
        + "0.5,1,1,4,2,3,2,50,1,3,31.831040,100.0,  \n"
        + "0.5,1,2,5,3,4,,,,,,,\"clip broke, see \"\"day 2\"\"\"\n",
    )
    expect run_command("- --resume fine.csv", input: quiet(5)) == CommandResult {
      stdout: """
        Level     A     B     M     N     Time Current Gain Cycles      Ohms     Ohm-m
            1     1     4     2     3     kept   50 mA    1      3     31.83     100.0
            1     2     5     3     4  0:00:32   50 mA    1      3     31.83     100.0

        Wenner section, with stakes 0.5 m apart. W marks one to water.

            stake  1       5
            depth  | | | | |
           0.26 m    ····

        Ohm-m:  ·· 110.0 ░░ 121.0 ▒▒ 133.1 ▓▓ 146.4 ██   xx omitted

        No stake needs watering.

        2 planned, 1 kept, 1 read, 0 omitted.
        It took 0:00:35, of which 0:00:30 was waiting for stakes to rest.
        In the table's order, the waiting would have been about 0:00:30.

        """,
    }

    expect read_file("fine.csv")
      == heading
        + "0.5,1,1,4,2,3,2,50,1,3,31.831040,100.0,\n"
        + "0.5,1,2,5,3,4,2,50,1,3,31.831040,100.0,\n"
  })
}
