// These tests run the real main on a simulated machine. Those that are about the saved file are in
// saving.tests and resume_series.tests.
import server/scenarios { CommandResult, run_command }
import ./expected_report { Report, had_no_reading, omitted, succeeded, taken }
import ./main_helpers { position, positions, printed_rows, quiet, wenner, whole }

const courtyard: [u8] = embed "../sites/courtyard.site"

// Runs a scene on a machine that has one site file, which is called five.
pub fn with_tool(scene: fn()) {
  scenarios.run(main, autostart: false, files: [("five", "stakes 5\n")], scene)
}

// The report

test "prints a row for each combination, a section, and the stakes to water" with scenarios {
  with_tool(() => {
    result =
      run_command("- --array dipole", input: "stakes 6\nnoise 0\nstake 2 9000\nstake 6 loose")
    expect result.exit_code == 0 and result.stderr == ""
    expect result.stdout == """
      Level     A     B     M     N     Time Current Gain Cycles      Ohms     Ohm-m
          1     2     1     3     4  0:00:32   10 mA   16      3     10.61     100.0
          1     3     2     4     5  0:00:36   10 mA   16      3     10.61     100.0
          1     4     3     5     6        -  omitted: stake 6 passed no current
          2     2     1     4     5  0:00:39   10 mA   64      3     2.653     100.0
          2     3     2     5     6        -  omitted: stake 6 passed no current
          3     2     1     5     6        -  omitted: stake 6 passed no current

      Dipole-dipole section, with stakes 0.5 m apart. W marks one to water.

          stake  1       5
          depth  | W | | | W
         0.21 m    ····xx
         0.35 m     ··xx
         0.48 m      xx

      Ohm-m:  ·· 110.0 ░░ 121.0 ▒▒ 133.1 ▓▓ 146.4 ██   xx omitted

      Water these stakes:
        stake 2: dry, about 9 kΩ
        stake 6: no contact, so check its clip and push it in too

      6 planned, 3 read, 3 omitted.
      It took 0:00:43, of which 0:00:29 was waiting for stakes to rest.
      In the table's order, the waiting would have been about 0:00:29.

      """
  })
}

test "every position is printed once, and counted, down to the level that was asked for"
    with scenarios {
  (array, stakes, option, levels) = each(
    (plan.Array.wenner, 40, "--levels 12", 12),
    (plan.Array.schlumberger, 24, "--levels 30", 30),
    (plan.Array.dipole, 14, "--levels 1", 1),
    (plan.Array.dipole, 14, "", 8),
  )
  with_tool(() => {
    field = "stakes {stakes}\nstake 5 loose\nstake 9 30000"
    stdout = run_command("- --array {array.name} --rest 5 {option}", input: field).stdout
    rows = printed_rows(stdout)
    expect rows.map(row => row.position) == positions(array, stakes, levels)
    expect rows.all(row => (row.seconds is none) == row.position.stakes.has(5))

    taken = rows.count(row => row.ohm_meters is not none)
    expect stdout.contains("\n{rows.size} planned, {taken} read, {rows.size - taken} omitted.\n")
  })
}

test "the printed times show the whole rest that was asked for" with scenarios {
  (option, rest) = each(("", 30), ("--rest 7", 7), ("--rest 120", 120), ("--rest 86400", 86_400))
  with_tool(() => {
    rows = printed_rows(run_command("- {option}", input: "stakes 9").stdout)
    times = rows.map(row => row.seconds else panic("every stake is good"))

    // The contact tests take 3 seconds, and a reading takes 3.5. Times are rounded.
    expect times.min() == rest + 3
    for earlier, source in rows {
      for later, probe in rows {
        is_shared = probe.position.stakes[2..].any(stake => source.position.stakes[..2].has(stake))
        if is_shared and times[later] > times[earlier] {
          expect times[later] - times[earlier] >= rest + 3
        }
      }
    }
  })
}

test "resistivities and depths follow the site's spacing" with scenarios {
  (spacing, depth) = each(("0.1", "0.05"), ("2", "1.04"), ("25", "12.98"))
  with_tool(() => {
    stdout = run_command("-", input: "stakes 7\nspacing {spacing}\nsoil 250\nnoise 0").stdout
    expect printed_rows(stdout).all(row => row.ohm_meters is some(value) and 249.5 < value < 250.5)
    expect stdout.contains("\nWenner section, with stakes {spacing} m apart.")
    expect stdout.contains(" {depth} m    ········\n")
    expect stdout.contains("\nOhm-m:  ·· 275.0 ░░ ")
  })
}

test "the sample site's strongest readings are over its two walls" with scenarios {
  with_tool(() => {
    result = run_command("- --array schlumberger --levels 4", input: courtyard.utf8_lossy())
    expect result.exit_code == 0
    row = result.stdout.lines().first_where(line => line.starts_with("   0.85 m"))
      else panic("no level 4")

    // After the label, each column is a quarter of a meter.
    var meters = List<F64>()
    for column, mark in row.char_list()[10..] {
      if mark == '█' { meters.push((F64(column) - 0.5) / 4.0) }
    }

    (first, second) = (meters.count(x => 3.5 < x < 4.5), meters.count(x => 9.5 < x < 10.7))
    expect first > 0 and second > 0 and first + second == meters.size
  })
}

// Dry stakes

test "a survey with no readings says why, and exits with 1" with scenarios {
  with_tool(() => {
    result = run_command("-", input: "stakes 4\ncontact 80000")
    expect result.exit_code == 1 and result.stderr == "wallsurvey: no reading could be taken\n"
    expect result.stdout.contains("omitted: stake 1 is too dry")
  })
}

test "a dry stake is still used, and is listed for watering" with scenarios {
  with_tool(() => {
    expect run_command("- --array dipole", input: quiet(4, "stake 2 9000")) == succeeded(Report {
      rows: [taken(position(:dipole, 1), "0:00:31", "10 mA   16      3     10.61     100.0")],
      array: "Dipole-dipole",
      marks: "| W | |",
      depths: ["0.21 m    ··"],
      to_water: ["stake 2: dry, about 9 kΩ"],
      counts: "1 planned, 1 read, 0 omitted",
      took: "0:00:35",
      waited: "0:00:30",
    })
  })
}

test "with no good stake, the worst is blamed and the list has a warning" with scenarios {
  with_tool(() => {
    field = quiet(4, "stake 1 80000\nstake 2 80000\nstake 3 90000\nstake 4 80000")
    expect run_command("-", input: field) == had_no_reading(Report {
      rows: [omitted(wenner(1), "stake 3 is too dry")],
      to_water: [
        "stake 1: too dry to use, about 108 kΩ",
        "stake 2: too dry to use, about 108 kΩ",
        "stake 3: too dry to use, about 117 kΩ",
        "stake 4: too dry to use, about 108 kΩ",
      ],
      has_good_stake: false,
      counts: "1 planned, 0 read, 1 omitted",
      took: "0:00:03",
    })
  })
}

test "four watered stakes on a parched line give their reading" with scenarios {
  with_tool(() => {
    watered = [6, 11, 16, 21].map(stake => "stake {stake} 1000\n").join("")
    result = run_command("-", input: "stakes 26\ncontact 500000\n{watered}")
    expect result.exit_code == 0 and result.stdout.contains("\n100 planned, 1 read, 99 omitted.\n")
    expect not result.stdout.contains("  stake 6: ")
  })
}

// Noisy cycles

test "a tighter tolerance omits more of a noisy site, and 2% is the usual one" with scenarios {
  with_tool(() => {
    field = "stakes 10\nsoil 5\nnoise 3000"
    printed =
      [1, 2, 3, 100].map(percent => run_command("- --tolerance {percent}", input: field).stdout)
    omitted = printed.map(stdout => stdout.count("omitted: no agreement"))
    expect omitted[0] > omitted[1] > omitted[2] > omitted[3] and omitted[3] == 0
    expect run_command("-", input: field).stdout == printed[1]
  })
}

test "a noisy reading is only given if all of its cycles were close" with scenarios {
  with_tool(() => {
    field = "stakes 4\nsoil 1\nnoise 2000\nnatural 0\n"
    expect run_command("-", input: field + "seed 168\n") == had_no_reading(Report {
      rows: [omitted(wenner(1), "no agreement in 12 cycles", time: "0:00:31")],
      counts: "1 planned, 0 read, 1 omitted",
      took: "0:00:44",
      waited: "0:00:30",
    })

    expect run_command("-", input: field + "seed 134\n") == succeeded(Report {
      rows: [taken(wenner(1), "0:00:31", "50 mA  256      8    0.3328     1.046")],
      marks: "| | | |",
      depths: ["0.26 m    ··"],
      shade_limits: ["1.150", "1.265", "1.392", "1.531"],
      counts: "1 planned, 1 read, 0 omitted",
      took: "0:00:40",
      waited: "0:00:30",
    })
  })
}

test "cycles that agree by luck are omitted, and read again after watering" with scenarios {
  with_tool(() => {
    field = "stakes 32\nseed 18\n"
    dry = run_command("- --array dipole --save dry.csv", input: field + "contact 40000")
    for stakes in [[4, 3, 12, 13], [13, 12, 21, 22]] {
      expect dry.stdout.lines()[1..]
            .first_where(line => line.words().list()[1..5].map(word => whole(word)) == stakes)
          is some(row)
        and row.ends_with("omitted: no agreement in 12 cycles")
    }

    watered = run_command("- --array dipole --resume dry.csv", input: field)
    expect printed_rows(watered.stdout)
      .all(row => row.ohm_meters is some(value) and 95.0 < value < 105.0)
  })
}

// Options and sites

test "a wrong site or option is refused" with scenarios {
  with_tool(() => {
    expect run_command("x")
      == CommandResult { exit_code: 2, stderr: "wallsurvey: \"x\": no such file or folder\n" }
    expect run_command("-", input: "stakes 5\nstake 6 100") == CommandResult {
      exit_code: 2,
      stderr: "wallsurvey: line 2: expected a stake, from 1 to 5\n",
    }

    expect run_command("five --levels 0").exit_code == 2
    expect run_command("five --rest -1").exit_code == 2
    expect run_command("five --rest 86401").exit_code == 2
    expect run_command("five --tolerance 0").exit_code == 2
    expect run_command("five --tolerance 101").exit_code == 2
    expect run_command("five --array pole").exit_code == 2
  })
}

test "walls may touch, but one that overlaps another is refused" with scenarios {
  with_tool(() => {
    field = "stakes 8\nwall 1 2 0.5 1 900\nwall 2 3 0.5 1 900\nwall 2.5 4 0.9 2 900\n"
    expect run_command("-", input: field) == CommandResult {
      exit_code: 2,
      stderr: "wallsurvey: line 4: this wall overlaps an earlier one\n",
    }
  })
}

test "the ends of each option's range are accepted" with scenarios {
  option = each("--levels 1", "--rest 0", "--rest 86400", "--tolerance 1", "--tolerance 100")
  with_tool(() => { expect run_command("five {option}").exit_code == 0 })
}

test "one reading is enough for exit code 0, and an empty site is refused" with scenarios {
  with_tool(() => {
    expect run_command("-", input: "stakes 4").exit_code == 0
    expect run_command("-") == CommandResult {
      exit_code: 2,
      stderr: "wallsurvey: a site begins with its number of stakes, as in: stakes 32\n",
    }
  })
}

test "a lone carriage return ends a site's line, and its comment" with scenarios {
  with_tool(() => {
    field = "stakes 4 # north\rspacing 2\rsoil 500\rnoise 0\rnatural 0\r"
    expect run_command("-", input: field) == succeeded(Report {
      rows: [taken(wenner(1), "0:00:31", "50 mA    1      3     39.79     500.0")],
      spacing: "2",
      marks: "| | | |",
      depths: ["1.04 m    ··"],
      shade_limits: ["550.0", "605.0", "665.5", "732.0"],
      counts: "1 planned, 1 read, 0 omitted",
      took: "0:00:35",
      waited: "0:00:30",
    })

    expect run_command("-", input: "# north\rstakes 4\r\n\rsoil 500 # sand\nsoil 20\r")
      == CommandResult { exit_code: 2, stderr: "wallsurvey: line 5: soil was already given\n" }
  })
}
