// These tests run the real main on a simulated machine.
import server/scenarios { CommandResult, run_command }

fn with_tool(scene: fn()) {
  scenarios.run(main, autostart: false, files: [("five", "stakes 5\n")], scene)
}

test "prints a row for each combination, a section, and the stakes to water" with scenarios {
  with_tool(() => {
    result =
      run_command("- --array dipole", input: "stakes 6\nnoise 0\nstake 2 9000\nstake 6 loose")
    expect result.exit_code == 0 and result.stderr == ""
    expect result.stdout == """
      Level     A     B     M     N     Time Current Gain Cycles      Ohms     Ohm-m
          1     2     1     3     4  0:00:32   10 mA   16      3     10.61     100.0
          1     3     2     4     5  0:00:36   10 mA   16      3     10.61     100.0
          1     4     3     5     6        -  omitted: stake 6 passed no current
          2     2     1     4     5  0:00:39   10 mA   64      3     2.653     100.0
          2     3     2     5     6        -  omitted: stake 6 passed no current
          3     2     1     5     6        -  omitted: stake 6 passed no current

      Dipole-dipole section, with stakes 0.5 m apart. W marks one to water.

          stake  1       5
          depth  | W | | | W
         0.21 m    ····xx
         0.35 m     ··xx
         0.48 m      xx

      Ohm-m:  ·· 110.0 ░░ 121.0 ▒▒ 133.1 ▓▓ 146.4 ██   xx omitted

      Water these stakes:
        stake 2: dry, about 9 kΩ
        stake 6: no contact, so check its clip and push it in too

      6 planned, 3 read, 3 omitted.
      It took 0:00:43, of which 0:00:29 was waiting for stakes to rest.
      In the table's order, the waiting would have been about 0:00:29.

      """
  })
}

test "a survey with no readings says why, and exits with 1" with scenarios {
  with_tool(() => {
    result = run_command("-", input: "stakes 4\ncontact 80000")
    expect result.exit_code == 1 and result.stderr == "wallsurvey: no reading could be taken\n"
    expect result.stdout.contains("omitted: stake 1 is too dry")
  })
}

test "a wrong site or option is refused" with scenarios {
  with_tool(() => {
    expect run_command("x")
      == CommandResult { exit_code: 2, stderr: "wallsurvey: \"x\": no such file or folder\n" }
    expect run_command("-", input: "stakes 5\nstake 6 100") == CommandResult {
      exit_code: 2,
      stderr: "wallsurvey: line 2: expected a stake, from 1 to 5\n",
    }

    expect run_command("five --levels 0").exit_code == 2
    expect run_command("five --rest -1").exit_code == 2
    expect run_command("five --rest 86401").exit_code == 2
    expect run_command("five --tolerance 0").exit_code == 2
    expect run_command("five --array pole").exit_code == 2
  })
}

const courtyard: [u8] = embed "../sites/courtyard.site"

test "the sample site's strongest readings are over its two walls" with scenarios {
  with_tool(() => {
    result = run_command("- --array schlumberger --levels 4", input: courtyard.utf8_lossy())
    expect result.exit_code == 0
    row = result.stdout.lines().first_where(line => line.starts_with("   0.85 m"))
      else panic("no level 4")

    // After the label, each column is a quarter of a meter.
    var meters = List<F64>()
    for column, mark in row.char_list()[10..] {
      if mark == '█' { meters.push((F64(column) - 0.5) / 4.0) }
    }

    (first, second) = (meters.count(x => 3.5 < x < 4.5), meters.count(x => 9.5 < x < 10.7))
    expect first > 0 and second > 0 and first + second == meters.size
  })
}
