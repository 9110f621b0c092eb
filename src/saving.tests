// These tests run the real main with --save and --resume.
import server/scenarios {
  CommandResult, check_all_or_nothing, check_concurrent, read_file, run_command, set_disk_fault,
  write_file,
}
import ./expected_report { Report, had_no_reading, kept, no_contact, omitted, succeeded, taken }
import ./main { with_tool }
import ./main_helpers {
  heading, is_refused, position, quiet, saved_omission, saved_reading, wenner,
}

// A resume of five quiet stakes, whose file has the first reading and not the second.
const second_is_read = Report {
  rows: [kept(wenner(1)), taken(wenner(2), "0:00:32")],
  marks: "| | | | |",
  depths: ["0.26 m    ····"],
  counts: "2 planned, 1 kept, 1 read, 0 omitted",
  took: "0:00:35",
  waited: "0:00:30",
}

// A resume of the same stakes, whose file has both readings.
const both_are_kept = Report {
  ..second_is_read,
  rows: [kept(wenner(1)), kept(wenner(2))],
  counts: "2 planned, 2 kept, 0 read, 0 omitted",
  took: "0:00:02",
  waited: "0:00:00",
}

const both_readings = heading + saved_reading(wenner(1)) + saved_reading(wenner(2))

// Saving

test "a saved survey has its usual report, and a row in the file for each combination"
    with scenarios {
  with_tool(() => {
    result = run_command("- --save north.csv", input: quiet(5, "stake 5 loose"))
    expect result == run_command("-", input: quiet(5, "stake 5 loose"))
    expect result == succeeded(Report {
      rows: [taken(wenner(1), "0:00:32"), omitted(wenner(2), "stake 5 passed no current")],
      marks: "| | | | W",
      depths: ["0.26 m    ··xx"],
      to_water: [no_contact(5)],
      counts: "2 planned, 1 read, 1 omitted",
      took: "0:00:35",
      waited: "0:00:30",
    })

    expect read_file("north.csv") == """
      spacing,level,a,b,m,n,tolerance,ma,gain,cycles,ohms,ohm_m,omitted
      0.5,1,1,4,2,3,2,50,1,3,31.831040,100.0,
      0.5,1,2,5,3,4,,,,,,,stake 5 passed no current

      """
  })
}

test "a survey with no readings is saved too" with scenarios {
  with_tool(() => {
    expect run_command("- --save dry.csv", input: "stakes 4\ncontact 80000").exit_code == 1
    expect read_file("dry.csv") == heading + saved_omission(wenner(1), "stake 1 is too dry")
  })
}

test "a save is refused if its file exists, or is -" with scenarios {
  contents = each("", heading, "notes")
  with_tool(() => {
    write_file("north.csv", contents)
    expect run_command("five --save north.csv") == CommandResult {
      exit_code: 2,
      stderr: "wallsurvey: north.csv already exists, and --save only makes a new file\n",
    }

    expect read_file("north.csv") == contents
    expect is_refused(run_command("five --save -"), "--save") and read_file("-") is none
  })
}

// Resuming

test "a resume reads what was omitted, and keeps a reading whose stake has come loose"
    with scenarios {
  with_tool(() => {
    _ = run_command("- --save north.csv", input: quiet(5, "stake 5 loose"))
    expect run_command("- --resume north.csv", input: quiet(5)) == succeeded(second_is_read)
    expect read_file("north.csv") == both_readings
    expect run_command("- --resume north.csv", input: quiet(5, "stake 2 loose"))
      == succeeded(Report { ..both_are_kept, marks: "| W | | |", to_water: [no_contact(2)] })
    expect read_file("north.csv") == both_readings
  })
}

test "a looser reading is taken again, and stays in the file if it can't be" with scenarios {
  with_tool(() => {
    write_file(
      "south.csv",
      "\u{feff}{heading.trim()}\r\n0.5,1,3,6,4,5,5,20,4,7,33,103.7,\r\n"
        + "0.5,1,1,4,2,3,5,10,4,5,40.5,127.2,\r\n\r\n0.50,1,2,5,3,4,1,20,4,4,70.1,999,",
    )
    field = quiet(6, "stake 1 loose")
    expect run_command("- --resume south.csv", input: field) == succeeded(Report {
      rows: [
        omitted(wenner(1), "stake 1 passed no current"),
        kept(wenner(2), "20 mA    4      4     70.10     220.2"),
        taken(wenner(3), "0:00:32"),
      ],
      marks: "W | | | | |",
      depths: ["0.26 m    xx██··"],
      shade_limits: ["117.1", "137.1", "160.6", "188.1"],
      to_water: [no_contact(1)],
      counts: "3 planned, 1 kept, 1 read, 1 omitted",
      took: "0:00:35",
      waited: "0:00:30",
    })

    expect read_file("south.csv")
      == heading
        + saved_reading(wenner(1), "5,10,4,5,40.500000,127.2")
        + saved_reading(wenner(2), "1,20,4,4,70.100000,220.2")
        + saved_reading(wenner(3))
    expect run_command("- --resume south.csv --tolerance 5", input: field) == succeeded(Report {
      rows: [
        kept(wenner(1), "10 mA    4      5     40.50     127.2"),
        kept(wenner(2), "20 mA    4      4     70.10     220.2"),
        kept(wenner(3)),
      ],
      marks: "W | | | | |",
      depths: ["0.26 m    ░░██··"],
      shade_limits: ["117.1", "137.1", "160.6", "188.1"],
      to_water: [no_contact(1)],
      counts: "3 planned, 3 kept, 0 read, 0 omitted",
      took: "0:00:02",
    })
  })
}

test "a looser reading that stays in the file doesn't count toward exiting with 0" with scenarios {
  with_tool(() => {
    _ = run_command("- --save west.csv --tolerance 3", input: quiet(4))
    before = read_file("west.csv")
    result = run_command("- --resume west.csv", input: quiet(4, "stake 1 loose"))
    expect result.exit_code == 1 and read_file("west.csv") == before
    expect result.stdout.contains("\n1 planned, 0 kept, 0 read, 1 omitted.\n")
  })
}

test "a resume can add a level, but can't drop one" with scenarios {
  with_tool(() => {
    rows = [1, 2, 3, 4].map(left => saved_reading(wenner(left)))
    write_file("east.csv", heading + rows.join(""))
    expect run_command("- --resume east.csv --rest 120", input: quiet(7)) == succeeded(Report {
      rows: [
        kept(wenner(1)),
        kept(wenner(2)),
        kept(wenner(3)),
        kept(wenner(4)),
        taken(wenner(1, level: 2), "0:02:02", "50 mA    4      3     15.92     100.0"),
      ],
      marks: "| | | | | | |",
      depths: ["0.26 m    ········", "0.52 m       ··"],
      counts: "5 planned, 4 kept, 1 read, 0 omitted",
      took: "0:02:06",
      waited: "0:02:00",
    })

    before = read_file("east.csv")
    expect run_command("- --resume east.csv --levels 1", input: quiet(7)) == CommandResult {
      exit_code: 2,
      stderr: "wallsurvey: east.csv: line 6: this combination isn't in today's plan\n",
    }

    expect read_file("east.csv") == before
  })
}

test "a resume is refused if its file can't be read, or with --save" with scenarios {
  with_tool(() => {
    write_file("north.csv", heading)
    write_file("folder/notes", "")
    expect is_refused(run_command("five --resume gone.csv"), "\"gone.csv\": no such file")
    expect is_refused(run_command("five --resume folder"), "folder")
    expect is_refused(run_command("five --resume five"), "five: line 1: expected the heading")
    expect is_refused(run_command("five --resume -", input: heading), "--resume")
    expect is_refused(
      run_command("five --resume north.csv --save new.csv"),
      "--save new.csv and --resume north.csv",
    )
    expect read_file("north.csv") == heading and read_file("five") == "stakes 5\n"
    expect read_file("gone.csv") is none and read_file("new.csv") is none
  })
}

// Resuming on a line that's been shortened

test "omissions beyond the last stake are passed over, and aren't met again" with scenarios {
  with_tool(() => {
    rocky = quiet(7, "stake 5 loose\nstake 6 loose\nstake 7 loose")
    expect run_command("- --save ridge.csv", input: rocky) == succeeded(Report {
      rows: [
        taken(wenner(1), "0:00:32"),
        omitted(wenner(2), "stake 5 passed no current"),
        omitted(wenner(3), "stake 6 passed no current"),
        omitted(wenner(4), "stake 7 passed no current"),
        omitted(wenner(1, level: 2), "stake 7 passed no current"),
      ],
      marks: "| | | | W W W",
      depths: ["0.26 m    ··xxxxxx", "0.52 m       xx"],
      to_water: [no_contact(5), no_contact(6), no_contact(7)],
      counts: "5 planned, 1 read, 4 omitted",
      took: "0:00:36",
      waited: "0:00:29",
    })

    expect run_command("- --resume ridge.csv", input: quiet(5))
      == succeeded(Report { ..second_is_read, passed_over: "3 of the file's rows, beyond stake 5" })
    expect read_file("ridge.csv") == both_readings
    expect run_command("- --resume ridge.csv", input: quiet(5)) == succeeded(both_are_kept)
  })
}

test "a reading that's passed over stays in the file, and is kept once the line reaches it"
    with scenarios {
  with_tool(() => {
    far = saved_reading(wenner(2), "1,20,4,4,70.1,220.2")
    write_file("far.csv", heading + far + saved_reading(wenner(1), "2,10,4,5,4.05E+01,#VALUE!"))
    near_row = kept(wenner(1), "10 mA    4      5     40.50     127.2")
    expect run_command("- --resume far.csv", input: quiet(4)) == succeeded(Report {
      rows: [near_row],
      marks: "| | | |",
      depths: ["0.26 m    ··"],
      shade_limits: ["140.0", "154.0", "169.3", "186.3"],
      counts: "1 planned, 1 kept, 0 read, 0 omitted",
      passed_over: "1 of the file's rows, beyond stake 4",
      took: "0:00:01",
    })

    rewritten = heading
      + saved_reading(wenner(1), "2,10,4,5,40.500000,127.2")
      + saved_reading(wenner(2), "1,20,4,4,70.100000,220.2")
    expect read_file("far.csv") == rewritten
    expect run_command("- --resume far.csv", input: quiet(6)) == succeeded(Report {
      rows: [
        near_row,
        kept(wenner(2), "20 mA    4      4     70.10     220.2"),
        taken(wenner(3), "0:00:32"),
      ],
      marks: "| | | | | |",
      depths: ["0.26 m    ░░██··"],
      shade_limits: ["117.1", "137.1", "160.6", "188.1"],
      counts: "3 planned, 2 kept, 1 read, 0 omitted",
      took: "0:00:35",
      waited: "0:00:30",
    })

    expect is_refused(run_command("- --resume far.csv --save new.csv", input: quiet(6)), "together")
    expect read_file("far.csv") == rewritten + saved_reading(wenner(3))
    expect read_file("new.csv") is none
  })
}

test "blank lines aren't counted as passed over, and no reading still exits with 1" with scenarios {
  with_tool(() => {
    write_file(
      "gate.csv",
      "{heading.trim()}\r\n0.5,2,2,1,4,5,,,,,,,stake 1 passed no current\r\n\r\n"
        + "0.5,1,2,1,3,4,,,,,,,stake 1 passed no current\r\n"
        + "0.50,1,3,2,4,5,,,,,,,stake 5 is too dry\r\n",
    )
    field = quiet(4, "stake 1 loose")
    expect run_command("- --array dipole --resume gate.csv", input: field)
      == had_no_reading(Report {
        rows: [omitted(position(:dipole, 1), "stake 1 passed no current")],
        array: "Dipole-dipole",
        to_water: [no_contact(1)],
        counts: "1 planned, 0 kept, 0 read, 1 omitted",
        passed_over: "2 of the file's rows, beyond stake 4",
        took: "0:00:01",
      })
  })
}

test "a row at the far end of the longest line is passed over" with scenarios {
  with_tool(() => {
    write_file(
      "long.csv",
      heading
        + saved_reading(wenner(1), "1,20,4,5,40.5,127.2")
        + saved_omission(position(:schlumberger, 65_519, level: 8), "stake 65536 is too dry"),
    )
    expect run_command("- --array schlumberger --resume long.csv", input: quiet(4))
      == succeeded(Report {
        rows: [kept(wenner(1), "20 mA    4      5     40.50     127.2")],
        array: "Schlumberger",
        marks: "| | | |",
        depths: ["0.26 m    ··"],
        shade_limits: ["140.0", "154.0", "169.3", "186.3"],
        counts: "1 planned, 1 kept, 0 read, 0 omitted",
        passed_over: "1 of the file's rows, beyond stake 4",
        took: "0:00:01",
      })
  })
}

test "another array, a deeper level and a repeat are refused beyond the last stake" with scenarios {
  (option, rows, words) = each(
    (
      "",
      saved_omission(position(:schlumberger, 1, level: 2), "stake 6 is too dry"),
      "line 4: this combination isn't in",
    ),
    (
      "--levels 1",
      saved_omission(wenner(3), "stake 5 is too dry")
        + saved_omission(wenner(1, level: 2), "stake 5 is too dry"),
      "line 5: this combination isn't in",
    ),
    (
      "",
      saved_omission(wenner(2), "stake 5 passed no current"),
      "line 4: this combination was already",
    ),
  )
  with_tool(() => {
    file =
      heading + saved_reading(wenner(1)) + saved_omission(wenner(2), "stake 5 is too dry") + rows
    write_file("line.csv", file)
    expect is_refused(run_command("- {option} --resume line.csv", input: quiet(4)), words)
    expect read_file("line.csv") == file
  })
}

test "a mistyped number of stakes loses no reading" with scenarios {
  with_tool(() => {
    _ = run_command("- --save north.csv", input: "stakes 14\nstake 14 loose")
    before = read_file("north.csv")
    expect run_command("- --resume north.csv", input: "stakes 4").stdout.contains(
      "\n1 planned, 1 kept, 0 read, 0 omitted.\nPassed over 25 of the file's rows, beyond stake 4.\n"
    )

    // The four omissions are gone. The readings that stay don't count toward exiting with 0.
    again = run_command("- --resume north.csv --tolerance 1", input: "stakes 4\nstake 1 loose")
    expect again.exit_code == 1 and again.stdout.contains("\nPassed over 21 of the file's rows,")

    mended = run_command("- --resume north.csv", input: "stakes 14\nstake 14 loose\nseed 2")
    expect mended.stdout.contains("\n26 planned, 22 kept, 0 read, 4 omitted.\nIt took")
    expect read_file("north.csv") == before
  })
}

// Files that were edited by hand

test "a reading with a seventh decimal is refused" with scenarios {
  with_tool(() => {
    file = heading + saved_reading(wenner(1), "2,50,1,3,31.8310401,100.0")
    write_file("fine.csv", file)
    expect is_refused(run_command("- --resume fine.csv", input: quiet(4)), "line 2: expected ohms")
    expect read_file("fine.csv") == file
  })
}

test "ditto marks don't hide a saved reading, even beyond the last stake" with scenarios {
  field = each(quiet(6, "stake 6 loose"), quiet(4))
  with_tool(() => {
    file = heading
      + saved_reading(wenner(1))
      + saved_omission(wenner(2), "\"")
      + saved_reading(wenner(3), omitted: "\"")
    write_file("ditto.csv", file)
    expect run_command("- --resume ditto.csv", input: field) == CommandResult {
      exit_code: 2,
      stderr: "wallsurvey: ditto.csv: line 3: a quote isn't closed on this line, and a cell can't hold a line break\n",
    }

    expect read_file("ditto.csv") == file
  })
}

test "a note beside a reading is refused, even beyond the last stake" with scenarios {
  (stakes, rows, line_number) = each(
    (5, saved_reading(wenner(2), omitted: "root under stake 2"), 3),
    (4, saved_omission(wenner(2), "on rock") + saved_reading(wenner(3), omitted: "doubtful"), 4),
  )
  with_tool(() => {
    file = heading + saved_reading(wenner(1)) + rows
    write_file("note.csv", file)
    expect run_command("- --resume note.csv", input: quiet(stakes)) == CommandResult {
      exit_code: 2,
      stderr: "wallsurvey: note.csv: line {line_number}: a reading's omitted cell must be empty, since the file keeps no notes\n",
    }

    expect read_file("note.csv") == file
  })
}

test "white space isn't a note, and an omission's cell is replaced whatever it says"
    with scenarios {
  with_tool(() => {
    write_file(
      "fine.csv",
      heading
        + saved_reading(wenner(1), omitted: "  ")
        + saved_omission(wenner(2), "\"clip broke, see \"\"day 2\"\"\""),
    )
    expect run_command("- --resume fine.csv", input: quiet(5)) == succeeded(second_is_read)
    expect read_file("fine.csv") == both_readings
  })
}

// Failed writes, and runs at the same time

test "a survey that can't be saved is still reported, and exits with 3" with scenarios {
  field = each("stakes 5", "stakes 4\ncontact 80000")
  with_tool(() => {
    set_disk_fault(:full)
    result = run_command("- --save north.csv", input: field)
    expect result.exit_code == 3 and result.stdout == run_command("-", input: field).stdout
    expect result.stderr.contains("couldn't be saved: \"north.csv\"")
    expect read_file("north.csv") is none
  })
}

test "a save into a missing folder makes no file, and still reports" with scenarios {
  with_tool(() => {
    report = Report {
      rows: [taken(wenner(1), "0:00:31")],
      marks: "| | | |",
      depths: ["0.26 m    ··"],
      counts: "1 planned, 1 read, 0 omitted",
      took: "0:00:35",
      waited: "0:00:30",
    }

    result = run_command("- --save nowhere/line.csv", input: quiet(4))
    expect result.exit_code == 3 and result.stdout == report.text()
    expect result.stderr.contains("couldn't be saved") and read_file("nowhere/line.csv") is none
  })
}

test "a resume that can't write leaves the old file whole, and still reports" with scenarios {
  with_tool(() => {
    _ = run_command("- --save north.csv", input: quiet(5, "stake 5 loose"))
    before = read_file("north.csv")
    set_disk_fault(:full)
    result = run_command("five --resume north.csv")
    expect result.exit_code == 3
      and result.stdout.contains("\n2 planned, 1 kept, 1 read, 0 omitted.\n")
    expect result.stderr.contains("north.csv") and read_file("north.csv") == before
  })
}

test "a save or a resume that's interrupted leaves the old file or the new one" with scenarios {
  command = each("five --save new.csv", "five --resume north.csv", "five --resume longer.csv")
  with_tool(() => {
    write_file("longer.csv", heading + saved_reading(wenner(3)))
    write_file("north.csv", heading + saved_reading(wenner(1)))
    check_all_or_nothing(command)
  })
}

// Each run can only read the combination that the other can't.
test "two resumes at once don't lose each other's readings" with scenarios {
  with_tool(() => {
    write_file("north.csv", heading)
    write_file("left", quiet(5, "stake 5 loose"))
    write_file("right", quiet(5, "stake 1 loose"))
    check_concurrent("left --resume north.csv", "right --resume north.csv", busy: ["changed"])
  })
}

test "of two saves at once, the later doesn't replace the earlier" with scenarios {
  with_tool(() => {
    write_file("four", "stakes 4")
    check_concurrent("five --save new.csv", "four --save new.csv", busy: ["couldn't be saved"])
  })
}
