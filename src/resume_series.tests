// Saves a survey and resumes it on three more days, while the line and the options change.
import server/scenarios { CommandResult, read_file, run_command, write_file }
import ./main { with_tool }
import ./main_helpers { Position, PrintedRow, heading, positions, printed_rows, whole }
import ./plan

// `line` is the whole row, and the fields after `position` are cells of it.
data SavedRow {
  line: Text,
  position: Position,
  tolerance: Text,
  ohms: Text,
  ohm_m: Text,
  omitted: Text,
}

fn SavedRow.has_reading(self) -> Bool { @ohms != "" }
fn SavedRow.is_beyond(self, stakes: Int) -> Bool { @position.stakes.any(stake => stake > stakes) }

fn read_rows(path: Str) -> List<SavedRow> {
  file = read_file(path) else panic("{path} is missing")
  file.lines()[1..].map(line => {
    [_, level, a, b, m, n, tolerance, _, _, _, ohms, ohm_m, omitted] =
      line.split(',').list() else panic("{line} doesn't have 13 cells")
    position = Position { level: whole(level), stakes: [whole(a), whole(b), whole(m), whole(n)] }
    SavedRow { line, position, tolerance, ohms, ohm_m, omitted }
  })
}

fn write_rows(path: Str, rows: [SavedRow]) {
  write_file(path, heading + rows.map(row => row.line).join("\n"))
}

type Tolerance = Int where 1 <= it <= 4

data Day {
  tolerance: Tolerance,
  loose_stake: u8?,
  seed: u8,
  is_noisy: Bool,
  adds_stake: Bool,
  adds_level: Bool,
  deleted_row: u8?,
  pulled_stakes: u8?,  // how many are missing from the far end, on this day only
}

// One day's run of the command.
data Run { day: Day, array: plan.Array, stakes: Int, levels: Int }

fn Run.command(self, file_option: Str) -> CommandResult {
  var field = "stakes {@stakes}\nsoil 5\nseed {@day.seed}\n"
  if @day.is_noisy { field.add("noise 3000\n") }
  if @day.loose_stake is some(stake) { field.add("stake {Int(stake) % @stakes + 1} loose\n") }
  options = "--array {@array.name} --levels {@levels} --tolerance {@day.tolerance} --rest 0"
  run_command("- {file_option} {options}", input: field)
}

// Rows beyond the last stake only add a line to what a file without them would give.
fn Run.check_passing_over(self, before: [SavedRow], result: CommandResult) {
  passed_over = before.count(row => row.is_beyond(@stakes))
  expect result.stdout.contains("Passed over") == (passed_over > 0)
  if passed_over == 0 { return }

  write_rows("trimmed.csv", before.filter(row => not row.is_beyond(@stakes)))
  trimmed = @command("--resume trimmed.csv")
  line = "Passed over {passed_over} of the file's rows, beyond stake {@stakes}."
  stdout = trimmed.stdout.replace(" omitted.\n", " omitted.\n{line}\n")
  expect result == CommandResult { ..trimmed, stdout }
}

// The table has today's plan. So has the file, followed by the readings beyond the last stake.
fn Run.check_listing(self, printed: [PrintedRow], before: [SavedRow], after: [SavedRow]) {
  wanted = positions(@array, @stakes, @levels)
  expect printed.map(row => row.position) == wanted
  expect after.first_items(wanted.size).map(row => row.position) == wanted

  spared = before.filter(row => row.is_beyond(@stakes) and row.has_reading())
  expect after[wanted.size..]
    == spared.sorted_by(row => (row.position.level, row.position.stakes[0]))
}

// An earlier reading is kept if it's tight enough, and only a new reading replaces it in the file.
fn Run.check_row(self, printed: PrintedRow, before: [SavedRow], saved: SavedRow) {
  earlier = before.first_where(row => row.position == saved.position and row.has_reading())
  expect printed.is_kept == (earlier is some(row) and whole(row.tolerance) <= @day.tolerance)
  if printed.ohm_meters is some(value) {
    expect saved.ohm_m.to_float() == value
    expect if printed.is_kept { saved == earlier } else { whole(saved.tolerance) == @day.tolerance }
  } else if earlier is none {
    expect not saved.has_reading() and saved.omitted != ""
  } else {
    expect saved == earlier
  }
}

test "no series of resumes loses a reading, or reports one that's too loose" (
  array: plan.Array,
  days: [Day; 4],
) with scenarios {
  with_tool(() => {
    var full_length = 6, levels = 1, before = List<SavedRow>()
    for number, day in days {
      if day.adds_stake { full_length += 1 }
      if day.adds_level { levels += 1 }
      if day.deleted_row is some(row) and not before.is_empty() {
        _ = before.remove(Int(row) % before.size)
        write_rows("line.csv", before.reversed())
      }

      stakes = full_length - Int(day.pulled_stakes else 0) % (full_length - 3)
      run = Run { day, array, stakes, levels }
      result = run.command(if number == 0 { "--save line.csv" } else { "--resume line.csv" })
      (printed, after) = (printed_rows(result.stdout), read_rows("line.csv"))

      expect result.exit_code == if printed.any(row => row.ohm_meters is not none) { 0 } else { 1 }
      run.check_passing_over(before, result)
      run.check_listing(printed, before, after)
      for index, row in printed { run.check_row(row, before, after[index]) }
      before = after
    }
  })
}
