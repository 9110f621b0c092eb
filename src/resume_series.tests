// Saves a survey and resumes it on three more days, while the line and the options change.
import server/scenarios { CommandResult, read_file, run_command, write_file }
import ./main { with_tool }
import ./main_helpers { Position, heading, positions, printed_rows, whole }
import ./plan

// Gives each row's cells, without the heading.
fn saved_rows(path: Str) -> List<List<Text>> {
  file = read_file(path) else panic("{path} is missing")
  file.lines()[1..].map(line => line.split(',').map(cell => copy cell))
}

fn write_rows(path: Str, rows: [List<Text>]) {
  write_file(path, heading + rows.map(cells => cells.join(",")).join("\n"))
}

fn is_beyond(cells: [Text], stakes: Int) -> Bool { cells[2..6].any(cell => whole(cell) > stakes) }

type Tolerance = Int where 1 <= it <= 4

data Day {
  tolerance: Tolerance,
  loose_stake: u8?,
  seed: u8,
  is_noisy: Bool,
  adds_stake: Bool,
  adds_level: Bool,
  deleted_row: u8?,
  pulled_stakes: u8?,  // how many are missing from the far end, on this day only
}

test "no series of resumes loses a reading, or reports one that's too loose" (
  array: plan.Array,
  days: [Day; 4],
) with scenarios {
  with_tool(() => {
    var full_length = 6, levels = 1, before = List<List<Text>>()
    for number, day in days {
      if day.adds_stake { full_length += 1 }
      stakes = full_length - Int(day.pulled_stakes else 0) % (full_length - 3)
      if day.adds_level { levels += 1 }
      if day.deleted_row is some(row) and not before.is_empty() {
        _ = before.remove(Int(row) % before.size)
        write_rows("line.csv", before.reversed())
      }

      var field = "stakes {stakes}\nsoil 5\nseed {day.seed}\n"
      if day.is_noisy { field.add("noise 3000\n") }
      if day.loose_stake is some(stake) { field.add("stake {Int(stake) % stakes + 1} loose\n") }
      action = if number == 0 { "--save" } else { "--resume" }
      options = "--array {array.name} --levels {levels} --tolerance {day.tolerance} --rest 0"
      result = run_command("- {action} line.csv {options}", input: field)

      // Rows beyond the last stake only add a line to the report, and their readings stay.
      beyond = before.filter(cells => is_beyond(cells, stakes))
      if not beyond.is_empty() {
        write_rows("trimmed.csv", before.filter(cells => not is_beyond(cells, stakes)))
        trimmed = run_command("- --resume trimmed.csv {options}", input: field)
        line = "Passed over {beyond.size} of the file's rows, beyond stake {stakes}."
        stdout = trimmed.stdout.replace(" omitted.\n", " omitted.\n{line}\n")
        expect result == CommandResult { ..trimmed, stdout }
      }

      expect result.stdout.contains("Passed over") == not beyond.is_empty()
      rows = saved_rows("line.csv")
      after = rows.filter(cells => not is_beyond(cells, stakes))
      spared = beyond.filter(cells => cells[10] != "")
      expect rows == after + spared.sorted_by(cells => (whole(cells[1]), whole(cells[2])))

      printed = printed_rows(result.stdout)
      wanted = positions(array, stakes, levels)
      expect printed.map(row => row.position) == wanted
      expect after.map(cells => Position {
        level: whole(cells[1]),
        stakes: cells[2..6].map(cell => whole(cell)),
      }) == wanted

      expect result.exit_code == if printed.any(row => row.ohm_meters is not none) { 0 } else { 1 }
      for index, cells in after {
        earlier =
          before.first_where(old_cells => old_cells[..6] == cells[..6] and old_cells[10] != "")
        is_kept = result.stdout.lines()[index + 1].contains(" kept ")
        expect is_kept == (earlier is some(old_cells) and whole(old_cells[6]) <= day.tolerance)
        if printed[index].ohm_meters is some(value) {
          expect cells[11].to_float() == value
          expect if is_kept { cells == earlier } else { whole(cells[6]) == day.tolerance }
        } else {
          expect if earlier is none {
            cells[10] == "" and cells[12] != ""
          } else {
            cells == earlier
          }
        }
      }

      before = rows
    }
  })
}
