// Reads a saved file, and refuses one that no survey of today's line could have written.
import csv
import ./input { BadLine, in_range }
import ./instrument { Current, Gain }
import ./measure { Percent, Reading, agreeing_cycles, max_cycles, max_percent, min_percent }
import ./plan { Array, Combination, Level, StakeCount }
import ./survey_file { Contents, Number, heading }

// What today's survey is asked for, which a file has to fit.
pub data Setup { array: Array, stakes: StakeCount, levels: Level, spacing: F64 }

// The heading is line 1.
pub data Mistake { line_number: Int, message: Text }

const columns = heading.count(",") + 1

// A spreadsheet may have added zeros, as in 3.00.
fn whole_number(cell: Str) -> Int? {
  number = try Number.read(cell)
  if number.units % 1_000_000 == 0 { number.units / 1_000_000 } else { none }
}

fn parse_numbers(cells: [Text]) -> [Int; 5]? {
  var parsed = [0; 5]
  for index, cell in cells { parsed[index] = try whole_number(cell) }
  parsed
}

fn parse_tolerance(cell: Str) -> Percent {
  in_range(whole_number(cell), min_percent, max_percent, "expected a tolerance, as a whole number")
}

fn parse_cycles(cell: Str) -> Int {
  refusal = "expected a count of cycles, as a whole number"
  in_range(whole_number(cell), agreeing_cycles, max_cycles, refusal)
}

fn parse_current(cell: Str) -> Current {
  Current.all.first_where(current => Number.read(cell) == Number.units(current.microamps * 1000))
    else fail BadLine { message: "the instrument has no such current" }
}

fn parse_gain(cell: Str) -> Gain {
  Gain.all.first_where(gain => whole_number(cell) == gain.factor)
    else fail BadLine { message: "the instrument has no such gain" }
}

fn parse_micro_ohms(cell: Str) -> Int {
  if Number.read(cell) is some(ohms) and 0.000001 <= ohms <= 100_000 { return ohms.units }
  fail BadLine { message: "expected ohms from 0.000001 to 100000, with at most six decimals" }
}

// Returns none for an omission.
fn parse_reading(cells: [Text]) -> Reading? {
  [tolerance, milliamps, gain, cycles, ohms, _, omitted] =
    cells else panic("a row has every column")
  if ohms.is_empty() { return none }
  reading = Reading {
    tolerance: parse_tolerance(tolerance),
    current: parse_current(milliamps),
    gain: parse_gain(gain),
    cycles: parse_cycles(cycles),
    micro_ohms: parse_micro_ohms(ohms),
  }

  if not omitted.is_blank() {
    fail BadLine {
      message: "a reading's omitted cell must be empty, since the file keeps no notes",
    }
  }

  reading
}

// A spreadsheet writes a row that was cleared as just its commas.
fn is_blank(cells: [Text]) -> Bool {
  (cells.size == 1 or cells.size == columns) and cells.all(cell => cell.is_blank())
}

// Returns the combination that a row names, if it would be planned on the longest line.
fn find_combination(given: [Int; 5], array: Array, levels: Level) -> Combination? {
  claim every combination: Combination {
    (result == combination)
      == (combination.numbers() == given and plan.is_wanted(combination, array, 65_536, levels))
  }

  [level, a, b, _, _] = given
  combination = try plan.position(array, levels, level, plan.stake_index(min(a, b)))
  if combination.numbers() == given { combination } else { none }
}

fn parse_row(cells: [Text], setup: Setup) -> (Combination, Reading?) {
  if cells.size != columns {
    fail BadLine { message: "expected {columns} fields, but there are {cells.size}" }
  }

  if cells[0].to_float() != setup.spacing {
    fail BadLine { message: "expected the site's spacing, which is {setup.spacing}" }
  }

  if parse_numbers(cells[1..6]) is some(given)
      and find_combination(given, setup.array, setup.levels) is some(combination) {
    return (combination, parse_reading(cells[6..]))
  }

  fail BadLine { message: "this combination isn't in today's plan" }
}

// CSV lets a quoted cell span lines, but then a stray quote could hide the rows after it.
const spans_lines: Str = "a quote isn't closed on this line, and a cell can't hold a line break"

const line_breaks = ascii_set("\r\n")

// Moves on to the next row, like `reader.next`, but words a mistake in the CSV for the user.
fn next_cells(edit reader: csv.Reader) -> Bool {
  reader.next() catch e {
    // A stray quote runs on to the next quote in the file, and the CSV may only go wrong there.
    // That's past `reader.line`, where this row begins, but it's this row that needs mending.
    if e.line > reader.line { fail BadLine { message: spans_lines } }
    fail BadLine { message: "{e.kind.message()}" }
  }
}

// Moves on to the next row that isn't blank, and returns whether there's one.
fn next_row(edit reader: csv.Reader) -> Bool {
  while next_cells(edit reader) {
    if reader.row.any(cell => cell.find_in(line_breaks) is not none) {
      fail BadLine { message: spans_lines }
    }

    if not is_blank(reader.row) { return true }
  }

  false
}

// Moves to the first row that isn't blank, which has to be the heading.
fn read_heading(edit reader: csv.Reader) {
  has_rows = next_row(edit reader) catch _ { false }
  if not has_rows or reader.row.size != columns or reader.row.join(",") != heading {
    fail Mistake { line_number: 1, message: "expected the heading {heading}" }
  }
}

// Keeps a row's reading for today's survey, or passes the row over. `reading` is none for an
// omission.
fn add_row(edit contents: Contents, combination: Combination, reading: Reading?, stakes: Int) {
  if combination.rightmost() >= stakes {
    contents.passed_over.row_count += 1
    if reading is some(found) { contents.passed_over.readings.push((combination, found)) }
  } else if reading is some(found) {
    contents.saved[combination] = found
  }
}

spec fn holds_every_reading(contents: Contents) -> Bool {
  every parse_row(_, _) returned parsed {
    if parsed is (combination, some(reading)) {
      contents.saved.get(combination) == reading
        or contents.passed_over.readings.has((combination, reading))
    }
  }
}

// Reads the rows after the heading. If it fails, the reader is left at the row that's at fault.
fn read_rows(edit reader: csv.Reader, setup: Setup) -> Contents {
  var contents = Contents {}, listed = Set<Combination>()
  while next_row(edit reader) {
    invariant holds_every_reading(contents)
    invariant every combination, _ in contents.saved { listed.has(combination) }

    (combination, reading) = parse_row(reader.row, setup)
    if listed.has(combination) {
      fail BadLine { message: "this combination was already given" }
    }

    listed.add(combination)
    add_row(edit contents, combination, reading, setup.stakes)
  }

  contents.passed_over.readings.sort_by(((combination, _)) => combination.table_key())
  contents
}

pub fn parse(file: Str, setup: Setup) -> Contents {
  // A reading in `saved` is only written again if it's planned, so any other would be lost.
  claim if succeeds {
    every combination, _ in result.saved {
      plan.combinations(setup.array, setup.stakes, setup.levels).has(combination)
    }
  }

  // The rest are of a longer line's plan, and need a stake that today's line doesn't have.
  claim if succeeds {
    every (combination, _) in result.passed_over.readings {
      plan.is_wanted(combination, setup.array, 65_536, setup.levels)
        and not plan.is_wanted(combination, setup.array, setup.stakes, setup.levels)
    }
  }

  // No row's reading is dropped or altered, however short today's line is.
  claim if succeeds { holds_every_reading(result) }

  var reader = csv.reader(file, ',')
  read_heading(edit reader)

  // A message counts the heading as line 1, even if blank lines come before it.
  lines_before_heading = reader.line - 1
  read_rows(edit reader, setup) catch e {
    fail Mistake { line_number: reader.line - lines_before_heading, message: e.message }
  }
}
