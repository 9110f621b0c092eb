import ./samples { first_position, patchy_survey }
import ./survey { Entry, Saved }
import ./survey_writer

fn wenner(stakes: StakeCount, levels: Level = 8) -> Setup {
  Setup { array: :wenner, stakes, levels, spacing: 0.5 }
}

fn parse_five(file: Str) -> Saved { parse(file, wenner(5)).saved }

const good_row: Str = "0.5,1,1,4,2,3,2,0.5,4,3,31.800000,99.90,"

const good_reading = Reading {
  micro_ohms: 31_800_000,
  current: :ua500,
  gain: :x4,
  cycles: 3,
  tolerance: 2,
}

fn replace_cell(line: Str, column: Str, cell: Str) -> Text {
  var cells = line.split(',').map(one => copy one)
  cells[heading.split(',').list().find(column) else panic("no such column")] = cell
  cells.join(",")
}

// Returns a file whose line 3 is `good_row`, with one cell changed.
fn with_cell(column: Str, cell: Str) -> Text {
  "{heading}\n0.5,1,2,5,3,4,,,,,,,stake 5 is too dry\n{replace_cell(good_row, column, cell)}\n"
}

test "a file may have been through a spreadsheet" {
  file = each(
    "\u{feff}{heading}\r\n{good_row}\r\n",
    "{heading}\n{good_row}",
    "\n{heading}\n\n \n,,,,,,,,,,,,\n{good_row}\n\r\n",
    "\"{heading.replace(",", "\",\"")}\"\n\"{good_row.replace(",", "\",\"")}\"\n",
    "{heading}\n0.500,1.0,1.00,4.0,2.0,3.0,2.0,0.50,4.0,3.000,31.8,,\n",
    with_cell("ohms", "31.8000000000000000000000000000"),
    with_cell("ohms", "3.18E+01"),
    with_cell("ohm_m", "#VALUE!"),
    with_cell("ohm_m", "\"1,099.9\""),
    with_cell("omitted", "\" \t\u{a0}\""),
  )
  expect parse_five(file) == Map.of_pairs([(first_position, good_reading)])
}

test "a row with empty ohms is an omission, whatever else it has" {
  expect parse_five(with_cell("ohms", "")).is_empty()
  expect parse_five("{heading}\n0.5,1,1,4,2,3,0,7,x,99,,5,").is_empty()
  expect parse_five(heading).is_empty()
}

test "the ends of each range are accepted" {
  (column, cell) = each(
    ("tolerance", "1"),
    ("tolerance", "100"),
    ("ma", "0.1"),
    ("ma", "100"),
    ("gain", "1"),
    ("gain", "256"),
    ("cycles", "12"),
    ("ohms", "0.000001"),
    ("ohms", "1E-06"),
    ("ohms", "100000"),
  )
  expect parse_five(with_cell(column, cell)).has(first_position)
}

test "a cell that no survey of this line gives is refused, with its line" {
  (column, cells, words) = each(
    ("spacing", "|1|0.5000001|-0.5|half", "spacing"),
    ("level", "|0|2|1.5|x", "plan"),
    ("a", "|0|2|4|-1|65537|99999999999999999999", "plan"),
    ("b", "5", "plan"),
    ("m", "3", "plan"),
    ("n", "2", "plan"),
    ("tolerance", "|0|101|2.5|2%", "expected a tolerance, as a whole number from 1 to 100"),
    ("ma", "|0|3|0.3|0.5001|200|-50", "current"),
    ("gain", "|0|2|4.5|1024", "gain"),
    ("cycles", "|2|13|3.5", "expected a count of cycles, as a whole number from 3 to 12"),
    ("ohms", " |0|-1|0.0000009|100000.000001|31.8000001|1e999|NaN|inf|x", "ohms"),
    ("omitted", "x| 0 |\"checked, and fine\"|\"\"\"\"", "must be empty"),
    ("omitted", "a,b", "fields"),
    ("omitted", "\"open", "quote"),
  )
  for cell in cells.split('|') {
    expect parse_five(with_cell(column, cell)) fails Mistake { line_number: 3, message }
      and message.contains(words)
  }
}

test "a short row is refused, and so is a repeat, even of an omission" {
  omission = "0.5,1,1,4,2,3,,,,,,,"
  (earlier, later) = each(
    ("", good_row.trim_suffix(",")),
    ("", ",,,"),
    (good_row, good_row),
    (good_row, omission),
    (omission, good_row),
    (omission, "0.5,1.0,1,4,2,3,,,,,,,"),
  )
  expect parse_five("{each("", "\n")}{heading}\n{earlier}\n\n{later}\n") fails Mistake {
    line_number: 4,
    ..,
  }
}

test "a row beyond the last stake is refused for all that any other is" {
  (row, words) = each(
    ("1,1,3,6,4,5,,,,,,,", "spacing"),
    ("0.5,1,3,6,4,5,,,,,,", "fields"),
    ("0.5,1,4,7,5,6,,,,,,,", "already given"),
    ("0.5,1,4,7,5,6,2,50,1,3,31.8,,", "already given"),
    ("0.5,1,3,6,4,5,0,50,1,3,31.8,,", "tolerance"),
    ("0.5,1,3,6,4,5,2,50,1,3,31.8000001,,", "ohms"),
    ("0.5,1,4,3,5,6,,,,,,,", "plan"),
    ("0.5,2,3,6,4,5,,,,,,,", "plan"),
    ("0.5,9,1,28,10,19,,,,,,,", "plan"),
    ("0.5,1,65534,65537,65535,65536,,,,,,,", "plan"),
    ("0.5,1,65537,65540,65538,65539,,,,,,,", "plan"),
  )
  expect parse_five("{heading}\n0.5,1,4,7,5,6,,,,,,,\n{row}\n") fails Mistake {
    line_number: 3,
    message,
  } and message.contains(words)
}

test "a row is passed over however many levels are asked for" {
  file = "{heading}\n0.5,21845,1,65536,21846,43691,,,,,,,\n"
  expect parse(file, wenner(65_535, levels: Int.max_value()))
    == Contents { passed_over: survey_file.PassedOver { row_count: 1 } }
  expect parse(file, wenner(65_536, levels: Int.max_value())) == Contents {}
}

test "a wrong heading is refused" {
  file = each(
    "",
    "\n",
    good_row,
    heading + ",",
    heading.upper_ascii(),
    "\"{heading}\"",
    "\"{heading}",
    heading.replace(",", ";"),
  )
  expect parse_five(file) fails Mistake { line_number: 1, .. }
}

test "no cell makes the reader panic" (column: u8, cell: Text) {
  names = heading.split(',').list()
  _ = parse_five(with_cell(names[Int(column) % names.size], cell)) catch e {
    expect e.line_number >= 3
    return
  }
}

// What someone may type in a cell that takes any text.
table Typed     | cell: Str {
  nothing       | ""
  ditto         | "\""
  empty_quotes  | "\"\""
  quoted        | "\"rock, \"\"flat\"\"\""
  opening_quote | "\"rock"
  closing_quote | "rock\""
}

type Line =
  | blank(Typed)
  | omission(ohm_m: Typed, omitted: Typed)
  | reading(ohm_m: Typed, omitted: Typed)

type Lines = List<Line> where it.size <= 6

fn Line.written(self, combination: Combination) -> Text {
  [level, a, b, m, n] = combination.numbers()
  first_cells = "0.5,{level},{a},{b},{m},{n}"
  match self {
    :blank(typed) => typed.cell
    :omission(ohm_m, omitted) => "{first_cells},,,,,,{ohm_m.cell},{omitted.cell}"
    :reading(ohm_m, omitted) => "{first_cells},2,50,1,3,31.8,{ohm_m.cell},{omitted.cell}"
  }
}

// The last three rows are beyond the last stake.
test "a file is read as each of its lines would be alone" (lines: Lines, has_crlf: Bool) {
  planned = plan.combinations(:wenner, 9, 1)
  rows = List.filled_by(lines.size, index => lines[index].written(planned[index]))
  end = if has_crlf { "\r\n" } else { "\n" }
  file = heading + end + rows.join(end)

  var expected = Contents {}
  for index, one in rows {
    alone = parse(heading + end + one, wenner(6, levels: 1)) catch _ {
      expect parse(file, wenner(6, levels: 1)) fails Mistake { line_number, .. }
        and line_number == index + 2
      return
    }

    for combination, reading in alone.saved { expected.saved[combination] = reading }
    expected.passed_over.readings.extend(alone.passed_over.readings)
    expected.passed_over.row_count += alone.passed_over.row_count
  }

  expect parse(file, wenner(6, levels: 1)) == expected
}

test "a line break is refused in any cell, at the line where its row begins" {
  end = each("\n", "\r\n", "\r")
  for column in heading.split(',') {
    expect parse_five(with_cell(column, "\"{end}\"")) fails Mistake { line_number: 3, message }
      and message.contains("line break")
  }

  // These would otherwise be blank lines.
  blank = each("\"{end}\"", ",,,,,,,,,,,,\" {end}\"")
  expect parse_five("\n{heading}\n\n{blank}\n{good_row}\n") fails Mistake { line_number: 3, .. }
  expect parse_five("{blank}\n{heading}\n{good_row}\n") fails Mistake { line_number: 1, .. }
}

test "a ditto mark is blamed, and not a later cell that's properly quoted" {
  file = "{heading}\n0.5,1,2,5,3,4,,,,,,,\"\n{good_row}\n0.5,1,3,6,4,5,,,,,,,\"rock\"\n"
  expect parse_five(file) fails Mistake { line_number: 2, message }
    and message.contains("line break")
}

fn quoted(cell: Str) -> Text { "\"{cell.replace("\"", "\"\"")}\"" }

// This leaves out `ohm_m`, which is worked out again and never read.
test "a reading's row is refused if it has any text that a resume wouldn't write back" (
  typed: Text,
  is_beyond: Bool,
) {
  on_stakes_2_to_5 = "0.5,1,2,5,3,4,2,50,1,3,31.800000,99.90,"
  for column, name in heading.split(',').list() {
    if name == "ohm_m" { continue }
    file = "{heading}\n{replace_cell(on_stakes_2_to_5, name, quoted(typed))}\n"
    contents = parse(file, wenner(if is_beyond { 4 } else { 5 })) catch e {
      expect e.line_number == 2
      continue
    }

    entries = contents.saved.map((combination, reading) => Entry {
      combination,
      started: none,
      outcome: :kept(reading),
    })

    written = csv.rows(survey_writer.text(patchy_survey(entries), contents, 0.5), ',')
    expect typed.is_blank()
      or (typed.to_float() is some(number) and written[1][column].to_float() == number)
  }
}
