test "reads every kind of line" {
  site = parse("""
    # A comment, and then a blank line.

    stakes 12
    spacing 1.5  # meters
    soil 80
    contact 900
    natural 10
    noise 0
    seed 7
    stake 1 20000
    stake 12 loose
    wall -1 2 0.5 1 3000
    wall 2 3 0 1 10
    """)
  expect site == Site {
    stakes: 12,
    spacing: 1.5,
    soil_resistivity: 80.0,
    usual_contact_ohms: 900.0,
    contact_ohms: Map.of_pairs([(u16(0), 20000.0), (u16(11), F64.infinity())]),
    natural_millivolts: 10.0,
    noise_microvolts: 0.0,
    seed: 7,
    walls: [
      Wall { left: -1.0, right: 2.0, top: 0.5, bottom: 1.0, resistivity: 3000.0 },
      Wall { left: 2.0, right: 3.0, top: 0.0, bottom: 1.0, resistivity: 10.0 },
    ],
  }
}

test "a file from a Windows editor is read" {
  expect parse("\u{feff}stakes 4\r\nsoil 5\r\n") == Site { stakes: 4, soil_resistivity: 5.0 }
}

test "a site begins with a number of stakes that the box can address" {
  expect parse("# empty") fails Mistake { line_number: none, .. }
  expect parse(each("soil 5", "stakes", "stakes 3", "stakes 65537", "stakes 4.5")) fails Mistake {
    line_number: 1,
    ..,
  }

  expect parse("stakes 3") fails Mistake { message, .. }
    and message == "expected a number of stakes, from 4 to 65536"
  expect parse("stakes 65536\nstake 65536 loose").contact_ohms.has(65_535)
}

test "a wrong line is refused by its number" {
  line = each(
    "stakes 9",
    "soil 7",
    "stake 2 loose",
    "llama 3",
    "spacing",
    "spacing 1 2",
    "spacing 0",
    "spacing nan",
    "noise inf",
    "natural -1",
    "contact 0",
    "seed x",
    "stake 0 5",
    "stake 9 5",
    "stake 3",
    "stake 3 dry",
    "wall 5 6 0 1",
    "wall 6 5 0 1 9",
    "wall 5 5 0 1 9",
    "wall 5 6 1 1 9",
    "wall 5 6 -1 1 9",
    "wall 5 6 0 1 0",
    "wall 1.5 3 0.5 2 9",
  )
  expect parse("stakes 8\nsoil 5\nstake 2 70\nwall 1 2 0 1 9\n{line}") fails Mistake {
    line_number: 5,
    ..,
  }
}

test "a damaged file is read or refused" (position: u8, byte: u8?) {
  var text = copy "stakes 8\nsoil 5 # x\nstake 2 loose\nseed 3\nwall 1 2 0 1 9\n".bytes
  index = Int(position) % text.size
  if byte is some(new_byte) { text[index] = new_byte } else { text.truncate(index) }
  _ = parse(text.utf8_lossy()) catch e {
    expect not e.message.is_empty()
    return
  }
}

test "walls may touch on any side, and a number may be at either end of its range" {
  beside = each("0 1 1 2", "2 3 1 2", "1 2 0 1", "1 2 2 3")
  expect parse("stakes 8\nwall 1 2 1 2 9\nwall {beside} 9").walls.size == 2
  expect parse("stakes 8\nspacing 0.01\nsoil 1000000000")
    == Site { stakes: 8, spacing: 0.01, soil_resistivity: 1.0e9 }
}

table Line | written: Str {
  empty    | ""
  spaces   | "  "
  comment  | "# soil 7"
  spacing  | "spacing 2"
  soil     | "soil 500 # sand"
  stake    | "stake 2 loose#"
  wall     | "wall 1 2 0 1 9"
  wrong    | "llama 3"
}

table LineEnd | written: Str {
  lf          | "\n"
  crlf        | "\r\n"
  cr          | "\r"
}

type Answer = given(Site) | refused(Mistake)

fn answer(text: Str) -> Answer {
  Answer.given(parse(text)) catch e { :refused(e) }
}

test "a site, or its mistake, is the same whichever line ends it has" (
  lines: List<(LineEnd, Line)>,
) {
  var mixed = "stakes 8 # north", plain = "stakes 8 # north"
  for (end, line) in lines {
    // After a CR, an LF is part of the same line end.
    if not (mixed.ends_with("\r") and end == :lf) { plain.add("\n") }
    mixed.add(end.written + line.written)
    plain.add(line.written)
  }

  expect answer(mixed) == answer(plain)
}
