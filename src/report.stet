// Words a finished survey for the people in the field.
import ./contact { Contact }
import ./instrument { Current, Millis }
import ./measure { Omission }
import ./survey { Entry, Survey }

// Shows four digits, or more for a whole number that needs them.
pub fn figure(value: F64) -> Text {
  var places = 0, scaled = value
  while scaled < 999.5 and places < 6 {
    scaled *= 10.0
    places += 1
  }

  value.to_fixed(places)
}

fn clock_time(millis: Millis) -> Text {
  seconds = (millis + 500) / 1000
  "{seconds / 3600}:{(seconds / 60 % 60).zero_pad(2)}:{(seconds % 60).zero_pad(2)}"
}

fn current_text(current: Current) -> Text {
  (whole, tenths) = (current.microamps / 1000, current.microamps / 100)
  if whole > 0 { "{whole} mA" } else { "0.{tenths} mA" }
}

fn explain(omission: Omission) -> Text {
  match omission {
    :no_current => "the source couldn't hold its current"
    :overload => "the voltage was too high for the meter"
    :weak => "the signal was too weak"
    :backwards => "the voltage had the wrong sign"
    :unsteady => "no agreement in {measure.max_cycles} cycles"
  }
}

const column_widths = [5, 5, 5, 5, 5, 8, 7, 4, 6, 9, 9]

fn add_cells(edit text: Text, cells: [Text]) {
  for column, cell in cells {
    if column > 0 { text.push(' ') }
    text.add(cell.pad_start(column_widths[column]))
  }
}

fn add_row(edit text: Text, entry: Entry, contacts: [Contact], spacing: F64) {
  var cells: List<Text> = ["{entry.combination.level}"]
  for stake in entry.combination.stakes() { cells.push("{Int(stake) + 1}") }
  cells.push(if entry.started is some(time) { clock_time(time) } else { "-" })

  var note = ""
  match entry.outcome {
    :reading(reading) => {
      cells.push(current_text(reading.current))
      cells.push("{reading.gain.factor}")
      cells.push("{reading.cycles}")
      cells.push(figure(reading.ohms()))
      cells.push(figure(reading.ohms() * entry.combination.geometric_factor(spacing)))
    }
    :bad_contact(stake) => {
      trouble = if contacts[stake] is :loose { "passed no current" } else { "is too dry" }
      note = "  omitted: stake {Int(stake) + 1} {trouble}"
    }
    :omitted(omission) => note = "  omitted: {explain(omission)}"
  }

  add_cells(edit text, cells)
  text.add(note)
  text.push('\n')
}

// Has one row for each combination.
pub fn readings(done: Survey, spacing: F64) -> Text {
  var text = ""
  add_cells(edit text, [
    "Level", "A", "B", "M", "N", "Time", "Current", "Gain", "Cycles", "Ohms", "Ohm-m",
  ])
  text.push('\n')
  for entry in done.entries { add_row(edit text, entry, done.contacts, spacing) }
  text
}

fn advice(contact: Contact) -> Text? {
  match contact {
    :good(_) => none
    :dry(ohms) => "dry, about {(ohms + 500) / 1000} kΩ"
    :too_dry(ohms) => "too dry to use, about {(ohms + 500) / 1000} kΩ"
    :loose => "no contact, so check its clip and push it in too"
  }
}

pub fn watering(contacts: [Contact]) -> Text {
  var lines = ""
  for stake, contact in contacts {
    if advice(contact) is some(words) { lines.add("  stake {stake + 1}: {words}\n") }
  }

  if contacts.all(contact => contact.needs_water()) {
    lines.add("With no good stake to test against, some may be better than they look.\n")
  }

  if lines.is_empty() { "No stake needs watering.\n" } else { "Water these stakes:\n{lines}" }
}

pub fn summary(done: Survey) -> Text {
  (planned, taken) = (done.entries.size, done.reading_count())
  "{planned} planned, {taken} read, {planned - taken} omitted.\n"
    + "It took {clock_time(done.finished)}, of which {clock_time(done.waited)} was waiting for stakes to rest.\n"
    + "In the table's order, the waiting would have been about {clock_time(done.unordered_waiting)}.\n"
}
