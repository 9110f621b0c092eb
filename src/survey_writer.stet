// Turns a survey, and the readings of the file that it resumed, into the text of a saved file.
import ./contact { Contact }
import ./measure { Reading }
import ./plan { Combination }
import ./report
import ./survey { Entry, Saved, Survey }
import ./survey_file { Contents, Number, heading }

fn label(combination: Combination, spacing: F64) -> Text {
  [level, a, b, m, n] = combination.numbers()
  "{spacing},{level},{a},{b},{m},{n}"
}

fn reading_row(combination: Combination, reading: Reading, spacing: F64) -> Text {
  Reading { micro_ohms, current, gain, cycles, tolerance } = reading
  ohm_meters = report.figure(reading.ohm_meters(combination, spacing))
  "{label(combination, spacing)},{tolerance},{report.milliamps(current)},{gain.factor},{cycles},"
    + "{Number.units(micro_ohms).text()},{ohm_meters},\n"
}

// Returns today's entry, unless the file already has a reading that it doesn't improve on.
fn entry_to_save(entry: Entry, saved: Saved) -> Entry {
  // A saved reading is never lost or altered, unless today's is tighter and replaces it.
  claim if saved.get(entry.combination) is some(earlier) {
    result.reading() is some(now)
      and (now == earlier or (now.tolerance < earlier.tolerance and now == entry.reading()))
  }

  // Nor is today's work lost, and no reading is made up.
  claim if entry.outcome is :reading(today) {
    result.reading() is some(now) and now.tolerance <= today.tolerance
  }

  claim if not saved.has(entry.combination) { result == entry }

  earlier = saved.get(entry.combination) else return entry
  if entry.reading() is some(today) and today.tolerance < earlier.tolerance { return entry }
  Entry { combination: entry.combination, started: none, outcome: :kept(earlier) }
}

// No reason has a comma or a quote in it, so no cell needs quotes.
fn row(entry: Entry, saved: Saved, contacts: [Contact], spacing: F64) -> Text {
  claim result.starts_with(label(entry.combination, spacing)) and result.ends_with("\n")
  claim if entry_to_save(entry, saved).reading() is some(reading) {
    result == reading_row(entry.combination, reading, spacing)
  }

  match entry_to_save(entry, saved).outcome {
    :reading(reading) | :kept(reading) => reading_row(entry.combination, reading, spacing)
    :omitted(reason) =>
      "{label(entry.combination, spacing)},,,,,,,{report.explain(reason, contacts)}\n"
  }
}

pub fn text(done: Survey, resumed: Contents, spacing: F64) -> Text {
  // Each result has one row, in order, and then each reading that was passed over. There are no
  // other rows.
  claim result
    == heading.bytes
      + "\n"
      + done.entries.flat_map(entry => row(entry, resumed.saved, done.contacts, spacing).bytes)
      + resumed.passed_over.readings.flat_map(
        ((combination, reading)) => reading_row(combination, reading, spacing).bytes
      )

  var file = heading + "\n"
  for entry in done.entries { file.add(row(entry, resumed.saved, done.contacts, spacing)) }

  // These stay, or a mistyped `stakes` would erase them for good.
  for (combination, reading) in resumed.passed_over.readings {
    file.add(reading_row(combination, reading, spacing))
  }

  file
}
