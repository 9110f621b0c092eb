// The file that a survey is saved in, which a spreadsheet can open.
import ./contact { Contact }
import ./measure { Reading }
import ./plan { Combination }
import ./report
import ./survey { Entry, Survey }

const heading: Str = "spacing,level,a,b,m,n,tolerance,ma,gain,cycles,ohms,ohm_m,omitted"

// Six decimals hold a reading's micro-ohms exactly.
type Number = Decimal(6)

fn label(combination: Combination, spacing: F64) -> Text {
  Combination { level, a, b, m, n } = combination
  "{spacing},{level},{Int(a) + 1},{Int(b) + 1},{Int(m) + 1},{Int(n) + 1}"
}

fn reading_row(combination: Combination, reading: Reading, spacing: F64) -> Text {
  Reading { micro_ohms, current, gain, cycles, tolerance } = reading
  ohm_meters = report.figure(reading.ohm_meters(combination, spacing))
  "{label(combination, spacing)},{tolerance},{report.milliamps(current)},{gain.factor},{cycles},"
    + "{Number.units(micro_ohms).text()},{ohm_meters},\n"
}

// No reason has a comma or a quote in it, so no cell needs quotes.
fn row(entry: Entry, contacts: [Contact], spacing: F64) -> Text {
  reason = match entry.outcome {
    :reading(reading) | :kept(reading) => return reading_row(entry.combination, reading, spacing)
    :bad_contact(stake) => report.blame(stake, contacts)
    :omitted(omission) => report.explain(omission)
  }

  "{label(entry.combination, spacing)},,,,,,,{reason}\n"
}

pub fn text(done: Survey, spacing: F64) -> Text {
  // Each result has one row, in order, and there are no other rows.
  claim result
    == heading.bytes
      + "\n"
      + done.entries.flat_map(entry => row(entry, done.contacts, spacing).bytes)

  var file = heading + "\n"
  for entry in done.entries { file.add(row(entry, done.contacts, spacing)) }
  file
}
