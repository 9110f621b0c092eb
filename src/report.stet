// Words a finished survey for the people in the field.
import ./contact { Contact }
import ./instrument { Current, Millis }
import ./measure { Omission }
import ./plan { Combination, Stake, stake_number }
import ./survey { Entry, Reason, Survey }
import ./survey_file { Contents }

// Shows four digits, or more for a whole number that needs them.
pub fn figure(value: F64) -> Text {
  var places = 0, scaled = value
  while scaled < 999.5 and places < 6 {
    scaled *= 10.0
    places += 1
  }

  value.to_fixed(places)
}

fn clock_time(millis: Millis) -> Text {
  seconds = (millis + 500) / 1000
  "{seconds / 3600}:{(seconds / 60 % 60).zero_pad(2)}:{(seconds % 60).zero_pad(2)}"
}

pub fn milliamps(current: Current) -> Text {
  (whole, tenths) = (current.microamps / 1000, current.microamps / 100)
  if whole > 0 { "{whole}" } else { "0.{tenths}" }
}

fn blame(stake: Stake, contacts: [Contact]) -> Text {
  trouble = if contacts[stake] is :loose { "passed no current" } else { "is too dry" }
  "stake {stake_number(stake)} {trouble}"
}

fn describe(omission: Omission) -> Text {
  claim not result.is_empty()

  match omission {
    :no_current => "the source couldn't hold its current"
    :overload => "the voltage was too high for the meter"
    :weak => "the signal was too weak"
    :backwards => "the voltage had the wrong sign"
    :unsteady => "no agreement in {measure.max_cycles} cycles"
  }
}

// Says why a combination was omitted, for both the table and the saved file.
pub fn explain(reason: Reason, contacts: [Contact]) -> Text {
  match reason {
    :bad_contact(stake) => blame(stake, contacts)
    :tried(omission) => describe(omission)
  }
}

const heading: Str =
  "Level     A     B     M     N     Time Current Gain Cycles      Ohms     Ohm-m\n"

fn add_cell(edit text: Text, cell: Str, width: Int) {
  text.push(' ')
  text.add(cell.pad_start(width))
}

spec fn number_cell(number: Int) -> [u8] { signed_decimal(number).pad_start(5, ' ') }

// The first five columns, which say which combination a row is about.
fn label(combination: Combination) -> Text {
  claim result
    == number_cell(combination.level)
      + " "
      + number_cell(combination.a + 1)
      + " "
      + number_cell(combination.b + 1)
      + " "
      + number_cell(combination.m + 1)
      + " "
      + number_cell(combination.n + 1)

  var text = "{combination.level}".pad_start(5)
  for stake in combination.stakes() { add_cell(edit text, "{stake_number(stake)}", 5) }
  text
}

fn time_cell(entry: Entry) -> Text {
  if entry.started is some(time) { return clock_time(time) }
  if entry.outcome is :kept(_) { "kept" } else { "-" }
}

fn row(entry: Entry, contacts: [Contact], spacing: F64) -> Text {
  claim result.starts_with(label(entry.combination)) and result.ends_with("\n")
  claim if entry.outcome is :omitted(:tried(omission)) {
    result.ends_with("  omitted: " + describe(omission) + "\n")
  }

  claim if entry.outcome is :omitted(:bad_contact(stake)) {
    if contacts.get(stake) is some(:loose) {
      result.ends_with("  omitted: stake {Int(stake) + 1} passed no current\n")
    } else {
      result.ends_with("  omitted: stake {Int(stake) + 1} is too dry\n")
    }
  }

  var text = label(entry.combination)
  add_cell(edit text, time_cell(entry), 8)
  match entry.outcome {
    :reading(reading) | :kept(reading) => {
      add_cell(edit text, "{milliamps(reading.current)} mA", 7)
      add_cell(edit text, "{reading.gain.factor}", 4)
      add_cell(edit text, "{reading.cycles}", 6)
      add_cell(edit text, figure(reading.ohms()), 9)
      add_cell(edit text, figure(reading.ohm_meters(entry.combination, spacing)), 9)
    }
    :omitted(reason) => text.add("  omitted: {explain(reason, contacts)}")
  }

  text + "\n"
}

pub fn readings(done: Survey, spacing: F64) -> Text {
  // Each result has one row, in order, and there are no other rows.
  claim result
    == heading.bytes + done.entries.flat_map(entry => row(entry, done.contacts, spacing).bytes)

  var text = copy heading
  for entry in done.entries { text.add(row(entry, done.contacts, spacing)) }
  text
}

fn advice(contact: Contact) -> Text? {
  match contact {
    :good(_) => none
    :dry(ohms) => "dry, about {(ohms + 500) / 1000} kΩ"
    :too_dry(ohms) => "too dry to use, about {(ohms + 500) / 1000} kΩ"
    :loose => "no contact, so check its clip and push it in too"
  }
}

pub fn watering(contacts: [Contact]) -> Text {
  var lines = ""
  for stake, contact in contacts {
    if advice(contact) is some(words) { lines.add("  stake {stake_number(u16(stake))}: {words}\n") }
  }

  if contacts.all(contact => contact.needs_water()) {
    lines.add("With no good stake to test against, some may be better than they look.\n")
  }

  if lines.is_empty() { "No stake needs watering.\n" } else { "Water these stakes:\n{lines}" }
}

// `resumed` is none unless the survey was a resume.
pub fn summary(done: Survey, resumed: read Contents?) -> Text {
  (planned, taken, kept) = (done.entries.size, done.reading_count(), done.kept_count())
  kept_part = if resumed is none { "" } else { " {kept} kept," }
  passed_over = resumed?.passed_over.row_count else 0
  passed_line = if passed_over > 0 {
    "Passed over {passed_over} of the file's rows, beyond stake {done.contacts.size}.\n"
  } else {
    ""
  }

  "{planned} planned,{kept_part} {taken - kept} read, {planned - taken} omitted.\n"
    + passed_line
    + "It took {clock_time(done.finished)}, of which {clock_time(done.waited)} was waiting for stakes to rest.\n"
    + "In the table's order, the waiting would have been about {clock_time(done.unordered_waiting)}.\n"
}
