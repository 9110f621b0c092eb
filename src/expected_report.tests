// Spells out a whole report from the parts that differ between tests. The first test in main.tests
// shows one in full.
import server/scenarios { CommandResult }
import ./main_helpers { Position }

// The defaults are those of a quiet site with good stakes.
pub data Report {
  rows: List<Text>,
  array: Text = "Wenner",
  spacing: Text = "0.5",
  marks: Text = "",         // the section's mark for each stake
  depths: List<Text> = [],  // the section's rows, if there's a reading to draw
  shade_limits: List<Text> = ["110.0", "121.0", "133.1", "146.4"],
  to_water: List<Text> = [],
  has_good_stake: Bool = true,
  counts: Text,
  passed_over: Text? = none,
  took: Text,
  waited: Text = "0:00:00",  // The table's order is expected to wait just as long.
}

// The columns from Current to Ohm-m that a quiet site gives on Wenner's first level.
const quiet_columns: Str = "50 mA    1      3     31.83     100.0"

fn first_columns(at: Position, time: Str) -> Text {
  ([at.level] + at.stakes).map(number => "{number}".pad_start(5)).join(" ") + time.pad_start(9)
}

pub fn taken(at: Position, time: Str, columns: Str = quiet_columns) -> Text {
  first_columns(at, time) + columns.pad_start(40)
}

pub fn kept(at: Position, columns: Str = quiet_columns) -> Text { taken(at, "kept", columns) }

pub fn omitted(at: Position, reason: Str, time: Str = "-") -> Text {
  "{first_columns(at, time)}  omitted: {reason}"
}

pub fn no_contact(stake: Int) -> Text {
  "stake {stake}: no contact, so check its clip and push it in too"
}

fn as_lines(lines: [Text], indent: Str = "") -> Text {
  lines.map(line => "{indent}{line}\n").join("")
}

fn Report.picture(self) -> Text {
  if @depths.is_empty() { return "There are no readings to draw.\n" }
  numbers = if @marks.words().count() < 5 { "1" } else { "1       5" }
  [first, second, third, fourth] = @shade_limits else panic("five shades have four limits")
  "    stake  {numbers}\n    depth  {@marks}\n{as_lines(@depths, "   ")}\n"
    + "Ohm-m:  ·· {first} ░░ {second} ▒▒ {third} ▓▓ {fourth} ██   xx omitted\n"
}

fn Report.watering(self) -> Text {
  if @to_water.is_empty() { return "No stake needs watering.\n" }
  list = "Water these stakes:\n" + as_lines(@to_water, "  ")
  if @has_good_stake { return list }
  list + "With no good stake to test against, some may be better than they look.\n"
}

fn Report.summary(self) -> Text {
  passed_over = if @passed_over is some(rows) { "Passed over {rows}.\n" } else { "" }
  "{@counts}.\n{passed_over}"
    + "It took {@took}, of which {@waited} was waiting for stakes to rest.\n"
    + "In the table's order, the waiting would have been about {@waited}.\n"
}

pub fn Report.text(self) -> Text {
  [
    "Level     A     B     M     N     Time Current Gain Cycles      Ohms     Ohm-m\n"
      + as_lines(@rows),
    "{@array} section, with stakes {@spacing} m apart. W marks one to water.\n",
    @picture(),
    @watering(),
    @summary(),
  ].join("\n")
}

pub fn succeeded(report: Report) -> CommandResult { CommandResult { stdout: report.text() } }

pub fn had_no_reading(report: Report) -> CommandResult {
  CommandResult {
    exit_code: 1,
    stdout: report.text(),
    stderr: "wallsurvey: no reading could be taken\n",
  }
}
