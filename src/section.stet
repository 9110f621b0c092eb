// Draws the readings as a section through the ground, with one cell for each combination.
//
// A stake is two columns wide, so that a cell can be centered under a stake or between two.
import ./contact { Contact }
import ./plan { Array }
import ./report { figure }
import ./survey { Entry, Survey }

// A long line is drawn in panels that fit an 80-column terminal.
const panel_stakes = 35
const panel_columns = 2 * panel_stakes
const label_width = 9

const shades: [Char; 5] = ['·', '░', '▒', '▓', '█']
const omitted_mark: Char = 'x'

// Each shade covers at least this ratio, so that the noise in uniform ground doesn't look like a
// wall.
const min_shade_ratio = 1.1

// The resistivities at which each shade after the first begins.
type Scale { limits: List<F64> }

// Spreads the shades in equal ratios from the lowest value to the highest.
fn Scale.covering(values: [F64]) -> Scale? {
  (low, high) = (try values.min_by(value => value), try values.max_by(value => value))
  ratio = max((high / low).pow(1.0 / F64(shades.size)), min_shade_ratio)
  Scale { limits: List.filled_by(shades.size - 1, step => low * ratio.powi(step + 1)) }
}

fn Scale.shade(self, value: F64) -> Char { shades[@limits.count(limit => limit <= value)] }

fn Scale.legend(self) -> Text {
  var text = "Ohm-m:  {shades[0]}{shades[0]}"
  for step, limit in @limits {
    text.add(" {figure(limit)} {shades[step + 1]}{shades[step + 1]}")
  }

  text + "   {omitted_mark}{omitted_mark} omitted\n"
}

fn resistivity(entry: Entry, spacing: F64) -> F64? {
  entry.reading().map(reading => reading.ohm_meters(entry.combination, spacing))
}

// Adds the part of a row that's in a panel, unless that's blank.
fn add_row(edit text: Text, label: Str, row: [Char], panel: Int) {
  part = row.chunk_up_to(panel, panel_columns)
  last = part.find_last_where(mark => mark != ' ') else return
  text.add(label.pad_start(label_width) + " ")
  for mark in part[..last + 1] { text.push_char(mark) }
  text.push('\n')
}

// Numbers the first stake, and every fifth. A number ends over its stake.
fn number_row(stakes: Int) -> List<Char> {
  var row: List<Char> = List.filled(2 * stakes, ' ')
  for number in 1..=stakes {
    if number != 1 and number % 5 != 0 { continue }
    digits = "{number}".char_list()
    row[2 * number - digits.size..2 * number].copy_from(digits)
  }

  row
}

fn stake_row(contacts: [Contact]) -> List<Char> {
  contacts.flat_map(contact => [' ', if contact.needs_water() { 'W' } else { '|' }])
}

// A label that's too wide would push its row out from under the stakes.
fn depth_label(meters: F64) -> Text {
  label = "{meters.to_fixed(2)} m"
  if label.size <= label_width { label } else { "{(meters / 1000.0).to_fixed(1)} km" }
}

pub fn title(array: Array, spacing: F64) -> Text {
  "{array.title} section, with stakes {spacing} m apart. W marks one to water.\n"
}

pub fn draw(done: Survey, spacing: F64) -> Text {
  stakes = done.contacts.size
  scale = Scale.covering(done.entries.filter_map(entry => resistivity(entry, spacing)))
    else return "There are no readings to draw.\n"

  var rows: List<(Text, List<Char>)> = [
    ("stake", number_row(stakes)),
    ("depth", stake_row(done.contacts)),
  ]
  for level in done.entries.chunks_by(entry => entry.combination.level) {
    var row: List<Char> = List.filled(2 * stakes, ' ')
    for entry in level {
      column = Int(entry.combination.leftmost()) + entry.combination.rightmost()
      row[column..column + 2].fill(
        if resistivity(entry, spacing) is some(value) { scale.shade(value) } else { omitted_mark }
      )
    }

    rows.push((depth_label(level[0].combination.median_depth(spacing)), row))
  }

  var text = ""
  for panel in 0..stakes.ceil_div(panel_stakes) {
    for (label, row) in rows { add_row(edit text, label, row, panel) }
    text.push('\n')
  }

  text + scale.legend()
}
