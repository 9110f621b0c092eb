// Reads a site file, which describes the row of stakes and the ground that's simulated under it.
import ./input { BadLine, in_range }
import ./plan { Stake, StakeCount, max_stakes, min_stakes }

// A wall crosses the line at right angles. Its edges are in meters from the first stake, and its
// top and bottom in meters below the surface.
pub data Wall { left: F64, right: F64, top: F64, bottom: F64, resistivity: F64 }

pub data Site {
  stakes: StakeCount,
  spacing: F64 = 0.5,
  soil_resistivity: F64 = 100.0,
  usual_contact_ohms: F64 = 1000.0,
  contact_ohms: Map<Stake, F64> = Map(),  // A loose stake's is infinite.
  natural_millivolts: F64 = 25.0,
  noise_microvolts: F64 = 20.0,
  seed: Int = 1,
  walls: List<Wall> = [],
}

pub data Mistake { line_number: Int?, message: Text }

// These ranges take in any real site, and keep the simulation's arithmetic finite.
table Quantity | title: Str               | low: F64 | high: F64 {
  spacing      | "a spacing in meters"    | 0.01     | 1000.0
  position     | "a position in meters"   | -1.0e8   | 1.0e8
  depth        | "a depth in meters"      | 0.0      | 1.0e8
  resistivity  | "a resistivity in ohm-m" | 0.01     | 1.0e9
  contact      | "a contact in ohms"      | 1.0      | 1.0e9
  voltage      | "a voltage"              | 0.0      | 1.0e6
}

fn Quantity.parse(self, word: Str) -> F64 {
  if word.to_float() is some(number) and @low <= number <= @high { return number }
  fail BadLine { message: "expected {@title}, from {@low} to {@high}" }
}

fn Wall.overlaps(self, other: Wall) -> Bool {
  @left < other.right and other.left < @right and @top < other.bottom and other.top < @bottom
}

fn Site.add_wall(edit self, wall: Wall) {
  if wall.left >= wall.right or wall.top >= wall.bottom {
    fail BadLine {
      message: "a wall's LEFT must be less than its RIGHT, and its TOP than its BOTTOM",
    }
  }

  if @walls.any(other => wall.overlaps(other)) {
    fail BadLine { message: "this wall overlaps an earlier one" }
  }

  @walls.push(wall)
}

fn Site.set_contact(edit self, word: Str, ohms: Str) {
  number = in_range(word.to_int(), 1, @stakes, "expected a stake,")
  stake = u16(plan.stake_index(number))
  if @contact_ohms.has(stake) { fail BadLine { message: "this stake was already given" } }
  @contact_ohms[stake] = if ohms == "loose" { F64.infinity() } else { Quantity.contact.parse(ohms) }
}

fn Site.apply(edit self, words: [Str]) {
  match words {
    ["spacing", meters] => @spacing = Quantity.spacing.parse(meters)
    ["soil", resistivity] => @soil_resistivity = Quantity.resistivity.parse(resistivity)
    ["contact", ohms] => @usual_contact_ohms = Quantity.contact.parse(ohms)
    ["natural", millivolts] => @natural_millivolts = Quantity.voltage.parse(millivolts)
    ["noise", microvolts] => @noise_microvolts = Quantity.voltage.parse(microvolts)
    ["seed", seed] => @seed = in_range(seed.to_int(), 0, Int.max_value(), "expected a seed,")
    ["stake", number, ohms] => @set_contact(number, ohms)
    ["wall", left, right, top, bottom, resistivity] => @add_wall(Wall {
      left: Quantity.position.parse(left),
      right: Quantity.position.parse(right),
      top: Quantity.depth.parse(top),
      bottom: Quantity.depth.parse(bottom),
      resistivity: Quantity.resistivity.parse(resistivity),
    })
    ["stake", ..] => fail BadLine { message: "expected stake NUMBER OHMS, or stake NUMBER loose" }
    ["wall", ..] => fail BadLine { message: "expected wall LEFT RIGHT TOP BOTTOM RESISTIVITY" }
    else => fail BadLine {
      message: "expected stake, wall, or one number after spacing, soil, contact, natural, noise or seed",
    }
  }
}

const how_to_begin: Str = "a site begins with its number of stakes, as in: stakes 32"

fn begin(words: [Str]) -> Site {
  ["stakes", count] = words else fail BadLine { message: how_to_begin }
  Site { stakes: in_range(count.to_int(), min_stakes, max_stakes, "expected a number of stakes,") }
}

pub fn parse(text: Str) -> Site {
  // `lines` doesn't end a line at a lone CR.
  with_line_feeds = text.replace("\r\n", "\n").replace("\r", "\n")

  var site: Site? = none, given = Set<Text>()
  for index, line in with_line_feeds.trim_prefix("\u{feff}").lines() {
    words = line.cut('#').0.words().list()
    keyword = words.first() else continue
    {
      if given.has(keyword) { fail BadLine { message: "{keyword} was already given" } }
      if edit site is some(begun) { begun.apply(words) } else { site = begin(words) }
    } catch e {
      fail Mistake { line_number: index + 1, message: e.message }
    }

    if keyword != "stake" and keyword != "wall" { given.add(keyword) }
  }

  site else fail Mistake { line_number: none, message: how_to_begin }
}
