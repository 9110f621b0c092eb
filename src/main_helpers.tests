// Helpers for the tests that run main. They know only the command line, what's printed and what's
// saved, and share no code with the program.
import server/scenarios { CommandResult }
import ./plan

// A site of 100 ohm-m with no noise and no natural voltage, and any more lines.
pub fn quiet(stakes: Int, more: Str = "") -> Text { "stakes {stakes}\nnoise 0\nnatural 0\n{more}" }

pub fn is_refused(result: CommandResult, words: Str) -> Bool {
  result.exit_code == 2 and result.stdout == "" and result.stderr.contains(words)
}

pub fn whole(word: Str) -> Int { word.to_int() else panic("{word} isn't a whole number") }

// Combinations

// `stakes` has A, B, M and N, numbered from 1.
pub data Position { level: Int, stakes: List<Int> }

// `left` is the number of the leftmost stake.
pub fn position(array: plan.Array, left: Int, level: Int = 1) -> Position {
  stakes: List<Int> = match array {
    :wenner => [left, left + 3 * level, left + level, left + 2 * level]
    :schlumberger => [left, left + 2 * level + 1, left + level, left + level + 1]
    :dipole => [left + 1, left, left + level + 1, left + level + 2]
  }

  Position { level, stakes }
}

pub fn wenner(left: Int, level: Int = 1) -> Position { position(:wenner, left, level) }

// Slides the array along the line at each level.
pub fn positions(array: plan.Array, stakes: Int, levels: Int) -> List<Position> {
  var found = List<Position>()
  for level in 1..=levels {
    for left in 1..=stakes {
      one = position(array, left, level)
      if one.stakes.all(stake => stake <= stakes) { found.push(one) }
    }
  }

  found
}

// Reading what was printed

// `seconds` is none for a combination that wasn't tried, and `ohm_meters` for any omission.
pub data PrintedRow { position: Position, is_kept: Bool, seconds: Int?, ohm_meters: F64? }

fn seconds_in(clock_time: Str) -> Int? {
  [hours, minutes, seconds] = clock_time.split(':').list() else return none
  whole(hours) * 3600 + whole(minutes) * 60 + whole(seconds)
}

pub fn printed_rows(stdout: Str) -> List<PrintedRow> {
  stdout.cut_text("\n\n").0.lines()[1..].map(line => {
    words = line.words().list()
    is_omitted = words[6] == "omitted:"
    expect if is_omitted { words.size > 7 } else { words.size == 12 }
    PrintedRow {
      position: Position { level: whole(words[0]), stakes: words[1..5].map(word => whole(word)) },
      is_kept: words[5] == "kept",
      seconds: seconds_in(words[5]),
      ohm_meters: if is_omitted { none } else { words[11].to_float() },
    }
  })
}

// The saved file

pub const heading: Str = "spacing,level,a,b,m,n,tolerance,ma,gain,cycles,ohms,ohm_m,omitted\n"

// The cells from `tolerance` to `ohm_m` that a quiet site gives on Wenner's first level.
const quiet_cells: Str = "2,50,1,3,31.831040,100.0"

fn first_cells(at: Position) -> Text {
  "0.5,{at.level},{at.stakes.map(stake => "{stake}").join(",")}"
}

pub fn saved_reading(at: Position, cells: Str = quiet_cells, omitted: Str = "") -> Text {
  "{first_cells(at)},{cells},{omitted}\n"
}

pub fn saved_omission(at: Position, reason: Str) -> Text { "{first_cells(at)},,,,,,,{reason}\n" }
