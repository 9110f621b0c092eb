// Decides which four-wire combinations a survey measures, and says what each one looks at.
import math { tau }

// The relay box has 16-bit addresses. Stakes count from 0 here, and from 1 wherever a user sees
// them.
pub type Stake = u16

pub fn stake_number(stake: Stake) -> Int { Int(stake) + 1 }

// This is only a Stake if the number is from 1 to `max_stakes`.
pub fn stake_index(number: Int) -> Int { number - 1 }

pub const min_stakes = 4
pub const max_stakes = 65_536
pub type StakeCount = Int where min_stakes <= it <= max_stakes

// Each level reaches deeper than the one before it.
pub type Level = Int where it >= 1

pub table Array | title: Str {
  wenner        | "Wenner"
  schlumberger  | "Schlumberger"
  dipole        | "Dipole-dipole"
}

// Current passes from a to b, and the voltage is read from m to n.
pub data Combination { level: Level, a: Stake, b: Stake, m: Stake, n: Stake }
  where a != b and m != n and a != m and a != n and b != m and b != n

pub fn Combination.stakes(self) -> [Stake; 4] { [@a, @b, @m, @n] }
pub fn Combination.leftmost(self) -> Stake { min(min(@a, @b), min(@m, @n)) }
pub fn Combination.rightmost(self) -> Stake { max(max(@a, @b), max(@m, @n)) }

// Its level, and the numbers of A, B, M and N, which is how a saved file names it.
pub fn Combination.numbers(self) -> [Int; 5] {
  [@level, stake_number(@a), stake_number(@b), stake_number(@m), stake_number(@n)]
}

// Sorting by this key gives the table's order: level by level, and from left to right.
pub fn Combination.table_key(self) -> (Int, Stake) { (@level, @leftmost()) }

// How far each stake is from the leftmost one.
data Offsets { a: Int, b: Int, m: Int, n: Int }

// In each layout m is nearer to a than n is, so that the voltage is positive.
fn Array.offsets(self, level: Level) -> Offsets {
  match self {
    :wenner => Offsets { a: 0, m: level, n: 2 * level, b: 3 * level }
    :schlumberger => Offsets { a: 0, m: level, n: level + 1, b: 2 * level + 1 }
    :dipole => Offsets { b: 0, a: 1, m: level + 1, n: level + 2 }
  }
}

// The textbook's definitions, in terms of the gaps between stakes.
spec fn Array.has_layout(self, combination: Combination) -> Bool {
  Combination { level, a, b, m, n } = combination
  match self {
    :wenner => m == a + level and n == m + level and b == n + level
    :schlumberger => m == a + level and n == m + 1 and b == n + level
    :dipole => a == b + 1 and m == a + level and n == m + 1
  }
}

// Whether a survey of this line, down to this many levels, has to account for the combination.
pub spec fn is_wanted(combination: Combination, array: Array, stakes: Int, levels: Int) -> Bool {
  Combination { level, a, b, m, n } = combination
  array.has_layout(combination)
    and level <= levels
    and a < stakes
    and b < stakes
    and m < stakes
    and n < stakes
}

// The table's order: level by level, and from left to right.
pub spec fn comes_before(one: Combination, other: Combination) -> Bool {
  one.level < other.level or (one.level == other.level and left_end(one) < left_end(other))
}

spec fn left_end(combination: Combination) -> Int {
  min(min(combination.a, combination.b), min(combination.m, combination.n))
}

// Returns every position of the array that fits on the line, level by level and from left to right.
pub fn combinations(array: Array, stakes: StakeCount, levels: Level) -> List<Combination> {
  // No position is left out or planned twice, and nothing else is planned.
  claim every combination: Combination {
    result.count_of(combination)
      == if is_wanted(combination, array, stakes, levels) { 1 } else { 0 }
  }

  claim every i in 0..result.size {
    every j in 0..i { comes_before(result[j], result[i]) }
  }

  var planned = List<Combination>()
  for level in 1..min(levels, stakes) + 1 {
    Offsets { a, b, m, n } = array.offsets(level)
    for left in 0..stakes - max(b, n) {
      invariant every one: Combination {
        is_done = one.level < level or one.leftmost() < left
        planned.count_of(one)
          == if is_wanted(one, array, stakes, level) and is_done { 1 } else { 0 }
      }

      planned.push(Combination {
        level,
        a: u16(left + a),
        b: u16(left + b),
        m: u16(left + m),
        n: u16(left + n),
      })
    }
  }

  planned
}

// Returns what the longest line's plan has on this level, with `left` as its leftmost stake. That
// plan can be far too large to list.
pub fn position(array: Array, levels: Level, level: Int, left: Int) -> Combination? {
  claim every combination: Combination {
    is_there = combination.level == level and left_end(combination) == left
    (result == combination) == (is_there and is_wanted(combination, array, 65_536, levels))
  }

  if level < 1 or level > min(levels, max_stakes) { return none }
  Offsets { a, b, m, n } = array.offsets(level)
  if left < 0 or left >= max_stakes - max(b, n) { return none }
  Combination { level, a: u16(left + a), b: u16(left + b), m: u16(left + m), n: u16(left + n) }
}

// In uniform ground, this is proportional to the part of the voltage that comes from below `depth`.
// Lengths are in stake spacings.
fn Combination.signal_below(self, depth: F64) -> F64 {
  pair_signal(@a, @m, depth)
    - pair_signal(@b, @m, depth)
    - pair_signal(@a, @n, depth)
    + pair_signal(@b, @n, depth)
}

fn pair_signal(source: Stake, probe: Stake, depth: F64) -> F64 {
  distance = F64(source) - F64(probe)
  1.0 / (distance * distance + 4.0 * depth * depth).sqrt()
}

// The length in meters that turns this combination's resistance into an apparent resistivity.
pub fn Combination.geometric_factor(self, spacing: F64) -> F64 {
  tau * spacing / @signal_below(0.0)
}

// The depth in meters that half of the signal comes from above (Edwards, 1977).
pub fn Combination.median_depth(self, spacing: F64) -> F64 {
  half = @signal_below(0.0) / 2.0
  var shallow = 0.0, deep = F64(@rightmost() - @leftmost())
  for _ in 0..40 {
    middle = (shallow + deep) / 2.0
    if @signal_below(middle) > half { shallow = middle } else { deep = middle }
  }

  shallow * spacing
}
