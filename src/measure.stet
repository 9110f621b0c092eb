// Takes one reading from four connected stakes: picks the current and the gain, and then repeats a
// cycle of reversals until the results agree.
import ./instrument { Counts, Current, Gain, Polarity, full_scale, max_millivolts, relay_millis }
import ./plan { Combination }
import ./rig { counts_in, is_sound_pulse, microamps_in, pulse_count }

pub const min_percent = 1
pub const max_percent = 100
pub type Percent = Int where min_percent <= it <= max_percent

// `tolerance` is what its cycles had to agree within.
pub data Reading { micro_ohms: Int, current: Current, gain: Gain, cycles: Int, tolerance: Percent }

pub fn Reading.ohms(self) -> F64 { F64(@micro_ohms) / 1.0e6 }

pub fn Reading.ohm_meters(self, combination: Combination, spacing: F64) -> F64 {
  @ohms() * combination.geometric_factor(spacing)
}

pub type Omission =
  | no_current  // The source couldn't hold its current.
  | overload    // The voltmeter was out of range at its lowest gain.
  | weak        // The voltage was too few counts to tell whether the cycles agree.
  | backwards   // The voltage had the wrong sign.
  | unsteady    // The cycles never agreed.

pub const agreeing_cycles = 3
pub const max_cycles = 12

// All of a reading's cycles have to be within this many times its tolerance.
const max_spread = 5

// In this order a steady natural voltage cancels, and so does a steady drift in it.
const reversals: [Polarity; 4] = [:forward, :reversed, :reversed, :forward]

// How long a reading takes if all goes well: the relays, two trial pulses, and the fewest cycles.
pub const quickest_millis = 5 * relay_millis + (2 + agreeing_cycles * 4) * rig.pulse_millis

// Returns the largest current that needs at most 90% of the source's voltage.
fn largest_current(loop_ohms: Int) -> Current? {
  Current.all.last_where(current => current.microamps * loop_ohms / 1000 <= max_millivolts * 9 / 10)
}

// Returns the highest gain that leaves a quarter of the range spare, given the peak at the lowest.
fn highest_gain(peak_counts: Int) -> Gain? {
  Gain.all.last_where(gain => (peak_counts + 1) * gain.factor <= full_scale * 3 / 4)
}

fn is_held(sample: rig.Sample, current: Current) -> Bool {
  Int(sample.source.microamps) * 100 >= current.microamps * 99
}

// Steps the current down until the source can hold it and the voltmeter has room for it.
fn find_range(loop_ohms: Int) -> (Current, Gain) {
  var current = largest_current(loop_ohms) else fail Omission.no_current
  loop {
    // The natural voltage adds to the signal in one of the two polarities.
    forward = rig.pulse(current, :forward, :x1)
    reversed = rig.pulse(current, :reversed, :x1)
    has_current = is_held(forward, current) and is_held(reversed, current)
    if has_current
        and highest_gain(max(forward.counts.abs(), reversed.counts.abs())) is some(gain) {
      return (current, gain)
    }

    current = Current.all.get(Int(current) - 1)
      else fail if has_current { Omission.overload } else { Omission.no_current }
  }
}

// Adds up the part of a cycle's four voltages that follows the current.
fn driven_counts(counts: [Counts; 4]) -> Int {
  claim every signal: Int, natural: Int, drift: Int {
    if counts[0] == reversals[0].sign * signal + natural
        and counts[1] == reversals[1].sign * signal + natural + drift
        and counts[2] == reversals[2].sign * signal + natural + 2 * drift
        and counts[3] == reversals[3].sign * signal + natural + 3 * drift {
      result == 4 * signal
    }
  }

  counts[0] - counts[1] - counts[2] + counts[3]
}

// Returns the resistance in micro-ohms, or none if the voltmeter went out of range.
fn run_cycle(current: Current, gain: Gain) -> Int? {
  claim if succeeds { pulse_count() == 4 and rig.is_each_pulse_read_once() }

  // A cycle only counts if it was forward, reversed, reversed and forward, and every pulse was
  // sound.
  claim if succeeds and result is not none {
    is_sound_pulse(0, current, :forward, gain)
      and is_sound_pulse(1, current, :reversed, gain)
      and is_sound_pulse(2, current, :reversed, gain)
      and is_sound_pulse(3, current, :forward, gain)
  }

  // This is Ohm's law.
  claim if succeeds and result is some(micro_ohms) {
    counts = counts_in(0) - counts_in(1) - counts_in(2) + counts_in(3)
    microamps = microamps_in(0) + microamps_in(1) + microamps_in(2) + microamps_in(3)
    micro_ohms == counts * gain.microvolts_per_count * 1_000_000 / microamps
  }

  // A natural voltage that's steady or drifts evenly adds nothing to the resistance.
  claim if succeeds and result is some(micro_ohms) {
    every signal: Int, natural: Int, drift: Int {
      if counts_in(0) == signal + natural
          and counts_in(1) == -signal + natural + drift
          and counts_in(2) == -signal + natural + 2 * drift
          and counts_in(3) == signal + natural + 3 * drift
          and every number in 0..4 { microamps_in(number) == current.microamps } {
        micro_ohms == signal * gain.microvolts_per_count * 1_000_000 / current.microamps
      }
    }
  }

  var counts: [Counts; 4] = [0; 4], microamps = 0
  for index, polarity in reversals {
    sample = rig.pulse(current, polarity, gain)
    if not is_held(sample, current) { fail Omission.no_current }
    counts[index] = sample.counts
    microamps += sample.source.microamps
  }

  if counts.any(count => count.abs() == full_scale) { return none }
  driven_counts(counts) * gain.microvolts_per_count * 1_000_000 / microamps
}

// Returns the mean of three cycles if they agree. `step` is what one count is worth. It's added to
// their spread, or else a signal of a few counts would agree with itself by rounding.
fn agreed_value(cycles: [Int; agreeing_cycles], step: Int, tolerance: Percent) -> Int? {
  require step > 0

  claim (result is not none) == every one in cycles {
    every other in cycles { (one - other + step) * 100 <= tolerance * other }
  }

  claim if result is some(mean) {
    mean > 0 and every cycle in cycles { (cycle - mean).abs() * 100 <= tolerance * mean }
  }

  claim if result is some(mean) {
    do_agree(cycles[0], cycles[1], cycles[2], step, tolerance)
      and mean == (cycles[0] + cycles[1] + cycles[2]) / 3
  }

  [first, second, third] = cycles
  (low, high) = (min(first, min(second, third)), max(first, max(second, third)))
  if (high - low + step) * 100 > tolerance * low { return none }
  (first + second + third) / 3
}

// Returns the reading that the cycles so far make, if they make one. The last three have to agree.
// Three noisy ones can do that by luck, so all of them have to be close too.
fn settled_value(cycles: [Int], step: Int, tolerance: Percent) -> Int? {
  require step > 0

  [first, second, third] = cycles.last_items(agreeing_cycles) else return none
  (low, high) = (try cycles.min(), try cycles.max())
  if (high - low) * 100 > max_spread * tolerance * low { return none }
  agreed_value([first, second, third], step, tolerance)
}

fn micro_ohms_per_count(current: Current, gain: Gain) -> Int {
  (gain.microvolts_per_count * 1_000_000).ceil_div(current.microamps)
}

// A signal is weak if rounding alone takes up half of the tolerance.
fn why_no_agreement(cycles: [Int], step: Int, tolerance: Percent) -> Omission {
  if cycles.all(cycle => cycle.abs() * tolerance < 2 * step * 100) { return :weak }
  if cycles.all(cycle => cycle < 0) { :backwards } else { :unsteady }
}

// Their spread, plus one count of the voltmeter, is within the tolerance of the smallest.
spec fn do_agree(first: Int, second: Int, third: Int, step: Int, tolerance: Int) -> Bool {
  opaque
  (low, high) = (min(first, min(second, third)), max(first, max(second, third)))
  (high - low + step) * 100 <= tolerance * low
}

spec fn are_close(low: Int, high: Int, tolerance: Int) -> Bool {
  opaque
  (high - low) * 100 <= 5 * tolerance * low
}

spec fn one_count(current: Current, gain: Gain) -> Int {
  opaque
  (gain.microvolts_per_count * 1_000_000).ceil_div(current.microamps)
}

// What the latest cycle gave if `back` is 1, the one before it if that's 2, and so on.
spec fn recent_cycle(back: Int) -> Int? {
  if run_cycle.calls.get(run_cycle.calls.size - back) is some(call) and call.result is some(cycle) {
    cycle
  } else {
    none
  }
}

spec fn have_cycles_used(current: Current, gain: Gain) -> Bool {
  after run_cycle(its_current, its_gain) returned some(_) {
    (its_current == current and its_gain == gain) or run_cycle returned none
  }
}

// These are the bounds of every cycle since the last that was out of range.
spec fn have_cycles_been_within(low: Int, high: Int) -> Bool {
  after run_cycle(_, _) returned some(cycle) { low <= cycle <= high or run_cycle returned none }
}

// `loop_ohms` is what the contact tests found for the two current stakes together.
pub fn take_reading(loop_ohms: Int, tolerance: Percent) -> Reading {
  claim rig.is_source_off()

  // The last three cycles were all in range and agree, and the reading is their mean.
  claim if succeeds {
    recent_cycle(3) is some(first)
      and recent_cycle(2) is some(second)
      and recent_cycle(1) is some(third)
      and do_agree(first, second, third, one_count(result.current, result.gain), tolerance)
      and result.micro_ohms == (first + second + third) / 3
  }

  // All the cycles since the last that was out of range spread over at most five times the
  // tolerance.
  claim if succeeds {
    any low: Int, high: Int {
      have_cycles_been_within(low, high) and are_close(low, high, tolerance)
    }
  }

  // The reading gives the current and the gain of every cycle since the last that was out of range.
  claim if succeeds { have_cycles_used(result.current, result.gain) }

  // It says what tolerance it was held to.
  claim if succeeds { result.tolerance == tolerance }

  // It tries at most twelve cycles, and a reading says how many it took.
  claim run_cycle.calls.size <= 12
  claim if succeeds { result.cycles == run_cycle.calls.size }

  (current, first_gain) = find_range(loop_ohms)
  var gain = first_gain, cycles = List<Int>()
  for count in 1..max_cycles + 1 {
    invariant run_cycle.calls.size == count - 1 and have_cycles_used(current, gain)
    invariant if cycles.size >= 1 { recent_cycle(1) == cycles[cycles.size - 1] }
    invariant if cycles.size >= 2 { recent_cycle(2) == cycles[cycles.size - 2] }
    invariant after run_cycle(_, _) returned some(earlier) {
      cycles.has(earlier) or run_cycle returned none
    }

    cycle = run_cycle(current, gain) else {
      gain = Gain.all.get(Int(gain) - 1) else fail Omission.overload
      cycles.clear()
      continue
    }

    cycles.push(cycle)
    step = micro_ohms_per_count(current, gain)
    if settled_value(cycles, step, tolerance) is some(micro_ohms) {
      spec low = cycles.min() else 0
      spec high = cycles.max() else 0
      prove have_cycles_been_within(low, high)
      prove are_close(low, high, tolerance)
      return Reading { micro_ohms, current, gain, cycles: count, tolerance }
    }
  }

  if cycles.size < agreeing_cycles { fail Omission.unsteady }
  fail why_no_agreement(cycles, micro_ohms_per_count(current, gain), tolerance)
}
