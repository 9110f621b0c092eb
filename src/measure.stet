// Takes one reading from four connected stakes: picks the current and the gain, and then repeats a
// cycle of reversals until the results agree.
import ./instrument { Counts, Current, Gain, Polarity, full_scale, max_millivolts, relay_millis }
import ./rig { counts_in, is_sound_pulse, microamps_in, pulse_count }

pub type Percent = Int where 1 <= it <= 100

pub data Reading { micro_ohms: Int, current: Current, gain: Gain, cycles: Int }

pub fn Reading.ohms(self) -> F64 { F64(@micro_ohms) / 1.0e6 }

pub type Omission =
  | no_current  // The source couldn't hold its current.
  | overload    // The voltmeter was out of range at its lowest gain.
  | weak        // The voltage was too few counts to tell whether the cycles agree.
  | backwards   // The voltage had the wrong sign.
  | unsteady    // The cycles never agreed.

const agreeing_cycles = 3
pub const max_cycles = 12

// In this order a steady natural voltage cancels, and so does a steady drift in it.
const reversals: [Polarity; 4] = [:forward, :reversed, :reversed, :forward]

// How long a reading takes if all goes well: the relays, two trial pulses, and the fewest cycles.
pub const quickest_millis = 5 * relay_millis + (2 + agreeing_cycles * 4) * rig.pulse_millis

// Returns the largest current that needs at most 90% of the source's voltage.
fn largest_current(loop_ohms: Int) -> Current? {
  Current.all.last_where(current => current.microamps * loop_ohms / 1000 <= max_millivolts * 9 / 10)
}

// Returns the highest gain that leaves a quarter of the range spare, given the peak at the lowest.
fn highest_gain(peak_counts: Int) -> Gain? {
  Gain.all.last_where(gain => (peak_counts + 1) * gain.factor <= full_scale * 3 / 4)
}

fn is_held(sample: rig.Sample, current: Current) -> Bool {
  Int(sample.source.microamps) * 100 >= current.microamps * 99
}

// Steps the current down until the source can hold it and the voltmeter has room for it.
fn find_range(loop_ohms: Int) -> (Current, Gain) {
  claim rig.is_each_pulse_read_once()

  var current = largest_current(loop_ohms) else fail Omission.no_current
  loop {
    // The natural voltage adds to the signal in one of the two polarities.
    forward = rig.pulse(current, :forward, :x1)
    reversed = rig.pulse(current, :reversed, :x1)
    has_current = is_held(forward, current) and is_held(reversed, current)
    if has_current
        and highest_gain(max(forward.counts.abs(), reversed.counts.abs())) is some(gain) {
      return (current, gain)
    }

    current = Current.all.get(Int(current) - 1)
      else fail if has_current { Omission.overload } else { Omission.no_current }
  }
}

// Adds up the part of a cycle's four voltages that follows the current.
fn driven_counts(counts: [Counts; 4]) -> Int {
  claim every signal: Int, natural: Int, drift: Int {
    if counts[0] == reversals[0].sign * signal + natural
        and counts[1] == reversals[1].sign * signal + natural + drift
        and counts[2] == reversals[2].sign * signal + natural + 2 * drift
        and counts[3] == reversals[3].sign * signal + natural + 3 * drift {
      result == 4 * signal
    }
  }

  counts[0] - counts[1] - counts[2] + counts[3]
}

// The four pulses from `first` on were forward, reversed, reversed and forward, and all were sound.
spec fn is_cycle(first: Int, current: Current, gain: Gain) -> Bool {
  is_sound_pulse(first, current, :forward, gain)
    and is_sound_pulse(first + 1, current, :reversed, gain)
    and is_sound_pulse(first + 2, current, :reversed, gain)
    and is_sound_pulse(first + 3, current, :forward, gain)
}

// Gives micro-ohms.
spec fn ohms_law(counts: Int, gain: Gain, microamps: Int) -> Int {
  opaque
  counts * gain.microvolts_per_count * 1_000_000 / max(microamps, 1)
}

// The resistance that the four pulses from `first` on show.
spec fn cycle_micro_ohms(first: Int, gain: Gain) -> Int {
  counts = counts_in(first) - counts_in(first + 1) - counts_in(first + 2) + counts_in(first + 3)
  microamps = microamps_in(first)
    + microamps_in(first + 1)
    + microamps_in(first + 2)
    + microamps_in(first + 3)
  ohms_law(counts, gain, microamps)
}

// Returns the resistance in micro-ohms, or none if the voltmeter went out of range.
fn run_cycle(current: Current, gain: Gain) -> Int? {
  claim rig.is_each_pulse_read_once()
  claim if succeeds { pulse_count() == 4 }
  claim if succeeds {
    if result is some(micro_ohms) {
      is_cycle(0, current, gain) and micro_ohms == cycle_micro_ohms(0, gain)
    }
  }

  // A natural voltage that's steady or drifts evenly adds nothing to the resistance.
  claim if succeeds and result is some(micro_ohms) {
    every signal: Int, natural: Int, drift: Int {
      if counts_in(0) == signal + natural
          and counts_in(1) == -signal + natural + drift
          and counts_in(2) == -signal + natural + 2 * drift
          and counts_in(3) == signal + natural + 3 * drift
          and every number in 0..4 { microamps_in(number) == current.microamps } {
        micro_ohms == signal * gain.microvolts_per_count * 1_000_000 / current.microamps
      }
    }
  }

  var counts: [Counts; 4] = [0; 4], microamps = 0
  for index, polarity in reversals {
    sample = rig.pulse(current, polarity, gain)
    if not is_held(sample, current) { fail Omission.no_current }
    counts[index] = sample.counts
    microamps += sample.source.microamps
  }

  if counts.any(count => count.abs() == full_scale) { return none }
  driven_counts(counts) * gain.microvolts_per_count * 1_000_000 / microamps
}

// Returns the mean of three cycles if they agree. `step` is what one count is worth. It's added to
// their spread, or else a signal of a few counts would agree with itself by rounding.
fn agreed_value(cycles: [Int; agreeing_cycles], step: Int, tolerance: Percent) -> Int? {
  require step > 0

  claim (result is not none) == every one in cycles {
    every other in cycles { (one - other + step) * 100 <= tolerance * other }
  }

  claim if result is some(mean) {
    mean > 0 and every cycle in cycles { (cycle - mean).abs() * 100 <= tolerance * mean }
  }

  claim if result is some(mean) {
    do_agree(cycles[0], cycles[1], cycles[2], step, tolerance)
      and mean == (cycles[0] + cycles[1] + cycles[2]) / 3
  }

  [first, second, third] = cycles
  (low, high) = (min(first, min(second, third)), max(first, max(second, third)))
  if (high - low + step) * 100 > tolerance * low { return none }
  (first + second + third) / 3
}

fn micro_ohms_per_count(current: Current, gain: Gain) -> Int {
  (gain.microvolts_per_count * 1_000_000).ceil_div(current.microamps)
}

// A signal is weak if rounding alone takes up half of the tolerance.
fn why_no_agreement(cycles: [Int], step: Int, tolerance: Percent) -> Omission {
  if cycles.all(cycle => cycle.abs() * tolerance < 2 * step * 100) { return :weak }
  if cycles.all(cycle => cycle < 0) { :backwards } else { :unsteady }
}

// Their spread, plus one count of the voltmeter, is within the tolerance of the smallest.
spec fn do_agree(first: Int, second: Int, third: Int, step: Int, tolerance: Int) -> Bool {
  opaque
  (low, high) = (min(first, min(second, third)), max(first, max(second, third)))
  (high - low + step) * 100 <= tolerance * low
}

spec fn one_count(current: Current, gain: Gain) -> Int {
  opaque
  (gain.microvolts_per_count * 1_000_000).ceil_div(current.microamps)
}

// `loop_ohms` is what the contact tests found for the two current stakes together.
pub fn take_reading(loop_ohms: Int, tolerance: Percent) -> Reading {
  claim rig.is_source_off()
  claim if succeeds {
    any agreed_value(_, _, allowed) returned agreed {
      agreed == result.micro_ohms and allowed == tolerance
    }
  }

  // The last twelve pulses were three cycles, at the current and the gain that the reading gives.
  claim if succeeds {
    is_cycle(pulse_count() - 12, result.current, result.gain)
      and is_cycle(pulse_count() - 8, result.current, result.gain)
      and is_cycle(pulse_count() - 4, result.current, result.gain)
  }

  // Those three agree, and the reading is their mean.
  claim if succeeds {
    first = cycle_micro_ohms(pulse_count() - 12, result.gain)
    second = cycle_micro_ohms(pulse_count() - 8, result.gain)
    third = cycle_micro_ohms(pulse_count() - 4, result.gain)
    do_agree(first, second, third, one_count(result.current, result.gain), tolerance)
      and result.micro_ohms == (first + second + third) / 3
  }

  // It tries at most twelve cycles, and a reading says how many it took.
  claim run_cycle.calls.size <= 12
  claim if succeeds { result.cycles == run_cycle.calls.size }

  (current, first_gain) = find_range(loop_ohms)
  var gain = first_gain, cycles = List<Int>()
  for count in 1..max_cycles + 1 {
    invariant rig.is_each_pulse_read_once() and run_cycle.calls.size == count - 1
    invariant if cycles.size >= 1 {
      is_cycle(pulse_count() - 4, current, gain)
        and cycles[cycles.size - 1] == cycle_micro_ohms(pulse_count() - 4, gain)
    }

    invariant if cycles.size >= 2 {
      is_cycle(pulse_count() - 8, current, gain)
        and cycles[cycles.size - 2] == cycle_micro_ohms(pulse_count() - 8, gain)
    }

    spec earlier = pulse_count()
    cycle = run_cycle(current, gain) else {
      gain = Gain.all.get(Int(gain) - 1) else fail Omission.overload
      cycles.clear()
      continue
    }

    prove pulse_count() == earlier + 4
    prove is_cycle(earlier, current, gain)
    prove cycle == cycle_micro_ohms(earlier, gain)
    cycles.push(cycle)
    [first, second, third] = cycles.last_items(agreeing_cycles) else continue
    step = micro_ohms_per_count(current, gain)
    if agreed_value([first, second, third], step, tolerance) is some(micro_ohms) {
      prove first == cycle_micro_ohms(pulse_count() - 12, gain)
      prove second == cycle_micro_ohms(pulse_count() - 8, gain)
      prove third == cycle_micro_ohms(pulse_count() - 4, gain)
      prove micro_ohms == (first + second + third) / 3
      prove step == one_count(current, gain)
      prove do_agree(first, second, third, step, tolerance)
      return Reading { micro_ohms, current, gain, cycles: count }
    }
  }

  if cycles.size < agreeing_cycles { fail Omission.unsteady }
  fail why_no_agreement(cycles, micro_ohms_per_count(current, gain), tolerance)
}
