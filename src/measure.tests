import ./ground
import ./instrument { Instrument }
import ./samples { first_position }
import ./simulator { Simulator }
import ./site { Site }

// In the first position, 100 ohm-m of soil is 15.915 ohms.
const quiet = Site { stakes: 4, spacing: 1.0, natural_millivolts: 0.0, noise_microvolts: 0.0 }

fn connect(combination: Combination) { _ = rig.Rig(4, 0).connect(combination) }

fn reading_on(
  field: Site,
  loop_ohms: Int = 2000,
  combination: Combination = first_position,
) -> Reading {
  with Instrument = Simulator(field, 0) {
    connect(combination)
    take_reading(loop_ohms, 2)
  }
}

test "a quiet site takes the fewest cycles, in the quickest time"
    with Instrument = Simulator(quiet, 0) {
  connect(first_position)
  expect take_reading(2000, 2)
    == Reading { micro_ohms: 15_915_520, current: :ma50, gain: :x4, cycles: 3, tolerance: 2 }
  expect Instrument.open_relays() == quickest_millis
}

test "dry stakes get less current and more gain" {
  expect reading_on(Site { ..quiet, usual_contact_ohms: 40_000.0 }, 80_000)
    is Reading { current: :ma2, gain: :x64, .. }
}

test "the current steps down if the contact is worse than its test said" {
  expect reading_on(Site { ..quiet, usual_contact_ohms: 40_000.0 }, 2000).current == :ma2
}

test "the current steps down if it would overload the voltmeter" {
  expect reading_on(Site { ..quiet, soil_resistivity: 5000.0 })
    is Reading { current: :ma5, gain: :x1, .. }
}

type Millivolts = Int where 0 <= it <= 500

test "natural voltages cancel, even if they're larger than the signal" (
  natural: Millivolts,
  seed: u16,
) {
  field = Site { ..quiet, soil_resistivity: 10.0, natural_millivolts: F64(natural), seed }
  expect (
    F64(reading_on(field).micro_ohms) / 1.0e6 / ground.ohms(field, first_position) - 1.0
  ).abs() < 0.002
}

test "each way for a reading to fail has its reason" {
  expect reading_on(Site { ..quiet, usual_contact_ohms: 1.0e7 }) fails Omission.no_current
  expect reading_on(Site { ..quiet, soil_resistivity: 1.0e6 }) fails Omission.overload
  expect reading_on(Site {
    ..quiet,
    soil_resistivity: 0.01,
    usual_contact_ohms: 40_000.0,
  }) fails Omission.weak

  expect reading_on(quiet, combination: Combination {
    ..first_position,
    m: 2,
    n: 1,
  }) fails Omission.backwards

  expect reading_on(Site {
    ..quiet,
    soil_resistivity: 10.0,
    noise_microvolts: 30_000.0,
  }) fails Omission.unsteady
}

// Has the voltmeter give these signals: one for the trial, and then one for each cycle.
fn script(trial: Counts, cycles: [Counts]) {
  for counts in [trial, -trial] { Instrument.read_voltmeter.answer_next(counts) }
  for counts in cycles {
    for polarity in reversals {
      Instrument.read_voltmeter.answer_next(polarity.sign * counts)
    }
  }
}

test "it repeats until three cycles in a row agree" with Instrument = Simulator(quiet, 0) {
  connect(first_position)
  script(10_000, [10_000, 10_000, 10_900, 10_000, 10_199, 10_101])
  expect take_reading(2000, 2)
    == Reading { micro_ohms: 10_100 * 5120, current: :ma50, gain: :x1, cycles: 6, tolerance: 2 }
}

test "it gives up after twelve cycles" with Instrument = Simulator(quiet, 0) {
  connect(first_position)
  script(10_000, List.filled_by(12, cycle => 10_000 + cycle % 2 * 200))
  expect take_reading(2000, 2) fails Omission.unsteady
  expect Instrument.read_voltmeter.calls.size == 2 + 12 * 4
}

test "all the cycles may spread over exactly five times the tolerance of the lowest"
    with Instrument = Simulator(quiet, 0) {
  connect(first_position)
  (tolerance, excess) = (each(1, 2, 10), each(0, 1))
  (low, high) = (5000, 5000 + 250 * tolerance + excess)
  middle = (low + high) / 2
  (first, second, later) = each((high, high, low), (low, low, high), (low, high, middle))
  script(10_000, List.filled_by(if excess == 0 { 5 } else { 12 }, cycle => {
    [first, second].get(cycle) else later
  }))

  if excess == 0 {
    expect take_reading(2000, tolerance).micro_ohms == later * 5120
  } else {
    expect take_reading(2000, tolerance) fails Omission.unsteady
    expect Instrument.read_voltmeter.calls.size == 2 + 12 * 4
  }
}

test "a cycle that's out of range starts the spread afresh" with Instrument = Simulator(quiet, 0) {
  connect(first_position)
  script(100, [9000, 6400, 6400, 6400, full_scale, 1600, 1600, 1600])
  expect take_reading(2000, 2)
    == Reading { micro_ohms: 100 * 5120, current: :ma50, gain: :x16, cycles: 8, tolerance: 2 }
}

test "a cycle that's out of range is never used, and lowers the gain"
    with Instrument = Simulator(quiet, 0) {
  connect(first_position)
  script(100, [6400, 6400, full_scale, full_scale, 400, 400, 400])
  expect take_reading(2000, 2)
    == Reading { micro_ohms: 100 * 5120, current: :ma50, gain: :x4, cycles: 7, tolerance: 2 }
}

test "a stake that comes loose during a reading spoils it" with Instrument = Simulator(quiet, 0) {
  connect(first_position)
  for microamps in [50_000, 50_000, 50_000, 0] {
    Instrument.read_source.answer_next(instrument.SourceOutput {
      microamps: u32(microamps),
      millivolts: 0,
    })
  }

  expect take_reading(2000, 2) fails Omission.no_current
}

type Signal = level | just_above | far_above | widest | too_wide | zero | negative | out_of_range
type Signals = List<Signal> where it.size <= 12

// The rules in README.md and NOTES.md, in counts, for cycles at 50 mA that begin with a gain of 4.
fn plain_reading(signals: [Counts], tolerance: Int) -> Reading {
  var gain = Gain.x4, kept = List<Int>()
  for index, counts in signals {
    if counts.abs() == full_scale {
      if gain == :x1 { fail Omission.overload }
      (gain, kept) = (:x1, [])
      continue
    }

    kept.push(counts)
    latest = kept.last_items(3)
    if latest.size == 3
        and latest.all(one => latest.all(other => (one - other + 1) * 100 <= tolerance * other))
        and kept.all(one => kept.all(other => (one - other) * 100 <= 5 * tolerance * other)) {
      micro_ohms = latest.sum() * (if gain == :x1 { 5120 } else { 1280 }) / 3
      return Reading { micro_ohms, current: :ma50, gain, cycles: index + 1, tolerance }
    }
  }

  if kept.size < 3 { fail Omission.unsteady }
  if kept.all(counts => counts.abs() * tolerance < 200) { fail Omission.weak }
  fail if kept.all(counts => counts < 0) { Omission.backwards } else { Omission.unsteady }
}

type Answer = given(Reading) | omitted(Omission)

test "any run of cycles gives what a plain version does" (signals: Signals, tolerance: Percent)
    with Instrument = Simulator(quiet, 0) {
  // The signals repeat until there are twelve. `just_above` is the most that agrees with `level`,
  // and `widest` is the most that may come before three of it.
  counts: List<Counts> = List.filled_by(
    12,
    cycle => match signals.get(cycle % max(signals.size, 1)) else Signal.level {
      :level => 5000
      :just_above => 5000 + 50 * tolerance - 1
      :far_above => 5000 + 50 * tolerance
      :widest => 5000 + 250 * tolerance
      :too_wide => 5000 + 250 * tolerance + 1
      :zero => 0
      :negative => -5000
      :out_of_range => if cycle % 2 == 0 { full_scale } else { -full_scale }
    },
  )

  connect(first_position)
  script(5000, counts)
  expected = Answer.given(plain_reading(counts, tolerance)) catch reason { :omitted(reason) }
  expect (Answer.given(take_reading(2000, tolerance)) catch reason { :omitted(reason) }) == expected
}

test "the last of twelve cycles can still agree" with Instrument = Simulator(quiet, 0) {
  connect(first_position)
  script(10_000, List.filled_by(12, cycle => if cycle < 9 {
    10_300 + cycle % 2 * 300
  } else {
    10_000
  }))

  expect take_reading(2000, 2).cycles == 12
}

test "a signal is weak when one count is over half of its tolerance" {
  expect why_no_agreement([99, -99, 0], 1, 2) == :weak
  expect why_no_agreement([100, 99, 0], 1, 2) == :unsteady
  expect why_no_agreement([-100, -99, -1], 1, 2) == :backwards
  expect why_no_agreement([-100, -99, 0], 1, 2) == :unsteady
}

test largest_current {
  1800      => :ma100
  1801      => :ma50
  1_800_000 => :ua100
  1_800_010 => none
}

// Three quarters of the range is 24,575 counts, and the trial may have been rounded down by one.
test highest_gain {
  94     => :x256
  95     => :x64
  6142   => :x4
  6143   => :x1
  24_574 => :x1
  24_575 => none
}

test "the gain allows for the larger polarity, which the natural voltage adds to"
    with Instrument = Simulator(quiet, 0) {
  connect(first_position)
  for counts in each([6143, -10], [10, -6143], [-6143, -10]) {
    Instrument.read_voltmeter.answer_next(counts)
  }

  expect find_range(2000) == (:ma50, :x1)
}

test "the current steps down if either polarity falls short by over 1%"
    with Instrument = Simulator(quiet, 0) {
  connect(first_position)
  (forward, reversed, expected) = each(
    (49_500, 49_500, Current.ma50),
    (49_499, 50_000, Current.ma20),
    (50_000, 49_499, Current.ma20),
  )
  for microamps in [forward, reversed] {
    Instrument.read_source.answer_next(instrument.SourceOutput {
      microamps: u32(microamps),
      millivolts: 0,
    })
  }

  expect find_range(2000).0 == expected
}

test "one pulse that's out of range spoils its cycle" with Instrument = Simulator(quiet, 0) {
  connect(first_position)
  spoiled = each(0..4)
  for number in 0..4 {
    Instrument.read_voltmeter.answer_next(
      if number == spoiled { each(full_scale, -full_scale) } else { 100 }
    )
  }

  expect run_cycle(:ma50, :x4) is none
}

test "three cycles after a late drop in gain are enough to give a reason"
    with Instrument = Simulator(quiet, 0) {
  connect(first_position)
  script(5000, List.filled_by(12, cycle => if cycle == 8 { full_scale } else { -10_000 }))
  expect take_reading(2000, 2) fails Omission.backwards
}
