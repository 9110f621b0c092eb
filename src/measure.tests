import ./ground
import ./instrument { Instrument }
import ./plan { Combination }
import ./simulator { Simulator }
import ./site { Site }

const wenner = Combination { level: 1, a: 0, m: 1, n: 2, b: 3 }

// With these stakes, 100 ohm-m of soil is 15.915 ohms.
const quiet = Site { stakes: 4, spacing: 1.0, natural_millivolts: 0.0, noise_microvolts: 0.0 }

fn connect(combination: Combination) { _ = rig.Rig(4, 0).connect(combination) }

fn read_site(field: Site, loop_ohms: Int = 2000, combination: Combination = wenner) -> Reading {
  with Instrument = Simulator(field, 0) {
    connect(combination)
    take_reading(loop_ohms, 2)
  }
}

test "a quiet site takes the fewest cycles, in the quickest time"
    with Instrument = Simulator(quiet, 0) {
  connect(wenner)
  expect take_reading(2000, 2)
    == Reading { micro_ohms: 15_915_520, current: :ma50, gain: :x4, cycles: 3 }
  expect Instrument.open_relays() == quickest_millis
}

test "dry stakes get less current and more gain" {
  expect read_site(Site { ..quiet, usual_contact_ohms: 40_000.0 }, 80_000)
    is Reading { current: :ma2, gain: :x64, .. }
}

test "the current steps down if the contact is worse than its test said" {
  expect read_site(Site { ..quiet, usual_contact_ohms: 40_000.0 }, 2000).current == :ma2
}

test "the current steps down if it would overload the voltmeter" {
  expect read_site(Site { ..quiet, soil_resistivity: 5000.0 })
    is Reading { current: :ma5, gain: :x1, .. }
}

type Millivolts = Int where 0 <= it <= 500

test "natural voltages cancel, even if they're larger than the signal" (
  natural: Millivolts,
  seed: u16,
) {
  field = Site { ..quiet, soil_resistivity: 10.0, natural_millivolts: F64(natural), seed }
  expect (F64(read_site(field).micro_ohms) / 1.0e6 / ground.ohms(field, wenner) - 1.0).abs() < 0.002
}

test "each way for a reading to fail has its reason" {
  expect read_site(Site { ..quiet, usual_contact_ohms: 1.0e7 }) fails Omission.no_current
  expect read_site(Site { ..quiet, soil_resistivity: 1.0e6 }) fails Omission.overload
  expect read_site(Site {
    ..quiet,
    soil_resistivity: 0.01,
    usual_contact_ohms: 40_000.0,
  }) fails Omission.weak

  expect read_site(quiet, combination: Combination {
    ..wenner,
    m: 2,
    n: 1,
  }) fails Omission.backwards

  expect read_site(Site {
    ..quiet,
    soil_resistivity: 10.0,
    noise_microvolts: 30_000.0,
  }) fails Omission.unsteady
}

// Has the voltmeter give these signals: one for the trial, and then one for each cycle.
fn script(trial: Counts, cycles: [Counts]) {
  for counts in [trial, -trial] { Instrument.read_voltmeter.answer_next(counts) }
  for counts in cycles {
    for polarity in reversals {
      Instrument.read_voltmeter.answer_next(polarity.sign * counts)
    }
  }
}

test "it repeats until three cycles in a row agree" with Instrument = Simulator(quiet, 0) {
  connect(wenner)
  script(10_000, [10_000, 10_000, 12_000, 10_000, 10_199, 10_101])
  expect take_reading(2000, 2)
    == Reading { micro_ohms: 10_100 * 5120, current: :ma50, gain: :x1, cycles: 6 }
}

test "it gives up after twelve cycles" with Instrument = Simulator(quiet, 0) {
  connect(wenner)
  script(10_000, List.filled_by(12, cycle => 10_000 + cycle % 2 * 200))
  expect take_reading(2000, 2) fails Omission.unsteady
  expect Instrument.read_voltmeter.calls.size == 2 + 12 * 4
}

test "a cycle that's out of range is never used, and lowers the gain"
    with Instrument = Simulator(quiet, 0) {
  connect(wenner)
  script(100, [6400, 6400, full_scale, full_scale, 400, 400, 400])
  expect take_reading(2000, 2)
    == Reading { micro_ohms: 100 * 5120, current: :ma50, gain: :x4, cycles: 7 }
}

test "a stake that comes loose during a reading spoils it" with Instrument = Simulator(quiet, 0) {
  connect(wenner)
  for microamps in [50_000, 50_000, 50_000, 0] {
    Instrument.read_source.answer_next(instrument.SourceOutput {
      microamps: u32(microamps),
      millivolts: 0,
    })
  }

  expect take_reading(2000, 2) fails Omission.no_current
}
