import runtime
import sim
import tasks

const quiet = Site { stakes: 6, spacing: 1.0, natural_millivolts: 0.0, noise_microvolts: 0.0 }

fn connect_wenner() {
  Instrument.close_relay(:a, 0)
  Instrument.close_relay(:m, 1)
  Instrument.close_relay(:n, 2)
  Instrument.close_relay(:b, 3)
}

test "the voltmeter follows the current, its polarity and the gain"
    with Instrument = Simulator(quiet, 0) {
  connect_wenner()
  expect Instrument.read_voltmeter(:x256) == 0

  // The ground's resistance is 100 / 2π, or 15.915 ohms.
  Instrument.source_on(:ma1, :forward)
  expect Instrument.read_source() == SourceOutput { microamps: 1000, millivolts: 2000 }
  expect Instrument.read_voltmeter(:x256) == 15_915
  expect Instrument.read_voltmeter(:x1) == 62
  Instrument.source_off()

  Instrument.source_on(:ma10, :reversed)
  expect Instrument.read_voltmeter(:x16) == -9947
  expect Instrument.read_voltmeter(:x256) == -full_scale
}

test "the source can't drive its current through a dry stake"
    with Instrument =
      Simulator(Site { ..quiet, contact_ohms: Map.of_pairs([(u16(0), 99_000.0)]) }, 0) {
  connect_wenner()
  Instrument.source_on(:ma10, :forward)
  expect Instrument.read_source() == SourceOutput { microamps: 2000, millivolts: 200_000 }
}

// Passes current through stakes 1 and 4, and returns the time when it stopped.
fn energize() -> Millis {
  Instrument.close_relay(:a, 1)
  Instrument.close_relay(:b, 4)
  Instrument.source_on(:ma1, :forward)
  Instrument.source_off()
  stopped = Instrument.now()
  _ = Instrument.open_relays()
  stopped
}

test "current leaves a voltage that dies away" with Instrument = Simulator(quiet, 0) {
  stopped = energize()
  connect_wenner()
  expect Instrument.read_voltmeter(:x1) > 1000
  Instrument.wait_until(stopped + 60_000)
  expect Instrument.read_voltmeter(:x256) == 0
}

type Command = close(Bus, Stake) | open | on | energize | wait(Millis)

// Runs the commands on a new box whose stakes rest for 5 seconds, and returns its panic's message.
fn refusal(commands: [Command]) -> Text? {
  sim.allow_panics(1)
  tasks.isolated(() => with Instrument = Simulator(quiet, 5000) {
    for command in commands {
      match command {
        :close(bus, stake) => Instrument.close_relay(bus, stake)
        :open => _ = Instrument.open_relays()
        :on => Instrument.source_on(:ma1, :forward)
        :energize => _ = energize()
        :wait(millis) => Instrument.wait_until(Instrument.now() + millis)
      }
    }
  }) catch _ {
    return runtime.last_stop()?.message
  }

  none
}

test "a stake can't be on two buses" {
  expect refusal([:close(each(Bus.all), 2), :close(each(Bus.all), 2)])
    == "a stake was connected twice"
  expect refusal([:close(:a, 2), :open, :close(:m, 2)]) is none
}

test "nothing switches under current" {
  expect refusal([:on, :close(:a, 0)]) == "a relay switched under current"
  expect refusal([:on, :open]) == "a relay switched under current"
  expect refusal([:on, :on]) == "the source was switched under current"
}

test "a stake can't measure until its rest is over" {
  measure = Command.close(each(Bus.m, Bus.n), each(u16(1), u16(4)))
  expect refusal([:energize, :wait(4999 - relay_millis), measure])
    == "a stake was connected to the voltmeter before it had rested"
  expect refusal([:energize, :wait(5000 - relay_millis), measure]) is none
}

// The survey's tests of canceling only mean something if there's a voltage to cancel.
test "natural voltages are about the site's size, and drift" {
  var largest = 0, largest_drift = 0
  for seed in 0..40 {
    with Instrument = Simulator(Site { ..quiet, natural_millivolts: 100.0, seed }, 0) {
      connect_wenner()
      first = Instrument.read_voltmeter(:x16)
      Instrument.wait_until(300_000)
      largest = max(largest, first.abs())
      largest_drift = max(largest_drift, (Instrument.read_voltmeter(:x16) - first).abs())
    }
  }

  // Two stakes can differ by twice the site's voltage, and each drifts by a tenth of it either way.
  expect 100_000 < largest * 16 <= 220_000
  expect 20_000 < largest_drift * 16 <= 40_016
}

test "the voltmeter sees the difference between two stakes' leftover voltages"
    with Instrument = Simulator(quiet, 0) {
  Instrument.wait_until(100_000)
  _ = energize()
  for (bus, stake) in [(Bus.a, u16(0)), (Bus.m, u16(1)), (Bus.n, u16(4)), (Bus.b, u16(5))] {
    Instrument.close_relay(bus, stake)
  }

  // They were left at 0.3 V and -0.3 V, 50 ms ago.
  expect Instrument.read_voltmeter(:x1) == 2315
}

test "a loose voltage stake is out of range"
    with Instrument =
      Simulator(Site { ..quiet, contact_ohms: Map.of_pairs([(u16(2), F64.infinity())]) }, 0) {
  connect_wenner()
  expect Instrument.read_voltmeter(:x1) == full_scale
}
