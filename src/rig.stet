// The driver. Only this module gives the instrument commands, and it keeps track of each stake's
// rest.
import ./instrument {
  Bus, Counts, Current, Gain, Instrument, Millis, Polarity, SourceOutput, full_scale,
}
import ./plan { Combination, Stake, StakeCount }

// The current is left on for this long before it's read, so that the ground settles.
pub const pulse_millis = 250

pub type Rig {
  pub readonly rest: Millis,
  pub readonly rested_at: List<Millis>,  // when each stake may next be connected to the voltmeter
}

pub data Sample { source: SourceOutput, counts: Counts }

// The box has to be as it is when it's switched on, with no current and every relay open.
pub fn Rig.new(stakes: StakeCount, rest: Millis) -> Rig {
  Rig { rest, rested_at: List.filled(stakes, 0) }
}

pub fn now() -> Millis { Instrument.now() }

fn Rig.begin_rest(edit self, stake: Stake, opened: Millis) {
  @rested_at[stake] = max(@rested_at[stake], opened + @rest)
}

// Passes a small current into `stake`, and out through the others from `first` to `last`.
pub fn Rig.test_contact(edit self, stake: Stake, first: Stake, last: Stake) -> SourceOutput {
  claim is_source_off() and are_relays_open() and @knows_every_rest()
  claim @rest == old @rest and @rested_at.size == old @rested_at.size
  claim every other in 0..@rested_at.size { @rested_at[other] >= (old @rested_at)[other] }

  Instrument.close_relay(:a, stake)
  for other in Int(first)..Int(last) + 1 {
    invariant every Instrument.close_relay(_, closed) returned _ {
      closed == stake or first <= closed <= last
    }

    if other != stake { Instrument.close_relay(:b, u16(other)) }
  }

  Instrument.source_on(:ma1, :forward)
  Instrument.wait_until(Instrument.now() + pulse_millis)
  output = Instrument.read_source()
  Instrument.source_off()

  opened = Instrument.open_relays()
  @begin_rest(stake, opened)
  for other in Int(first)..Int(last) + 1 { @begin_rest(u16(other), opened) }

  output
}

// Waits until the voltage stakes have rested, and connects all four. Returns how long it waited.
pub fn Rig.connect(self, combination: Combination) -> Millis {
  rested = max(@rested_at[combination.m], @rested_at[combination.n])
  waited = max(rested - Instrument.now(), 0)
  Instrument.wait_until(rested)
  Instrument.close_relay(:a, combination.a)
  Instrument.close_relay(:b, combination.b)
  Instrument.close_relay(:m, combination.m)
  Instrument.close_relay(:n, combination.n)
  waited
}

// Reads the connected stakes during one pulse of current.
pub fn pulse(current: Current, polarity: Polarity, gain: Gain) -> Sample {
  claim before Instrument.read_source() { has_current_settled() }
  claim before Instrument.read_voltmeter(_) { has_current_settled() }

  Instrument.source_on(current, polarity)
  Instrument.wait_until(Instrument.now() + pulse_millis)
  sample = Sample { source: Instrument.read_source(), counts: Instrument.read_voltmeter(gain) }
  Instrument.source_off()
  sample
}

pub fn Rig.disconnect(edit self, combination: Combination) {
  opened = Instrument.open_relays()
  @begin_rest(combination.a, opened)
  @begin_rest(combination.b, opened)
}

// These say what the instrument's commands so far add up to.

pub spec fn is_source_off() -> Bool {
  after Instrument.source_on(_, _) returned _ { Instrument.source_off called }
}

// The source is still on, and has been for 250 ms.
spec fn has_current_settled() -> Bool {
  Instrument.source_on called
    and after Instrument.source_on(_, _) returned _ {
      not Instrument.source_off called
        and any Instrument.now() returned began {
          any Instrument.wait_until(time) returned _ { time >= began + 250 }
        }
    }
}

pub spec fn are_relays_open() -> Bool {
  after Instrument.close_relay(_, _) returned _ { Instrument.open_relays called }
}

pub spec fn is_disconnected(stake: Stake) -> Bool {
  after Instrument.close_relay(_, closed) returned _ {
    closed != stake or Instrument.open_relays called
  }
}

// The combination's four relays are closed, and no others are.
pub spec fn is_connected(combination: Combination) -> Bool {
  is_closed(:a, combination.a)
    and is_closed(:b, combination.b)
    and is_closed(:m, combination.m)
    and is_closed(:n, combination.n)
    and after Instrument.close_relay(bus, stake) returned _ {
      stake == stake_on(bus, combination) or Instrument.open_relays called
    }
}

spec fn stake_on(bus: Bus, combination: Combination) -> Stake {
  match bus {
    :a => combination.a
    :b => combination.b
    :m => combination.m
    :n => combination.n
  }
}

spec fn is_closed(bus: Bus, stake: Stake) -> Bool {
  Instrument.close_relay(bus, stake) called
    and after Instrument.open_relays() returned _ { Instrument.close_relay(bus, stake) called }
}

// Each time that the stake was connected to the source, the relays were then opened, and the driver
// has waited until at least `rest` after that.
pub spec fn has_rested(stake: Stake, rest: Millis) -> Bool {
  after Instrument.close_relay(bus, closed) returned _ {
    if closed == stake and bus is :a | :b {
      any Instrument.open_relays() returned opened {
        any Instrument.wait_until(time) returned _ { time >= opened + rest }
      }
    }
  }
}

// `rested_at` allows for every time that a stake was connected to the source.
pub spec fn Rig.knows_every_rest(self) -> Bool {
  after Instrument.close_relay(bus, stake) returned _ {
    if bus is :a | :b {
      any Instrument.open_relays() returned opened {
        stake < @rested_at.size and @rested_at[stake] >= opened + @rest
      }
    }
  }
}

// These number the pulses so far from 0, and say what the instrument was asked and answered in
// each.

pub spec fn pulse_count() -> Int { Instrument.source_on.calls.size }

pub spec fn is_each_pulse_read_once() -> Bool {
  Instrument.read_source.calls.size == pulse_count()
    and Instrument.read_voltmeter.calls.size == pulse_count()
}

pub spec fn counts_in(number: Int) -> Int {
  Instrument.read_voltmeter.calls.get(number)?.result else 0
}

pub spec fn microamps_in(number: Int) -> Int {
  if Instrument.read_source.calls.get(number)?.result is some(output) {
    Int(output.microamps)
  } else {
    0
  }
}

// The pulse had these settings, the source held its current to 1%, and the voltage was in range.
pub spec fn is_sound_pulse(number: Int, current: Current, polarity: Polarity, gain: Gain) -> Bool {
  Instrument.source_on.calls.get(number) is some(on)
    and on.args.current == current
    and on.args.polarity == polarity
    and Instrument.read_voltmeter.calls.get(number) is some(voltage)
    and voltage.args.gain == gain
    and -full_scale < counts_in(number) < full_scale
    and microamps_in(number) * 100 >= current.microamps * 99
}
