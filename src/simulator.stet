// A simulated relay box and meter on a site's stakes. It panics if a driver breaks a safety rule,
// and keeps its own records for that. Its clock only moves when it's used, so a survey takes no
// real time.
import math { tau }
import random
import ./ground
import ./instrument {
  Bus, Counts, Current, Gain, Instrument, Millis, Polarity, SourceOutput, full_scale,
  max_millivolts, relay_millis,
}
import ./plan { Combination, Stake }
import ./site { Site }

// A stake's natural voltage wanders by this share of the site's, over this period.
const drift_share = 0.1
const drift_period_millis = 600_000.0

// Current leaves a voltage on a stake that dies away, which is why stakes have to rest.
const polarization_volts = 0.3
const polarization_decay_millis = 4000.0

// The voltmeter's noise doubles in power when its stakes' contacts add up to this.
const noisy_contact_ohms = 10_000.0

data Charge { since: Millis, volts: F64 }
data Electrode { contact_ohms: F64, natural_volts: F64, drift_phase: F64, charge: Charge? = none }
data Relay { bus: Bus, stake: Stake }
data Flow { polarity: Polarity, amps: F64, volts: F64 }

pub type Simulator {
  field: Site,
  rest: Millis,
  rng: random.Rng,
  electrodes: List<Electrode>,
  clock: Millis = 0,
  closed: List<Relay> = [],
  flow: Flow? = none,
  ground_ohms: F64? = none,  // This is slow to work out, so it's kept until a relay moves.
}

pub fn Simulator.new(take field: Site, rest: Millis) -> Simulator {
  var rng = random.new(field.seed)
  electrodes = List.filled_by(field.stakes, stake => Electrode {
    contact_ohms: field.contact_ohms.get(u16(stake)) else field.usual_contact_ohms,
    natural_volts: (2.0 * rng.float() - 1.0) * field.natural_millivolts / 1000.0,
    drift_phase: tau * rng.float(),
  })

  Simulator { field, rest, rng, electrodes }
}

// The contacts on one bus are in parallel. With none, this is infinite.
fn Simulator.bus_ohms(self, bus: Bus) -> F64 {
  var siemens = 0.0
  for relay in @closed {
    if relay.bus == bus { siemens += 1.0 / @electrodes[relay.stake].contact_ohms }
  }

  1.0 / siemens
}

fn Simulator.only_stake(self, bus: Bus) -> Stake {
  if @closed.count(relay => relay.bus == bus) == 1
      and @closed.first_where(relay => relay.bus == bus) is some(found) {
    return found.stake
  }

  panic("the voltmeter was read without exactly one stake on each bus")
}

// The voltage that a stake has when no current flows.
fn Simulator.own_volts(self, stake: Stake) -> F64 {
  electrode = @electrodes[stake]
  drift = (tau * F64(@clock) / drift_period_millis + electrode.drift_phase).sin()
  natural = electrode.natural_volts + drift * drift_share * @field.natural_millivolts / 1000.0
  charge = electrode.charge else return natural
  natural + charge.volts * (-F64(@clock - charge.since) / polarization_decay_millis).exp()
}

fn Simulator.driven_volts(edit self, m: Stake, n: Stake) -> F64 {
  flow = @flow else return 0.0
  ohms = @ground_ohms
    else ground.ohms(@field, Combination { level: 1, a: @only_stake(:a), b: @only_stake(:b), m, n })
  @ground_ohms = ohms
  F64(flow.polarity.sign) * flow.amps * ohms
}

fn Simulator.move_relays(edit self) {
  if @flow is not none { panic("a relay switched under current") }
  @clock += relay_millis
  @ground_ohms = none
}

fn whole_units(amount: F64) -> u32 {
  u32(amount.round().to_int() else panic("the source's output is finite"))
}

pub Simulator is Instrument {
  fn close_relay(edit self, bus: Bus, stake: Stake) {
    if @closed.any(relay => relay.stake == stake) { panic("a stake was connected twice") }
    if not bus.is_source
        and @electrodes[stake].charge is some(charge)
        and @clock - charge.since < @rest {
      panic("a stake was connected to the voltmeter before it had rested")
    }

    @move_relays()
    @closed.push(Relay { bus, stake })
  }

  fn open_relays(edit self) -> Millis {
    @move_relays()
    @closed.clear()
    @clock
  }

  fn source_on(edit self, current: Current, polarity: Polarity) {
    if @flow is not none { panic("the source was switched under current") }
    ohms = @bus_ohms(:a) + @bus_ohms(:b)
    volts = min(F64(current.microamps) / 1.0e6 * ohms, F64(max_millivolts) / 1000.0)
    @flow = Flow { polarity, amps: volts / ohms, volts }
  }

  fn source_off(edit self) {
    flow = @flow.take() else return
    for relay in @closed {
      if not relay.bus.is_source { continue }
      sign = if relay.bus == :a { flow.polarity.sign } else { -flow.polarity.sign }
      @electrodes[relay.stake].charge = Charge {
        since: @clock,
        volts: F64(sign) * polarization_volts,
      }
    }
  }

  fn read_source(self) -> SourceOutput {
    flow = @flow else return SourceOutput { microamps: 0, millivolts: 0 }
    SourceOutput {
      microamps: whole_units(flow.amps * 1.0e6),
      millivolts: whole_units(flow.volts * 1000.0),
    }
  }

  fn read_voltmeter(edit self, gain: Gain) -> Counts {
    (m, n) = (@only_stake(:m), @only_stake(:n))
    contact_ohms = @electrodes[m].contact_ohms + @electrodes[n].contact_ohms

    // An input that touches nothing floats to the end of its range.
    if contact_ohms == F64.infinity() { return full_scale }

    noise =
      @rng.normal() * @field.noise_microvolts * (1.0 + contact_ohms / noisy_contact_ohms).sqrt()
    volts = @driven_volts(m, n) + @own_volts(m) - @own_volts(n)
    counts = (volts * 1.0e6 + noise) / F64(gain.microvolts_per_count)
    counts.round().to_int_clamped(-full_scale, full_scale)
  }

  fn now(self) -> Millis { @clock }
  fn wait_until(edit self, time: Millis) { @clock = max(@clock, time) }
}
