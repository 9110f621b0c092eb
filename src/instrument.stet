// The relay box and its meter, as a driver sees them.
//
// Each stake has four relays, one to each bus. Buses a and b lead to the current source, and m and
// n to the voltmeter. Nothing in the box stops a driver from closing the wrong ones.
import ./plan { Stake }

// The box's clock starts at 0.
pub type Millis = Int

// The time that the box takes to close a relay, or to open them all.
pub const relay_millis = 10

pub table Bus | is_source: Bool {
  a           | true
  b           | true
  m           | false
  n           | false
}

pub table Polarity | sign: Int {
  forward          | 1
  reversed         | -1
}

// The source holds one of these currents if it can do so within `max_millivolts`.
pub table Current | microamps: Int {
  ua100           | 100
  ua200           | 200
  ua500           | 500
  ma1             | 1000
  ma2             | 2000
  ma5             | 5000
  ma10            | 10_000
  ma20            | 20_000
  ma50            | 50_000
  ma100           | 100_000
}

pub const max_millivolts = 200_000

pub table Gain | factor: Int | microvolts_per_count: Int {
  x1           | 1           | 256
  x4           | 4           | 64
  x16          | 16          | 16
  x64          | 64          | 4
  x256         | 256         | 1
}

// The voltmeter reports a voltage that's out of range as this many counts, with its sign.
pub const full_scale = 32_767
pub type Counts = Int where -full_scale <= it <= full_scale

// What the source is really giving, whichever its polarity. It measures this without the voltmeter.
pub data SourceOutput { microamps: u32, millivolts: u32 }

pub port Instrument {
  close_relay(bus: Bus, stake: Stake)
  open_relays() -> Millis  // Returns the time when they had all opened.
  source_on(current: Current, polarity: Polarity)
  source_off()
  read_source() -> SourceOutput
  read_voltmeter(gain: Gain) -> Counts
  now() readonly -> Millis
  wait_until(time: Millis)
}
