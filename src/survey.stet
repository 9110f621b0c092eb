// Runs a whole survey on the instrument: the contact tests, and then the readings.
import ./contact { Contact }
import ./instrument { Instrument, Millis }
import ./measure
import ./plan { Combination, Stake, StakeCount }
import ./rig { Rig }
import ./schedule

pub type Outcome =
  | reading(measure.Reading)
  | kept(measure.Reading)  // It wasn't tried, because an earlier run took this reading.
  | omitted(Reason)

pub type Reason =
  | bad_contact(Stake)       // It wasn't tried, because this stake can't be used.
  | tried(measure.Omission)  // Its try gave no reading.

// `started` is none for a combination that wasn't tried.
pub data Entry { combination: Combination, started: Millis?, outcome: Outcome }

pub fn Entry.reading(self) -> measure.Reading? {
  match @outcome {
    :reading(reading) | :kept(reading) => reading
    :omitted(_) => none
  }
}

// The readings that earlier runs took.
pub type Saved = Map<Combination, measure.Reading>

pub data Survey {
  contacts: List<Contact>,
  entries: List<Entry>,  // level by level, and from left to right
  finished: Millis,
  waited: Millis,             // for stakes to rest
  unordered_waiting: Millis,  // what was forecast for the plan's own order
}

// This includes the readings that were kept.
pub fn Survey.reading_count(self) -> Int { @entries.count(entry => entry.reading() is not none) }

pub fn Survey.kept_count(self) -> Int { @entries.count(entry => entry.outcome is :kept(_)) }

// Names the worst of the four, since a good stake looks bad too if it has only bad ones to be
// tested against.
fn unusable_stake(contacts: [Contact], combination: Combination) -> Stake? {
  claim if result is some(stake) {
    combination.stakes().has(stake) and not is_usable(contacts, stake)
  } else {
    are_all_usable(contacts, combination)
  }

  worst = try combination.stakes().max_by(stake => contacts[stake].rank())
  if contacts[worst].usable_ohms() is none { worst } else { none }
}

fn loop_ohms(contacts: [Contact], combination: Combination) -> Int {
  [combination.a, combination.b].sum(
    stake => contacts[stake].usable_ohms() else panic("only usable stakes are tried")
  )
}

// Takes a reading from the combination's stakes, which have to be connected already.
fn read_connected(combination: Combination, ohms: Int, tolerance: measure.Percent) -> Entry {
  claim Instrument.close_relay never called and Instrument.open_relays never called
  claim result.combination == combination and result.started is not none
  claim meets(result, tolerance)
  claim match result.outcome {
    :reading(reading) => measure.take_reading returned reading
    :omitted(:tried(omission)) => measure.take_reading failed omission
    :kept(_) | :omitted(:bad_contact(_)) => false
  }

  started = rig.now()
  outcome = Outcome.reading(measure.take_reading(ohms, tolerance)) catch omission {
    :omitted(:tried(omission))
  }

  Entry { combination, started, outcome }
}

spec fn is_usable(contacts: [Contact], stake: Stake) -> Bool {
  contacts.get(stake) is some(:good(_) | :dry(_))
}

spec fn are_all_usable(contacts: [Contact], combination: Combination) -> Bool {
  every stake in combination.stakes() { is_usable(contacts, stake) }
}

spec fn is_explained(entry: Entry, contacts: [Contact]) -> Bool {
  match entry.outcome {
    :kept(_) => entry.started is none
    :omitted(:bad_contact(stake)) => entry.started is none
      and entry.combination.stakes().has(stake)
      and not is_usable(contacts, stake)
    :reading(_) | :omitted(:tried(_)) =>
      entry.started is not none and are_all_usable(contacts, entry.combination)
  }
}

// An earlier run read the combination, at this tolerance or a tighter one.
spec fn is_settled(combination: Combination, saved: Saved, tolerance: Int) -> Bool {
  saved.get(combination) is some(reading) and reading.tolerance <= tolerance
}

spec fn is_kept_if_settled(entry: Entry, saved: Saved, tolerance: Int) -> Bool {
  if entry.outcome is :kept(reading) {
    is_settled(entry.combination, saved, tolerance) and saved.get(entry.combination) == reading
  } else {
    not is_settled(entry.combination, saved, tolerance)
  }
}

spec fn is_due(
  combination: Combination,
  saved: Saved,
  tolerance: Int,
  contacts: [Contact],
) -> Bool {
  not is_settled(combination, saved, tolerance) and are_all_usable(contacts, combination)
}

spec fn meets(entry: Entry, tolerance: Int) -> Bool {
  if entry.outcome is :reading(reading) | :kept(reading) { reading.tolerance <= tolerance }
}

spec fn was_read(entry: Entry) -> Bool {
  any read_connected(_, _, _) returned tried { tried == entry }
}

spec fn times_listed(entries: [Entry], combination: Combination) -> Int {
  entries.count(entry => entry.combination == combination)
}

pub fn run(
  stakes: StakeCount,
  planned: [Combination],
  saved: Saved,
  rest: Millis,
  tolerance: measure.Percent,
) -> Survey {
  // No stake is ever on two buses, so none is on both the source and the voltmeter.
  claim before Instrument.close_relay(_, stake) { rig.is_disconnected(stake) }

  // No relay switches under current, and nor does the source's polarity.
  claim before Instrument.close_relay(_, _) { rig.is_source_off() }
  claim before Instrument.open_relays() { rig.is_source_off() }
  claim before Instrument.source_on(_, _) { rig.is_source_off() }

  // A stake that carried current rests before it measures.
  claim before Instrument.close_relay(bus, stake) {
    if bus is :m | :n { rig.has_rested(stake, rest) }
  }

  // The line is safe to touch afterward.
  claim rig.is_source_off() and rig.are_relays_open()

  // Every planned combination appears exactly once.
  claim every combination: Combination {
    times_listed(result.entries, combination) == planned.count_of(combination)
  }

  // The table goes level by level, and from left to right.
  claim every i in 0..result.entries.size {
    every j in 0..i {
      not plan.comes_before(result.entries[i].combination, result.entries[j].combination)
    }
  }

  // Every reading is held to the tolerance that was asked for.
  claim before measure.take_reading(_, allowed) { allowed == tolerance }

  // No reading in the results is looser than that, whichever run took it.
  claim every entry in result.entries { meets(entry, tolerance) }

  // A saved reading is kept, just as it was, if and only if it's tight enough. It isn't measured
  // again.
  claim every entry in result.entries { is_kept_if_settled(entry, saved, tolerance) }
  claim before read_connected(combination, _, _) { not is_settled(combination, saved, tolerance) }

  // Of the rest, a combination is left untried if and only if one of its stakes can't be used. Any
  // other has the outcome of its own try.
  claim every entry in result.entries { is_explained(entry, result.contacts) }
  claim every entry in result.entries { entry.started is none or was_read(entry) }

  // A try is made with just its own four stakes connected, each to its own bus.
  claim before read_connected(combination, _, _) { rig.is_connected(combination) }

  // The waiting to compare with is forecast for the combinations that are tried, in the plan's
  // order.
  claim any schedule.Timeline.waiting(start, tried) returned waiting {
    waiting == result.unordered_waiting
      and tried == planned.filter(one => is_due(one, saved, tolerance, result.contacts))
      and start.rest == rest
  }

  var driver = Rig(stakes, rest)
  contacts = contact.test_all(edit driver)

  var entries = List<Entry>(), usable = List<Combination>()
  for at, combination in planned {
    invariant every any_one: Combination {
      times_listed(entries, any_one) + usable.count_of(any_one) == planned[..at].count_of(any_one)
    }

    invariant every entry in entries { entry.started is none and is_explained(entry, contacts) }
    invariant every entry in entries {
      meets(entry, tolerance) and is_kept_if_settled(entry, saved, tolerance)
    }

    invariant usable == planned[..at].filter(one => is_due(one, saved, tolerance, contacts))

    if saved.get(combination) is some(reading) and reading.tolerance <= tolerance {
      entries.push(Entry { combination, started: none, outcome: :kept(reading) })
    } else if unusable_stake(contacts, combination) is some(stake) {
      entries.push(Entry { combination, started: none, outcome: :omitted(:bad_contact(stake)) })
    } else {
      usable.push(combination)
    }
  }

  forecast = schedule.Timeline {
    now: rig.now(),
    rested_at: driver.rested_at,
    rest,
    duration: measure.quickest_millis,
  }

  order = schedule.arrange(usable, forecast)

  prove every one in order { is_due(one, saved, tolerance, contacts) }
  var waited = 0
  for at, combination in order {
    invariant driver.knows_every_rest() and rig.is_source_off() and rig.are_relays_open()
    invariant every any_one: Combination {
      times_listed(entries, any_one) + order[at..].count_of(any_one) == planned.count_of(any_one)
    }

    invariant every entry in entries { is_explained(entry, contacts) }
    invariant every entry in entries {
      meets(entry, tolerance) and is_kept_if_settled(entry, saved, tolerance)
    }

    invariant every entry in entries { entry.started is none or was_read(entry) }

    waited += driver.connect(combination)
    entries.push(read_connected(combination, loop_ohms(contacts, combination), tolerance))
    driver.disconnect(combination)
  }

  entries.sort_by(entry => entry.combination.table_key())
  Survey {
    contacts,
    entries,
    finished: rig.now(),
    waited,
    unordered_waiting: forecast.waiting(usable),
  }
}
