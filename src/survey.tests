import ./ground
import ./samples { Soil }
import ./simulator { Simulator }
import ./site { Site, Wall }

type FewStakes = Int where 4 <= it <= 12
type Seconds = Int where 0 <= it <= 120

// These are far from the limit of 50 kΩ, so a test that reads high is still on the same side of it.
type ClearCutSoil = Soil where it is :watered | :dry | :parched | :loose

fn survey_of(field: Site, planned: [Combination], rest: Millis, saved: Saved = Map()) -> Survey {
  with Instrument = Simulator(field, rest) { run(field.stakes, planned, saved, rest, 2) }
}

// The simulator panics if a safety rule is broken.
test "every combination is accounted for, whatever the stakes are like" (
  stakes: FewStakes,
  array: plan.Array,
  rest: Seconds,
  odd_stakes: List<(u8, ClearCutSoil)>,
  is_noisy: Bool,
) {
  var field = Site { stakes, noise_microvolts: if is_noisy { 5000.0 } else { 20.0 } }
  for (stake, soil) in odd_stakes.first_items(3) {
    field.contact_ohms[u16(Int(stake) % stakes)] = soil.ohms
  }

  planned = plan.combinations(array, stakes, 8)
  survey = survey_of(field, planned, rest * 1000)
  expect survey.entries.map(entry => entry.combination) == planned

  // If only one stake touches the soil, no circuit closes, so no test can tell which one it is.
  is_alone = field.contact_ohms.count((_, ohms) => ohms == Soil.loose.ohms) == stakes - 1
  expect not is_alone or survey.contacts.all(contact => contact == :loose)

  for entry in survey.entries {
    bad = entry.combination.stakes()
      .filter(stake => (field.contact_ohms.get(stake) else 0.0) > 50_000.0)
    match entry.outcome {
      :omitted(:bad_contact(stake)) => expect (bad.has(stake) or is_alone) and entry.started is none
      :reading(_) => expect bad.is_empty()
      :kept(_) => panic("nothing was saved")
      :omitted(:tried(_)) =>
        expect bad.is_empty() and (is_noisy or rest < 30 or field.contact_ohms.size > 0)
    }
  }
}

test "an omission isn't blamed on a good stake that has only bad ones beside it" {
  contact_ohms = Map.of_pairs([
    (u16(1), Soil.loose.ohms),
    (u16(2), Soil.loose.ohms),
    (u16(3), Soil.parched.ohms),
  ])
  survey = survey_of(Site { stakes: 4, contact_ohms }, plan.combinations(:wenner, 4, 8), 0)
  expect survey.entries[0].outcome is :omitted(:bad_contact(1 | 2))
}

test "one good stake alone passes no current" {
  contact_ohms = Map.of([u16(1), 2, 3], stake => (stake, Soil.loose.ohms))
  survey = survey_of(Site { stakes: 4, contact_ohms }, plan.combinations(:wenner, 4, 8), 0)
  expect survey.contacts.all(contact => contact == :loose)
  expect survey.entries[0].outcome is :omitted(:bad_contact(_))
}

test "the readings match the ground" {
  wall = Wall { left: 3.0, right: 4.0, top: 0.3, bottom: 1.2, resistivity: 1500.0 }
  field = Site { stakes: 14, walls: [wall], contact_ohms: Map.of_pairs([(u16(5), 20_000.0)]) }
  for entry in survey_of(field, plan.combinations(each(plan.Array.all), 14, 4), 30_000).entries {
    expect entry.outcome is :reading(reading)
      and (F64(reading.micro_ohms) / 1.0e6 / ground.ohms(field, entry.combination) - 1.0).abs()
        < 0.01
  }
}

test "an ordinary survey only waits once, after its contact tests" {
  survey = survey_of(Site { stakes: 32 }, plan.combinations(each(plan.Array.all), 32, 8), 30_000)
  expect survey.reading_count() == survey.entries.size and survey.waited < 30_000
}

// Stakes 3 and 9 can't be used, so some combinations aren't tried.
const patchy = Site {
  stakes: 12,
  contact_ohms: Map.of_pairs([
    (u16(2), Soil.parched.ohms),
    (u16(5), Soil.dry.ohms),
    (u16(8), Soil.loose.ohms),
  ]),
}

test "the waiting is all the time that no relay or pulse took"
    with Instrument = Simulator(patchy, 45_000) {
  survey = run(12, plan.combinations(each(plan.Array.all), 12, 8), Map(), 45_000, 2)
  relay_moves = Instrument.close_relay.calls.size + Instrument.open_relays.calls.size
  expect survey.finished == Instrument.now()
  expect survey.waited == survey.finished - 10 * relay_moves - 250 * Instrument.source_on.calls.size
}

// Really takes the readings in the table's order, and returns how long that waits.
fn waiting_in_table_order(done: Survey, field: Site, rest: Millis) -> Millis {
  with Instrument = Simulator(field, rest) {
    var driver = Rig(field.stakes, rest), waited = 0
    contacts = contact.test_all(edit driver)
    for entry in done.entries {
      if entry.started is none { continue }
      waited += driver.connect(entry.combination)
      _ = measure.take_reading(loop_ohms(contacts, entry.combination), 2)
      driver.disconnect(entry.combination)
    }

    waited
  }
}

fn earlier_reading(tolerance: measure.Percent) -> measure.Reading {
  measure.Reading { micro_ohms: 7, current: :ma1, gain: :x16, cycles: 9, tolerance }
}

test "the forecast for the table's order is what that order really waits" {
  (field, rest) = (each(Site { stakes: 12 }, patchy), each(30_000, 120_000))
  planned = plan.combinations(each(plan.Array.all), 12, 8)
  saved = Map.of(planned[..each(0, 5)], combination => (combination, earlier_reading(2)))
  survey = survey_of(field, planned, rest, saved)
  expect survey.unordered_waiting == waiting_in_table_order(survey, field, rest)
  expect survey.waited <= survey.unordered_waiting
}

test "a saved reading is kept if it's tight enough, even if its stake is now loose" {
  planned = plan.combinations(:wenner, 7, 1)
  tolerance = each(1, 2, 3)
  saved = Map.of([planned[0], planned[2]], combination => (combination, earlier_reading(tolerance)))
  field = Site { stakes: 7, contact_ohms: Map.of_pairs([(u16(0), Soil.loose.ohms)]) }
  outcomes = survey_of(field, planned, 30_000, saved).entries.map(entry => entry.outcome)
  expect outcomes[1] is :reading(_) and outcomes[3] is :reading(_)
  if tolerance <= 2 {
    expect outcomes[0] == :kept(earlier_reading(tolerance)) and outcomes[2] == outcomes[0]
  } else {
    expect outcomes[0] == :omitted(:bad_contact(0))
    expect outcomes[2] is :reading(measure.Reading { tolerance: 2, cycles: 3, .. })
  }
}

test "with every reading kept, only the contacts are tested"
    with Instrument = Simulator(patchy, 45_000) {
  planned = plan.combinations(:wenner, 12, 8)
  survey = run(12, planned, Map.of(planned, one => (one, earlier_reading(2))), 45_000, 2)
  expect survey.kept_count() == planned.size and survey.contacts[8] == :loose
  expect Instrument.read_voltmeter never called
  expect survey.waited == 0 and survey.unordered_waiting == 0
}
