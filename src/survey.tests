import ./ground
import ./simulator { Simulator }
import ./site { Site, Wall }

type FewStakes = Int where 4 <= it <= 12
type Seconds = Int where 0 <= it <= 120

table Soil | ohms: F64 {
  damp     | 700.0
  dry      | 30_000.0
  dust     | 900_000.0
  loose    | F64.infinity()
}

fn survey_of(field: Site, planned: [Combination], rest: Millis) -> Survey {
  with Instrument = Simulator(field, rest) { run(field.stakes, planned, rest, 2) }
}

// The simulator panics if a safety rule is broken.
test "every combination is accounted for, whatever the stakes are like" (
  stakes: FewStakes,
  array: plan.Array,
  rest: Seconds,
  odd_stakes: List<(u8, Soil)>,
  is_noisy: Bool,
) {
  var field = Site { stakes, noise_microvolts: if is_noisy { 5000.0 } else { 20.0 } }
  for (stake, soil) in odd_stakes.first_items(3) {
    field.contact_ohms[u16(Int(stake) % stakes)] = soil.ohms
  }

  planned = plan.combinations(array, stakes, 8)
  survey = survey_of(field, planned, rest * 1000)
  expect survey.entries.map(entry => entry.combination) == planned

  // If only one stake touches the soil, no circuit closes, so no test can tell which one it is.
  is_alone = field.contact_ohms.count((_, ohms) => ohms == Soil.loose.ohms) == stakes - 1
  expect not is_alone or survey.contacts.all(contact => contact == :loose)

  for entry in survey.entries {
    bad = entry.combination.stakes()
      .filter(stake => (field.contact_ohms.get(stake) else 0.0) > 50_000.0)
    match entry.outcome {
      :bad_contact(stake) => expect (bad.has(stake) or is_alone) and entry.started is none
      :reading(_) => expect bad.is_empty()
      :omitted(_) =>
        expect bad.is_empty() and (is_noisy or rest < 30 or field.contact_ohms.size > 0)
    }
  }
}

test "an omission isn't blamed on a good stake that has only bad ones beside it" {
  contact_ohms =
    Map.of_pairs([(u16(1), Soil.loose.ohms), (u16(2), Soil.loose.ohms), (u16(3), Soil.dust.ohms)])
  survey = survey_of(Site { stakes: 4, contact_ohms }, plan.combinations(:wenner, 4, 8), 0)
  expect survey.entries[0].outcome is :bad_contact(1 | 2)
}

test "one good stake alone passes no current" {
  contact_ohms = Map.of([u16(1), 2, 3], stake => (stake, Soil.loose.ohms))
  survey = survey_of(Site { stakes: 4, contact_ohms }, plan.combinations(:wenner, 4, 8), 0)
  expect survey.contacts.all(contact => contact == :loose)
  expect survey.entries[0].outcome is :bad_contact(_)
}

test "the readings match the ground" {
  wall = Wall { left: 3.0, right: 4.0, top: 0.3, bottom: 1.2, resistivity: 1500.0 }
  field = Site { stakes: 14, walls: [wall], contact_ohms: Map.of_pairs([(u16(5), 20_000.0)]) }
  for entry in survey_of(field, plan.combinations(each(plan.Array.all), 14, 4), 30_000).entries {
    expect entry.outcome is :reading(reading)
      and (F64(reading.micro_ohms) / 1.0e6 / ground.ohms(field, entry.combination) - 1.0).abs()
        < 0.01
  }
}

test "an ordinary survey only waits once, after its contact tests" {
  survey = survey_of(Site { stakes: 32 }, plan.combinations(each(plan.Array.all), 32, 8), 30_000)
  expect survey.reading_count() == survey.entries.size and survey.waited < 30_000
}
