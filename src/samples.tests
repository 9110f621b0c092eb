// Values that several modules' tests start from.
import ./measure { Omission, Reading }
import ./plan { Combination }
import ./survey { Entry, Survey }

// Wenner's first position, on stakes 1 to 4.
pub const first_position = Combination { level: 1, a: 0, m: 1, n: 2, b: 3 }

// A stake's contact in each kind of soil. Over 5 kΩ needs watering, and over 50 kΩ can't be used.
pub table Soil | ohms: F64 {
  watered      | 800.0
  damp         | 4400.0
  slightly_dry | 8000.0
  dry          | 30_000.0
  very_dry     | 45_000.0
  parched      | 500_000.0
  dust         | 1.0e7
  loose        | F64.infinity()
}

// A survey of four stakes, of which the second is loose and the third is too dry.
pub fn patchy_survey(entries: [Entry]) -> Survey {
  Survey {
    contacts: [:good(1), :loose, :too_dry(60_000), :good(1)],
    entries: copy entries,
    finished: 0,
    waited: 0,
    unordered_waiting: 0,
  }
}

// Has an entry for each outcome, all of them in the first position.
pub fn survey_of_each_outcome() -> Survey {
  combination = first_position
  reading = Reading {
    micro_ohms: 15_915_400,
    current: :ua200,
    gain: :x256,
    cycles: 4,
    tolerance: 7,
  }

  var entries: List<Entry> = [
    Entry { combination, started: 65_000, outcome: :reading(reading) },
    Entry { combination, started: none, outcome: :kept(reading) },
    Entry { combination, started: none, outcome: :omitted(:bad_contact(1)) },
    Entry { combination, started: none, outcome: :omitted(:bad_contact(2)) },
  ]
  for omission in Omission.all {
    entries.push(Entry { combination, started: 0, outcome: :omitted(:tried(omission)) })
  }

  patchy_survey(entries)
}
