import ./measure { Omission }

const first = Combination { level: 1, a: 0, m: 1, n: 2, b: 3 }

fn survey_with(entries: [Entry]) -> Survey {
  Survey {
    contacts: [:good(1), :loose, :too_dry(60_000), :good(1)],
    entries: copy entries,
    finished: 0,
    waited: 0,
    unordered_waiting: 0,
  }
}

test "each outcome has its row" {
  reading = Reading {
    micro_ohms: 15_915_400,
    current: :ua200,
    gain: :x256,
    cycles: 4,
    tolerance: 7,
  }

  var entries: List<Entry> = [
    Entry { combination: first, started: 65_000, outcome: :reading(reading) },
    Entry { combination: first, started: none, outcome: :bad_contact(1) },
    Entry { combination: first, started: none, outcome: :bad_contact(2) },
  ]
  for omission in Omission.all {
    entries.push(Entry { combination: first, started: 0, outcome: :omitted(omission) })
  }

  expect text(survey_with(entries), 1.0) == """
    spacing,level,a,b,m,n,tolerance,ma,gain,cycles,ohms,ohm_m,omitted
    1,1,1,4,2,3,7,0.2,256,4,15.915400,100.0,
    1,1,1,4,2,3,,,,,,,stake 2 passed no current
    1,1,1,4,2,3,,,,,,,stake 3 is too dry
    1,1,1,4,2,3,,,,,,,the source couldn't hold its current
    1,1,1,4,2,3,,,,,,,the voltage was too high for the meter
    1,1,1,4,2,3,,,,,,,the signal was too weak
    1,1,1,4,2,3,,,,,,,the voltage had the wrong sign
    1,1,1,4,2,3,,,,,,,no agreement in 12 cycles

    """
}
