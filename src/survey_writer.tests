import ./instrument { Current, Gain }
import ./samples { patchy_survey }
import ./survey_reader { Setup, parse }

test "each outcome has its row" {
  expect text(samples.survey_of_each_outcome(), Contents {}, 1.0) == """
    spacing,level,a,b,m,n,tolerance,ma,gain,cycles,ohms,ohm_m,omitted
    1,1,1,4,2,3,7,0.2,256,4,15.915400,100.0,
    1,1,1,4,2,3,7,0.2,256,4,15.915400,100.0,
    1,1,1,4,2,3,,,,,,,stake 2 passed no current
    1,1,1,4,2,3,,,,,,,stake 3 is too dry
    1,1,1,4,2,3,,,,,,,the source couldn't hold its current
    1,1,1,4,2,3,,,,,,,the voltage was too high for the meter
    1,1,1,4,2,3,,,,,,,the signal was too weak
    1,1,1,4,2,3,,,,,,,the voltage had the wrong sign
    1,1,1,4,2,3,,,,,,,no agreement in 12 cycles

    """
}

type MicroOhms = Int where 1 <= it <= 100_000_000_000
type Cycles = Int where 3 <= it <= 12
type Spacing = F64 where 0.01 <= it <= 1000.0

test "any reading comes back just as it was saved" (
  micro_ohms: MicroOhms,
  current: Current,
  gain: Gain,
  cycles: Cycles,
  tolerance: measure.Percent,
  spacing: Spacing,
) {
  reading = Reading { micro_ohms, current, gain, cycles, tolerance }
  planned = plan.combinations(:wenner, 5, 8)
  done = patchy_survey([
    Entry { combination: planned[0], started: none, outcome: :omitted(:bad_contact(1)) },
    Entry { combination: planned[1], started: 0, outcome: :reading(reading) },
  ])
  setup = Setup { array: :wenner, stakes: 5, levels: 8, spacing }
  expect parse(text(done, Contents {}, spacing), setup)
    == Contents { saved: Map.of_pairs([(planned[1], reading)]) }
}
