import ./simulator { Simulator }
import ./site { Site }

with Instrument = Simulator(Site { stakes: 8 }, 30_000)

fn read_once(edit rig: Rig, combination: Combination) -> Millis {
  waited = rig.connect(combination)
  _ = pulse(:ma1, :forward, :x1)
  rig.disconnect(combination)
  waited
}

test "it waits only for voltage stakes that carried current" {
  var rig = Rig(8, 30_000)
  expect read_once(edit rig, Combination { level: 1, a: 0, m: 1, n: 2, b: 3 }) == 0

  // Stake 3 carries current again, and stake 2 measures again, with no rest.
  expect read_once(edit rig, Combination { level: 1, a: 3, m: 2, n: 5, b: 6 }) == 0
  expect read_once(edit rig, Combination { level: 1, a: 1, m: 2, n: 3, b: 4 }) == 30_000
}

test "every stake in a contact test has to rest" {
  var rig = Rig(8, 30_000)
  expect rig.test_contact(0, 2, 3) == SourceOutput { microamps: 1000, millivolts: 1500 }
  (m, waited) = each((u16(0), 30_000), (u16(1), 0), (u16(2), 30_000), (u16(3), 30_000), (u16(4), 0))
  expect read_once(edit rig, Combination { level: 1, a: 5, m, n: 6, b: 7 }) == waited
}

type OneOfEight = Int where 0 <= it < 8

type Job =
  | contact(OneOfEight, OneOfEight, OneOfEight)
  | reading(OneOfEight, OneOfEight, OneOfEight, OneOfEight)

// The simulator panics if a rule is broken.
test "any jobs in any order are safe" (jobs: List<Job>) {
  var rig = Rig(8, 30_000)
  for job in jobs {
    match job {
      :contact(stake, first, last) => _ = rig.test_contact(u16(stake), u16(first), u16(last))
      :reading(i, j, k, l) => {
        var free: List<Stake> = [0, 1, 2, 3, 4, 5, 6, 7]
        (a, b) = (free.remove(i), free.remove(j % 7))
        (m, n) = (free.remove(k % 6), free.remove(l % 5))
        _ = read_once(edit rig, Combination { level: 1, a, b, m, n })
      }
    }
  }
}
