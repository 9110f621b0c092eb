import ./measure
import ./plan
import ./survey { Outcome }

// Makes a survey with stakes 1 m apart, from a resistivity for each combination or none.
fn survey_with(array: plan.Array, stakes: Int, levels: Int, values: fn(Int) -> F64?) -> Survey {
  var entries = List<Entry>()
  for index, combination in plan.combinations(array, stakes, levels) {
    outcome: Outcome = if values(index) is some(value) {
      micro_ohms = in_micro_ohms(value / combination.geometric_factor(1.0))
      :reading(measure.Reading { micro_ohms, current: :ma1, gain: :x1, cycles: 3, tolerance: 2 })
    } else {
      :omitted(:tried(:unsteady))
    }

    entries.push(Entry { combination, started: 0, outcome })
  }

  contacts =
    List.filled_by(stakes, stake => if stake == 2 { Contact.dry(9000) } else { Contact.good(1) })
  Survey { contacts, entries, finished: 0, waited: 0, unordered_waiting: 0 }
}

fn in_micro_ohms(ohms: F64) -> Int { (ohms * 1.0e6).round().to_int() else panic("it's finite") }

test "each cell is under the middle of its stakes, and has its value's shade" {
  values: List<F64?> = [100.0, 300.0, 500.0, 1000.0, 3200.0, none, 199.0]
  expect draw(survey_with(:wenner, 8, 8, index => values[index]), 1.0) == """
        stake  1       5
        depth  | | W | | | | |
       0.52 m    ··░░▒▒▓▓██
       1.04 m       xx··

    Ohm-m:  ·· 200.0 ░░ 400.0 ▒▒ 800.0 ▓▓ 1600 ██   xx omitted

    """
}

test "noise in uniform ground isn't drawn as a wall" {
  picture = draw(survey_with(:wenner, 12, 8, index => 100.0 + F64(index % 5)), 1.0)
  expect picture.count("··") == 18 + 1
}

type Stakes = Int where 4 <= it <= 120

test "every combination has one cell, and every line fits 80 columns" (
  array: plan.Array,
  stakes: Stakes,
) {
  done = survey_with(array, stakes, 30, index => if index % 3 == 1 { none } else { 50.0 })
  rows =
    draw(done, 1.0).lines().filter(line => line.contains(" m ")).map(line => copy line).join("\n")
  expect rows.count("·") == 2 * done.reading_count()
  expect rows.count("x") == 2 * (done.entries.size - done.reading_count())
  expect draw(done, 1.0).lines().all(line => line.char_count() <= 80)
}

// A depth of 10,000 m once pushed its row a column to the right of its stakes.
test "the deepest rows stay under their stakes, however far apart those are" {
  done = survey_with(:wenner, 70, 22, _ => 50.0)
  (near, far) = (draw(done, 1.0), draw(done, 1000.0))
  expect far.lines().map(line => line.find_bytes("·"))
    == near.lines().map(line => line.find_bytes("·"))
  expect far.contains("\n9861.44 m ") and far.contains("\n  10.4 km ")
}

expect draw(survey_with(:dipole, 6, 8, _ => none), 1.0) == "There are no readings to draw.\n"
