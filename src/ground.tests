import ./plan
import ./site { Wall }

fn resistivity(field: Site, combination: Combination) -> F64 {
  ohms(field, combination) * combination.geometric_factor(field.spacing)
}

fn deepest(array: plan.Array, level: plan.Level) -> Combination {
  plan.combinations(array, 32, level).last() else panic("32 stakes have room for an array")
}

test "uniform ground follows Wenner's formula" {
  field = Site { stakes: 32, spacing: 0.5, soil_resistivity: 100.0 }
  expect (ohms(field, deepest(:wenner, 4)) - 100.0 / (2.0 * pi * 2.0)).abs() < 1.0e-9
}

// A wall of 400 ohm-m that fills all the ground below `top`, in soil of 100.
fn bedrock(top: F64) -> Site {
  Site {
    stakes: 32,
    walls: [Wall { left: -1.0e4, right: 1.0e4, top, bottom: 1.0e4, resistivity: 400.0 }],
  }
}

test "a wall that fills the ground is read as uniform ground" {
  combination = deepest(each(plan.Array.all), each(1, 3, 8))
  expect (resistivity(bedrock(0.0), combination) / 400.0 - 1.0).abs() < 0.02
}

// The median depth comes from a closed formula, so this checks the integration against it.
test "half of the signal comes from below the median depth" {
  combination = deepest(each(plan.Array.all), each(1, 3, 8))
  field = bedrock(combination.median_depth(0.5))
  expect (resistivity(field, combination) / 200.0 - 1.0).abs() < 0.02
}

test "the current pair and the voltage pair can change places" {
  field = Site {
    stakes: 32,
    walls: [Wall { left: 12.0, right: 13.0, top: 0.2, bottom: 1.0, resistivity: 2000.0 }],
  }

  normal = deepest(each(plan.Array.all), 3)
  swapped = Combination { ..normal, a: normal.m, b: normal.n, m: normal.a, n: normal.b }
  expect (ohms(field, swapped) / ohms(field, normal) - 1.0).abs() < 1.0e-9
}

test "a wall shows under the array, and not from far away" {
  field = Site {
    stakes: 32,
    walls: [Wall { left: 13.5, right: 14.5, top: 0.2, bottom: 1.0, resistivity: 2000.0 }],
  }

  expect resistivity(field, deepest(:wenner, 2)) > 200.0
  expect (resistivity(field, plan.combinations(:wenner, 32, 1)[0]) - 100.0).abs() < 0.1
}

test "the most extreme walls give a finite answer" {
  wall = Wall {
    left: -1.0e8,
    right: each(0.0, 1.0e8),
    top: 0.0,
    bottom: each(1.0e-300, 0.001, 1.0e8),
    resistivity: each(0.01, 1.0e9),
  }

  field = Site { stakes: 32, spacing: each(0.01, 1000.0), walls: [wall] }
  expect 0.0 < ohms(field, plan.combinations(:wenner, 32, 1)[0]) < F64.infinity()
}
