type FewStakes = Int where 4 <= it <= 11
type FewLevels = Int where 1 <= it <= 12

// The textbook's definitions, in terms of the gaps between stakes.
fn is_laid_out(array: Array, level: Int, a: Int, b: Int, m: Int, n: Int) -> Bool {
  match array {
    :wenner => m - a == level and n - m == level and b - n == level
    :schlumberger => m - a == level and n - m == 1 and b - n == level
    :dipole => a - b == 1 and m - a == level and n - m == 1
  }
}

test "the plan is every choice of four stakes with the array's layout" (
  array: Array,
  stakes: FewStakes,
  levels: FewLevels,
) {
  var expected = List<[Int; 5]>()
  for level in 1..=levels {
    for choice in 0..stakes.pow(4) {
      (a, b) = (choice / stakes.pow(3), choice / stakes.pow(2) % stakes)
      (m, n) = (choice / stakes % stakes, choice % stakes)
      if is_laid_out(array, level, a, b, m, n) { expected.push([level, a, b, m, n]) }
    }
  }

  planned = combinations(array, stakes, levels)
  expect planned.map(it => [Int(it.level), Int(it.a), Int(it.b), Int(it.m), Int(it.n)]) == expected
}

test "the longest line reaches its last stake" {
  expect combinations(each(Array.all), 65_536, 1).last()?.rightmost() == 65_535
}

test "a position is found just where the longest line's plan has one" {
  array = each(Array.all)
  found = [-1, 0, 1, 2, 3].flat_map(
    level => List
      .filled_by(65_540, at => at - 2)
      .filter_map(left => position(array, 2, level, left))
  )
  expect found == combinations(array, 65_536, 2)
}

test "the deepest position spans the longest line" {
  (array, deepest) =
    each((Array.wenner, 21_845), (Array.schlumberger, 32_767), (Array.dipole, 65_533))
  huge = Int.max_value()
  expect position(array, huge, deepest, 0)?.rightmost() == 65_535
  for (level, left) in [(deepest, 1), (deepest + 1, 0), (huge, 0), (1, huge)] {
    expect position(array, huge, level, left) is none
  }
}

test "levels that don't fit are left out" {
  expect combinations(each(Array.all), 4, Int.max_value()).size == 1
}

test "factors and depths match the published tables" {
  (array, level, factor, depth) = each(
    (Array.wenner, 1, 6.2832, 0.519),
    (Array.wenner, 4, 25.133, 2.076),
    (Array.schlumberger, 2, 18.850, 0.925),
    (Array.schlumberger, 6, 131.95, 2.478),
    (Array.dipole, 1, 18.850, 0.416),
    (Array.dipole, 6, 1055.6, 1.730),
  )
  planned = combinations(array, 20, level)
  deepest = planned[planned.size - 1]
  expect (deepest.geometric_factor(2.0) / (2.0 * factor) - 1.0).abs() < 0.0001
  expect (deepest.median_depth(2.0) / 2.0 - depth).abs() < 0.001
}
