import ./plan

fn fresh(stakes: Int, rest_seconds: Int) -> Timeline {
  Timeline { now: 0, rested_at: List.filled(stakes, 0), rest: rest_seconds * 1000, duration: 3550 }
}

// A plain version of the forecast, which looks back at every earlier reading.
fn plain_waiting(order: [Combination], rest: Int, duration: Int) -> Int {
  var ends = List<Int>(), waited = 0
  for combination in order {
    ready = ends.last() else 0
    var start = ready
    for earlier, end in ends {
      sources = [order[earlier].a, order[earlier].b]
      if sources.has(combination.m) or sources.has(combination.n) { start = max(start, end + rest) }
    }

    waited += start - ready
    ends.push(start + duration)
  }

  waited
}

test "the forecasts match a plain version" (array: plan.Array, seed: u16, rest: u8) {
  var order = plan.combinations(array, 12, 8), rng = random.new(seed)
  rng.shuffle(edit order)
  start = fresh(12, rest)
  expected = plain_waiting(order, Int(rest) * 1000, 3550)
  expect start.waiting(order) == expected

  var scratch = copy start
  finish = expected + order.size * 3550
  expect finish_time(order, start, edit scratch, finish) == finish and scratch == start
  expect finish_time(order, start, edit scratch, finish / 2) > finish / 2 and scratch == start
}

// Tries every order of the readings from `next` on.
fn least_waiting(edit order: [Combination], next: Int, rest: Int) -> Int {
  if next == order.size { return plain_waiting(order, rest, 3550) }
  var least = Int.max_value()
  for other in next..order.size {
    order.swap(next, other)
    least = min(least, least_waiting(edit order, next + 1, rest))
    order.swap(next, other)
  }

  least
}

test "a short line gets the best order that there is" {
  (array, stakes) =
    each((plan.Array.wenner, 7), (plan.Array.wenner, 8), (plan.Array.schlumberger, 7))
  rest = each(5, 30, 300)
  var planned = plan.combinations(array, stakes, 8)
  start = fresh(stakes, rest)
  waited = start.waiting(arrange(planned, start))
  expect waited == least_waiting(edit planned, 0, rest * 1000)
}

test "dipoles never wait, however long the rest" {
  start = fresh(20, 3600)
  expect start.waiting(arrange(plan.combinations(:dipole, each(4, 9, 20), 8), start)) == 0
}

test "an ordinary line doesn't wait, where the plan's order would for 20 minutes" {
  planned = plan.combinations(each(plan.Array.wenner, plan.Array.schlumberger), 32, 8)
  start = fresh(32, 30)
  expect start.waiting(planned) > 20 * 60_000
  expect start.waiting(arrange(planned, start)) == 0
}

test "a line that's too long to anneal whole keeps every reading" {
  planned = plan.combinations(:wenner, 120, 8)
  start = fresh(120, 30)
  order = arrange(planned, start)
  expect planned.size > annealed_readings and start.waiting(order) == 0
  expect order.sorted_by(it => (it.level, it.a)) == planned
}

expect arrange([], fresh(4, 30)).is_empty()

test "a trial order leaves no trace, even if each stake began with a rest of its own" {
  start = Timeline { ..fresh(12, 30), rested_at: List.filled_by(12, stake => 1000 * stake) }
  order = plan.combinations(each(plan.Array.all), 12, 8)
  var scratch = copy start
  expect finish_time(order, start, edit scratch, Int.max_value()) == start.after(order).now
  expect scratch == start
}

test "two readings change places if that saves a rest" {
  (first, second) = (
    Combination { level: 1, a: 0, m: 1, n: 2, b: 3 },
    Combination { level: 1, a: 4, m: 3, n: 5, b: 6 },
  )
  expect anneal([first, second], fresh(7, 30)) == [second, first]
}
