// Orders the readings so that little time is spent waiting for stakes to rest.
//
// Nothing here can make a survey unsafe. The driver waits for each rest itself, whatever the order.
import random
import ./instrument { Millis }
import ./plan { Combination }

// A forecast of the survey, in which every reading takes `duration`. If some take longer, stakes
// rest meanwhile, so there's no more waiting than was forecast.
pub data Timeline { now: Millis, rested_at: List<Millis>, rest: Millis, duration: Millis }

// These keep the work in proportion to the number of readings.
const lookahead = 4096
const annealed_readings = 600
const moves_per_reading = 2000

inline fn Timeline.start_of(self, combination: Combination) -> Millis {
  max(@now, max(@rested_at[combination.m], @rested_at[combination.n]))
}

inline fn Timeline.run(edit self, combination: Combination) {
  @now = @start_of(combination) + @duration
  @rested_at[combination.a] = @now + @rest
  @rested_at[combination.b] = @now + @rest
}

fn Timeline.after(self, order: [Combination]) -> Timeline {
  var timeline = copy self
  for combination in order { timeline.run(combination) }
  timeline
}

pub fn Timeline.waiting(self, order: [Combination]) -> Millis {
  @after(order).now - @now - order.size * @duration
}

// Returns the position of the first of the combinations that can start soonest.
fn Timeline.find_soonest(self, pending: [Combination]) -> Int {
  var soonest = 0, soonest_start = Int.max_value()
  for index, combination in pending {
    start = @start_of(combination)
    if start == @now { return index }
    if start < soonest_start { (soonest, soonest_start) = (index, start) }
  }

  soonest
}

// Keeps to the given order, but passes over a reading while its stakes are resting.
fn soonest_first(take order: List<Combination>, start: Timeline) -> List<Combination> {
  claim is_permutation(result, old order)

  var timeline = copy start
  for next in 0..order.size {
    order.swap(next, next + timeline.find_soonest(order[next..].first_items(lookahead)))
    timeline.run(order[next])
  }

  order
}

fn move_reading(edit order: [Combination], from: Int, to: Int) {
  claim is_permutation(order, old order)

  if from < to { order[from..to + 1].rotate_left(1) } else { order[to..from + 1].rotate_right(1) }
}

// Returns when the order would finish, or just some time after `limit` if it's later than that.
// `scratch` has to equal `start`, and is put back, since copying a long line's stakes would be
// slow.
fn finish_time(
  order: [Combination],
  start: Timeline,
  edit scratch: Timeline,
  limit: Millis,
) -> Millis {
  var finish = start.now, count = 0
  for combination in order {
    scratch.run(combination)
    count += 1
    finish = scratch.now + (order.size - count) * start.duration
    if finish > limit { break }
  }

  for combination in order[..count] {
    scratch.rested_at[combination.a] = start.rested_at[combination.a]
    scratch.rested_at[combination.b] = start.rested_at[combination.b]
  }

  scratch.now = start.now
  finish
}

// Simulated annealing: moves one reading at a time, and grows less willing to keep a move that adds
// waiting. The seed is fixed, so that the same survey always gets the same order.
fn anneal(given: [Combination], start: Timeline) -> List<Combination> {
  claim is_permutation(result, given)

  var best = copy given, order = copy given, scratch = copy start, rng = random.new(1)
  if order.size < 2 { return best }

  unbeatable = start.start_of(order[start.find_soonest(order)]) + order.size * start.duration
  var finish = start.after(order).now, best_finish = finish
  moves = moves_per_reading * order.size
  for step in 0..moves {
    invariant is_permutation(order, given) and is_permutation(best, given)

    if best_finish == unbeatable { break }
    temperature = F64(start.duration) / 2.0 * F64(moves - step) / F64(moves)
    allowance = (-temperature * (1.0 - rng.float()).ln()).to_int() else panic("a float is below 1")
    (from, to) = (rng.below(order.size), rng.below(order.size))
    move_reading(edit order, from, to)
    moved_finish = finish_time(order, start, edit scratch, finish + allowance)
    if moved_finish > finish + allowance {
      move_reading(edit order, to, from)
      continue
    }

    finish = moved_finish
    if finish < best_finish { (best, best_finish) = (copy order, finish) }
  }

  best
}

pub fn arrange(planned: [Combination], start: Timeline) -> List<Combination> {
  claim is_permutation(result, planned)
  claim start.waiting(result) <= start.waiting(planned)

  // A sweep along the line is ideal for dipoles, whose voltage stakes are ahead of the current.
  by_level = soonest_first(copy planned, start)
  by_position = soonest_first(planned.sorted_by(combination => combination.leftmost()), start)
  draft = if start.waiting(by_position) < start.waiting(by_level) { by_position } else { by_level }

  // Most of a draft's waiting is at its end, where there are few readings left to choose from.
  kept = draft[..max(draft.size - annealed_readings, 0)]
  order = kept + anneal(draft[kept.size..], start.after(kept))
  if start.waiting(order) <= start.waiting(planned) { order } else { copy planned }
}
