// Plans for graphs of 100,000 values in several shapes, with traffic on all of them.

import eagerness { Plan, Planner }
import random
import ./timing { Totals, check, check_totals, timed }

const size = 100_000

type Shape = feeds | tangle | layers | chain | hub

// A value with no inputs is a source.
fn inputs(shape: Shape, value: Size, edit rng: random.Rng) -> List<Int> {
  match shape {
    :feeds => if value < size / 2 { [] } else { List.filled_by(6, _ => rng.below(size / 2)) }
    :tangle => if value < size / 10 { [] } else { List.filled_by(3, _ => rng.below(value)) }
    :layers => if value < 1_000 {
      []
    } else {
      List.filled_by(3, _ => value.round_down(1_000) - 1 - rng.below(1_000))
    }
    :chain => if value == 0 { [] } else { [value - 1] }
    :hub => if value == 0 {
      []
    } else if value < size - 1 {
      [0]
    } else {
      List.filled_by(value, at => at)
    }
  }
}

fn busy_planner(shape: Shape, start: MonotonicTime, now: MonotonicTime) -> Planner {
  var planner = Planner.new(), rng = random.new(1)
  for value in 0..size {
    name = "value {value}"
    names = inputs(shape, value, edit rng).map(input => "value {input}")
    if names.is_empty() {
      planner.add_source(name, start)
      planner.record_write(name, now, if shape is :chain | :hub { size } else { rng.below(20) })
    } else {
      planner.add_derived(name, names, start, rng.below(9_000) * 1us, 1ms)
      planner.record_update(name, now, rng.below(9_000) * 1us)
      planner.record_read(name, now, rng.below(if shape is :chain { 5 } else { 200 }))
    }
  }

  planner
}

// A limit that leaves out only the last step has the most to add up.
fn check_limit(planner: Planner, now: MonotonicTime, full: Plan) {
  limit = full.steps.size - 1
  plan = timed("  with a limit of {limit}", () => planner.plan(now, limit)).answer
  check(plan.steps.size <= limit, "there are more steps than the limit")
  check(plan.steps == full.steps[..plan.steps.size], "these aren't the first steps")
  check(plan.saving > plan.switching_cost, "the first steps of this plan pay")
}

fn plan_first_hundred_feeds() {
  start = Clock.monotonic()
  now = start + 1m
  var planner = Planner.new()
  for feed in 0..size / 2 {
    planner.add_source("posts {feed}", start)
    planner.add_derived("feed {feed}", ["posts {feed}"], start, 10ms, switch_overhead: 1s)
    planner.record_write("posts {feed}", now, 30)
    planner.record_read("feed {feed}", now, 600)
  }

  full = timed("equal feeds", () => planner.plan(now)).answer
  check(full.steps.size == 50_000, "every feed should turn eager")
  plan = timed("  with a limit of 100", () => planner.plan(now, limit: 100)).answer
  check(plan.steps == full.steps[..100], "these aren't the first steps")
  check_totals(plan, Totals {
    steps: 100,
    saving: 5_899.829s,
    switching_cost: 101s,
    precision: 1ms,
  })
}

fn main() {
  plan_first_hundred_feeds()
  for shape in Shape.all {
    start = Clock.monotonic()
    now = start + 10m
    var planner = timed("building {shape.name}", () => busy_planner(shape, start, now)).answer
    plan = timed(shape.name, () => planner.plan(now)).answer
    check(plan.saving > plan.switching_cost, "this traffic calls for a change")
    check_limit(planner, now, plan)
    for step in plan.steps { planner.apply(step) }
    check(planner.plan(now).steps.is_empty(), "the plan left a saving behind")
  }
}
