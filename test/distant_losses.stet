// Plans for long, narrow graphs of 100,000 values, in which savings have to be weighed against
// losses that are far away. In each, the losses are a little greater, so the right plan is empty.

import eagerness { Planner, Settings }
import ./timing { check, timed }

const size = 100_000

// Each takes under a second. A search whose time grows with the square of the size takes over 25.
const time_limit = 10s

type Shape = alternating_chain | zigzag | ladder

fn inputs(shape: Shape, value: Size) -> List<Int> {
  all: List<Int> = match shape {
    :alternating_chain => [value - 1]
    :zigzag => if value % 2 == 0 { [] } else { [value - 1, value - 3] }
    :ladder => if value % 2 == 0 { [value - 2] } else { [value - 1, value - 2] }
  }

  all.filter(input => input >= 0)
}

fn is_read(shape: Shape, value: Size) -> Bool {
  if shape == :zigzag { value % 2 == 1 } else { value == size - 1 }
}

// How much the value would save by turning eager, if nothing else had to.
fn saving(shape: Shape, value: Size) -> Duration {
  match shape {
    :alternating_chain | :zigzag => if value == 0 {
      -10s
    } else if value % 2 == 0 {
      -1s
    } else {
      1s + 1us
    }
    :ladder => (2 * value - size) * 1us
  }
}

// Over the horizon, each value changes once, and one that would save is needed twice. One of those
// computations goes to pay for its switch.
fn busy_planner(shape: Shape, start: MonotonicTime, now: MonotonicTime) -> Planner {
  var planner = Planner.new(Settings { half_life: 100_000_000h, horizon: now - start })
  planner.add_source("events", start)
  planner.record_write("events", now)
  for value in 0..size {
    name = "value {value}"
    names = inputs(shape, value).map(input => "value {input}") + ["events"]
    planner.add_derived(name, names, start, compute_time: max(saving(shape, value), 0s))
    planner.record_update(name, now, max(-saving(shape, value), 0s))
    if is_read(shape, value) { planner.record_read(name, now, 2) }
  }

  planner
}

fn main() {
  for shape in Shape.all {
    start = Clock.monotonic()
    planner = busy_planner(shape, start, start + 1m)
    plan = timed(shape.name, () => planner.plan(start + 1m), time_limit).answer
    check(plan.steps.is_empty(), "no change would pay")
  }
}
