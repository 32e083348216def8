// Plans for a running total of 100,000 stages, which all share one derived input.

import eagerness { Planner }
import ./timing { Totals, check, check_totals, timed }

const size = 100_000

// Each takes well under a second. A search whose time grows with the square of the size takes 150.
const time_limit = 5s

fn main() {
  start = Clock.monotonic()
  now = start + 1m
  var planner = Planner.new()
  planner.add_source("sales", start)
  planner.add_derived("rates", ["sales"], start, compute_time: 1s)
  planner.add_derived("total 0", ["sales"], start, compute_time: 60s)
  for at in 1..=size {
    planner.add_derived("total {at}", ["total {at - 1}", "rates"], start, compute_time: 2ms)
    planner.record_update("total {at}", now, took: 100us)
  }

  planner.record_write("sales", now, 120)
  planner.record_read("total {size}", now, 60)
  plan = timed("the first plan", () => planner.plan(now), time_limit).answer

  // Every derived value turns eager.
  check_totals(plan, Totals { steps: size + 2, saving: 73_903s, switching_cost: 261s })

  for step in plan.steps { planner.apply(step) }
  next = timed("the next plan", () => planner.plan(now), time_limit).answer
  check(next.steps.is_empty(), "the plan left a saving behind")
}
