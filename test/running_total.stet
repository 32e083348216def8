// Plans for a running total of 100,000 stages, which all share one derived input.

import eagerness { Plan, Planner }

const size = 100_000

// Each takes well under a second. A search whose time grows with the square of the size takes 150.
const time_limit = 5s

fn timed_plan(planner: Planner, now: MonotonicTime) -> Plan {
  asked = Clock.monotonic()
  plan = planner.plan(now)
  took = Clock.monotonic() - asked
  Console.print("{plan.steps.size} steps in {took}")
  if took > time_limit { panic("the plan took too long") }
  plan
}

fn main() {
  start = Clock.monotonic()
  now = start + 1m
  var planner = Planner.new()
  planner.add_source("sales", start)
  planner.add_derived("rates", ["sales"], start, compute_time: 1s)
  planner.add_derived("total 0", ["sales"], start, compute_time: 60s)
  for at in 1..=size {
    planner.add_derived("total {at}", ["total {at - 1}", "rates"], start, compute_time: 2ms)
    planner.record_update("total {at}", now, took: 100us)
  }

  planner.record_write("sales", now, 120)
  planner.record_read("total {size}", now, 60)
  plan = timed_plan(planner, now)
  if plan.steps.size != size + 2 { panic("every derived value should turn eager") }
  if (plan.saving + 500ms).seconds() != 73_903 or plan.switching_cost != 261s {
    panic("they don't save {plan.saving} for {plan.switching_cost}")
  }

  for step in plan.steps { planner.apply(step) }
  if not timed_plan(planner, now).steps.is_empty() { panic("the plan left a saving behind") }
}
