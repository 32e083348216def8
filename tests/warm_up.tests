// Which values the warm-up holds, when new ones keep arriving.

import eagerness { Planner, Problem, Step }
import random
import ./samples
import ./views { summary }

fn with_top(start: MonotonicTime) -> Planner fails Problem {
  var planner = Planner.new()
  planner.add_source("posts", start)
  planner.add_derived("top", ["posts"], start, 200ms, switch_overhead: 1s)
  planner
}

fn sign_up(edit planner: Planner, name: Str, now: MonotonicTime) fails Problem {
  planner.add_source(name, now)
  planner.add_derived("{name}'s best", [name], now, 1ms, switch_overhead: 10s)
  _ = planner.set_inputs("top", planner.inputs("top") + ["{name}'s best"])
}

test "a new input doesn't hold a value that has warmed up, but a new dependent is still held" {
  start = Clock.monotonic()
  now = start + 2m
  var planner = with_top(start)
  sign_up(edit planner, "ann", start + 90s)
  planner.record_write("posts", now, 2)
  planner.record_read("top", now, 1_200)
  expect summary(planner.plan(now)) == ("ann's best eager, top eager", 1_289.383s, 11.201s)

  planner.add_derived("page", ["top"], start + 90s, 50ms, switch_overhead: 1s)
  planner.record_read("page", now, 600)
  expect summary(planner.plan(now)) == ("ann's best eager, top eager", 2_537.662s, 11.201s)
}

test "a new input that's eager is held until it has warmed up" {
  start = Clock.monotonic()
  var planner = with_top(start)
  sign_up(edit planner, "ann", start + 90s)
  planner.apply(Step { name: "ann's best", to: :eager })
  planner.record_write("ann", start + 2m, 9_000)
  expect summary(planner.plan(start + 2m)) == ("", 0s, 0s)
  expect summary(planner.plan(start + 150s)) == ("ann's best on_demand", 89.982s, 10s)
}

test "a summary turns eager though someone signs up every 30 seconds" {
  var now = Clock.monotonic(), planner = with_top(now)
  for user in 0..2 {
    now += 30s
    sign_up(edit planner, "user {user}", now)
    planner.record_write("posts", now)
    planner.record_read("top", now, 300)
    for step in planner.plan(now).steps { planner.apply(step) }
  }

  expect planner.mode("top") == :eager
}

// This doesn't use the rule. The warm-up is there to protect new values, and not to stall old ones.
test "a value that has warmed up turns eager if that saves enough, however new its inputs are" (
  seed: Int,
) {
  var rng = random.new(seed)
  start = Clock.monotonic()
  now = start + 1m
  var planner = samples.any_planner(edit rng, rng.below(40), start, 1m)
  inputs = planner.estimates(now).map(estimate => estimate.name).filter(_ => rng.chance(0.2))
  planner.add_derived("top", inputs, start, compute_time: 1h)
  planner.record_update("top", now, 1ms)
  planner.record_read("top", now, 600)
  is_possible = planner.steps_to("top", :eager) succeeds
  expect planner.plan(now).steps.has(Step { name: "top", to: :eager }) == is_possible
}
