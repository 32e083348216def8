// Which values the warm-up holds, and which it lets a plan or an edit switch.

import eagerness { Planner, Problem, Step }
import random
import ./edits
import ./limits
import ./plans
import ./samples
import ./views { eager, nothing, on_demand, summary }

test "a new value that nothing depends on is held until it has warmed up" {
  var (planner, now) = plans.watched(reads: 0, writes: 0)
  planner.add_derived("digest", ["posts"], now, compute_time: 1ms)
  planner.record_read("digest", now, 1_000)
  expect planner.plan(now + 1m - 1us) == nothing
  expect planner.plan(now + 1m).steps == [eager("digest")]
}

test "a new value is held if all that depend on it are new too, even under a limit" {
  (planner, now) = limits.watched(time: 30s)
  expect planner.plan(now, limit: 1) == nothing
}

test "a new value that's eager also holds those that it would have to switch with" {
  start = Clock.monotonic()
  now = start + 1m
  var planner = Planner.new(plans.steady)
  planner.add_source("posts", start)
  planner.add_derived("ranked", ["posts"], start, compute_time: 10ms)
  planner.add_derived("feed", ["ranked"], now, compute_time: 1ms)
  planner.apply(Step { name: "ranked", to: :eager })
  planner.apply(Step { name: "feed", to: :eager })
  planner.record_write("posts", now, 1_000)
  expect planner.plan(now + 1m - 1us) == nothing
  expect planner.plan(now + 1m).steps == [on_demand("feed"), on_demand("ranked")]
}

test "an edit switches a value that's warming up, and leaves every warm-up as it was" {
  var (planner, now) = edits.site()
  planner.add_derived("digest", ["bob"], now, 1h)
  expect planner.set_inputs("feed", ["digest"]) == [eager("digest")]
  expect planner.set_inputs("feed", ["ann"]) == []
  expect planner.set_inputs("top", ["ann"]) == []
  planner.record_read("top", now, 120)
  expect planner.plan(now).steps == [eager("top")]
  expect planner.plan(now + 1m).steps == [on_demand("digest"), eager("top")]
}

fn with_top(start: MonotonicTime) -> Planner fails Problem {
  var planner = Planner.new()
  planner.add_source("posts", start)
  planner.add_derived("top", ["posts"], start, 200ms, switch_overhead: 1s)
  planner
}

fn sign_up(edit planner: Planner, name: Str, now: MonotonicTime) fails Problem {
  planner.add_source(name, now)
  planner.add_derived("{name}'s best", [name], now, 1ms, switch_overhead: 10s)
  _ = planner.set_inputs("top", planner.inputs("top") + ["{name}'s best"])
}

test "a new input doesn't hold a value that has warmed up, but a new dependent is still held" {
  start = Clock.monotonic()
  now = start + 2m
  var planner = with_top(start)
  sign_up(edit planner, "ann", start + 90s)
  planner.record_write("posts", now, 2)
  planner.record_read("top", now, 1_200)
  expect summary(planner.plan(now)) == ("ann's best eager, top eager", 1_289.383s, 11.201s)

  planner.add_derived("page", ["top"], start + 90s, 50ms, switch_overhead: 1s)
  planner.record_read("page", now, 600)
  expect summary(planner.plan(now)) == ("ann's best eager, top eager", 2_537.662s, 11.201s)
}

test "a value that has warmed up frees its new inputs even if it's pinned on demand" {
  start = Clock.monotonic()
  now = start + 2m
  var planner = Planner.new()
  planner.add_source("posts", start)
  planner.add_derived("top", ["posts"], start, 200ms)
  _ = planner.pin("top", :on_demand)
  planner.add_source("ann", start + 90s)
  planner.add_derived("best", ["ann"], start + 90s, 10ms)
  planner.add_derived("picks", ["best"], start + 90s, 20ms)
  planner.add_derived("badge", ["best"], start + 90s, 50ms)
  planner.record_write("ann", now, 6)
  for name in ["top", "badge"] { planner.record_read(name, now, 600) }
  expect planner.plan(now) == nothing

  // Nothing that has warmed up depends on the badge, so it's still held.
  _ = planner.set_inputs("top", ["posts", "picks"])
  expect summary(planner.plan(now)) == ("best eager, picks eager", 156.623s, 0.03s)
}

test "a new input that's eager is held until it has warmed up" {
  start = Clock.monotonic()
  var planner = with_top(start)
  sign_up(edit planner, "ann", start + 90s)
  planner.apply(Step { name: "ann's best", to: :eager })
  planner.record_write("ann", start + 2m, 9_000)
  expect summary(planner.plan(start + 2m)) == ("", 0s, 0s)
  expect summary(planner.plan(start + 150s)) == ("ann's best on_demand", 89.982s, 10s)
}

test "a summary turns eager though someone signs up every 30 seconds" {
  var now = Clock.monotonic(), planner = with_top(now)
  for user in 0..2 {
    now += 30s
    sign_up(edit planner, "user {user}", now)
    planner.record_write("posts", now)
    planner.record_read("top", now, 300)
    for step in planner.plan(now).steps { planner.apply(step) }
  }

  expect planner.mode("top") == :eager
}

// This doesn't use the rule. The warm-up is there to protect new values, and not to stall old ones.
test "a value that has warmed up turns eager if that saves enough, however new its inputs are" (
  seed: Int,
) {
  var rng = random.new(seed)
  start = Clock.monotonic()
  now = start + 1m
  var planner = samples.any_planner(edit rng, rng.below(40), start, 1m)
  inputs = planner.estimates(now).map(estimate => estimate.name).filter(_ => rng.chance(0.2))
  planner.add_derived("top", inputs, start, compute_time: 1h)
  planner.record_update("top", now, 1ms)
  planner.record_read("top", now, 600)
  is_possible = planner.steps_to("top", :eager) succeeds
  expect planner.plan(now).steps.has(Step { name: "top", to: :eager }) == is_possible
}
