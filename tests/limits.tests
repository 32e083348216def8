// Plans with a limit on their steps, for a page that's built from a feed of ranked posts.

import eagerness { Limit, Planner, Problem }
import ./views { eager, nothing, summary }

// Returns the planner and the time, after watching this traffic.
pub fn watched(
  reads: Size = 600,
  writes: Size = 30,
  time: Duration = 1m,
) -> (Planner, MonotonicTime) fails Problem {
  start = Clock.monotonic()
  var planner = Planner.new()
  planner.add_source("posts", start)
  planner.add_derived("ranked", ["posts"], start, compute_time: 10ms, switch_overhead: 1s)
  planner.add_derived("feed", ["ranked"], start, compute_time: 2ms, switch_overhead: 1s)
  planner.add_derived("page", ["feed"], start, compute_time: 5ms, switch_overhead: 1s)
  planner.record_write("posts", start + time, writes)
  planner.record_read("page", start + time, reads)
  (planner, start + time)
}

fn planned(limit: Limit?) -> (Text, Duration, Duration) fails Problem {
  (planner, now) = watched()
  summary(planner.plan(now, limit))
}

test planned {
  none            => ("ranked eager, feed eager, page eager", 100.297s, 3.017s)
  Int.max_value() => ("ranked eager, feed eager, page eager", 100.297s, 3.017s)
  10              => ("ranked eager, feed eager, page eager", 100.297s, 3.017s)
  3               => ("ranked eager, feed eager, page eager", 100.297s, 3.017s)
  2               => ("ranked eager, feed eager", 70.798s, 2.012s)
  1               => ("ranked eager", 58.998s, 1.010s)
  0               => ("", 0s, 0s)
}

test "a limit is for one request, which changes nothing" {
  (planner, now) = watched()
  for limit in [2, 1, 0] { expect planner.plan(now, limit).steps.size == limit }
  expect ["ranked", "feed", "page"].all(name => planner.mode(name) == :on_demand)
  expect summary(planner.plan(now)) == ("ranked eager, feed eager, page eager", 100.297s, 3.017s)
}

test "the next plan takes up where one was cut short" {
  var (planner, now) = watched()
  for step in planner.plan(now, limit: 2).steps { planner.apply(step) }
  rest = planner.plan(now, limit: 2)
  expect summary(rest) == ("page eager", 29.499s, 1.005s)
  for step in rest.steps { planner.apply(step) }
  expect planner.plan(now, limit: 2) == nothing
}

test "on the way back, the first steps are those of dependents" {
  var (planner, now) = watched(reads: 30, writes: 600)
  for step in planner.steps_to("page", :eager) { planner.apply(step) }
  expect summary(planner.plan(now, limit: 1)) == ("page on_demand", 29.499s, 1s)
  expect summary(planner.plan(now, limit: 2)) == ("page on_demand, feed on_demand", 41.299s, 2s)
}

test "a pin still returns all its steps" {
  var (planner, now) = watched()
  _ = planner.pin("ranked", :eager)
  expect summary(planner.plan(now, limit: 1)) == ("feed eager", 11.800s, 1.002s)
  expect planner.pin("page", :eager) == [eager("feed"), eager("page")]
}

test "first steps that would lose aren't proposed without the one that pays for them" {
  var (planner, now) = watched()
  planner.record_update("ranked", now, took: 250ms)
  expect summary(planner.plan(now)) == ("ranked eager, feed eager, page eager", 25.773s, 3.017s)
  expect planner.plan(now, limit: each(1, 2)) == nothing
  expect planner.plan(now, limit: 3) == planner.plan(now)
}

test "the steps before such a loss are still proposed" {
  var (planner, now) = watched()
  planner.record_update("feed", now, took: 250ms)
  planner.record_compute("page", now, took: 50ms)
  expect summary(planner.plan(now)) == ("ranked eager, feed eager, page eager", 288.781s, 3.062s)
  expect summary(planner.plan(now, limit: 2)) == ("ranked eager", 58.998s, 1.010s)
}

test "a limit doesn't skip the best step's losing inputs to reach a step that would pay alone" {
  start = Clock.monotonic()
  now = start + 1m
  tables = ["north", "south", "west"]
  var planner = Planner.new()
  planner.add_source("sales", start)
  for name in tables {
    planner.add_derived(name, ["sales"], start, 1ms, switch_overhead: 1s)
  }

  planner.add_derived("report", tables, start, 200ms, switch_overhead: 1s)
  planner.add_derived("badge", ["sales"], start, 10ms, switch_overhead: 1s)
  planner.record_write("sales", now, 10)
  for name in ["report", "badge"] { planner.record_read(name, now, 60) }

  first = "north eager, south eager, west eager, report eager"
  expect summary(planner.plan(now)) == ("{first}, badge eager", 110.234s, 5.213s)
  expect planner.plan(now, limit: each(1, 2, 3)) == nothing
  expect summary(planner.plan(now, limit: 4)) == (first, 105.058s, 4.203s)
}

// With the fewer reads, each price fits in a Duration, and so does the first step's saving.
test "any limit fails if the full plan would" {
  reads = each(1 << 56, 10_000_000_000_000)
  (planner, now) = watched(reads)
  expect planner.plan(now) fails :too_costly
  expect planner.plan(now, limit: each(0, 1, 3)) fails :too_costly
}
