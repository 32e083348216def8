// Reporting traffic, and the rates and prices that come of it.

import eagerness { Planner, Problem, Settings }
import ./views { rates }

// Nothing fades noticeably with these settings, so a rate is a count divided by the time.
const steady = Settings { half_life: 1_000_000h, horizon: 1_000s }

// The page needs both lists, which both need the posts.
fn diamond(now: MonotonicTime) -> Planner fails Problem {
  var planner = Planner.new(steady)
  planner.add_source("posts", now)
  planner.add_source("likes", now)
  planner.add_derived("newest", ["posts"], now, compute_time: 2ms)
  planner.add_derived("best", ["posts", "likes"], now, compute_time: 5ms, switch_overhead: 1s)
  planner.add_derived("page", ["newest", "best"], now, compute_time: 1ms)
  planner
}

test "writes are carried to dependents and reads to inputs, once each" {
  start = Clock.monotonic()
  now = start + 100s
  var planner = diamond(start)
  planner.record_write("posts", now, count: 100)
  planner.record_write("likes", now, count: 2_000)
  planner.record_read("page", now, count: 400)
  planner.record_read("best", now, count: 300)
  planner.record_read("posts", now, count: 9_999)
  expect rates(planner, now) == ["newest 4.000 1.000", "best 7.000 21.000", "page 4.000 21.000"]
}

test "prices follow the times that are reported" {
  start = Clock.monotonic()
  now = start + 100s
  var planner = diamond(start)
  planner.record_write("likes", now)
  planner.record_read("page", now, count: 3)
  planner.record_compute("best", now, took: 10ms)
  planner.record_compute("best", now, took: 30ms)
  planner.record_update("best", now, took: 1ms)
  best = planner.estimates(now)[1]
  expect (best.eager_price, best.on_demand_price, best.switching_cost) == (10ms, 600ms, 1_020ms)
}

test "a report changes one measurement of the value that it names" {
  start = Clock.monotonic()
  now = start + 100s
  var planner = diamond(start)
  planner.record_write("posts", now, count: 100)
  planner.record_read("page", now, count: 400)
  planner.record_update("newest", now, took: 2ms)
  var expected = planner.estimates(now)

  planner.record_update("newest", now, took: 4ms)
  expected[0].eager_price = 3s
  expect planner.estimates(now) == expected

  planner.record_compute("newest", now, took: 3ms)
  expected[0].on_demand_price = 12s
  expected[0].switching_cost = 3ms
  expect planner.estimates(now) == expected

  planner.record_read("newest", now, count: 400)
  expected[0].reads_per_second *= 2.0
  expected[0].on_demand_price = 24s
  expect planner.estimates(now) == expected
}

test "a report from before a value was added makes the time since then count as watched" {
  start = Clock.monotonic()
  now = start + 11m
  var planner = Planner.new()
  planner.add_source("posts", start + 10m)
  planner.add_derived("feed", ["posts"], start + 10m, 10ms)
  planner.record_read("feed", now, 600)
  expect rates(planner, now) == ["feed 10.351 0.000"]
  planner.record_read("feed", start, 600)
  expect rates(planner, now) == ["feed 1.905 0.000"]
}

test "a report about the wrong kind of value, or an unknown one, is refused" {
  now = Clock.monotonic()
  var planner = diamond(now)
  expect planner.record_read("pgae", now) fails :unknown_name("pgae")
  expect planner.record_write("page", now) fails :not_a_source("page")
  expect planner.record_compute("posts", now, 1ms) fails :not_derived("posts")
  expect planner.record_update("posts", now, 1ms) fails :not_derived("posts")
}
