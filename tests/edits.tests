// Looking at the graph, and editing it in place.

import eagerness { Planner, Problem, Step }

// Returns the planner and the time, after a minute of traffic. The feed and the page are eager.
fn site() -> (Planner, MonotonicTime) fails Problem {
  start = Clock.monotonic()
  now = start + 1m
  var planner = Planner.new()
  planner.add_source("ann", start)
  planner.add_source("bob", start)
  planner.add_derived("feed", ["ann"], start, 10ms)
  planner.add_derived("page", ["feed"], start, 2ms)
  planner.add_source("cat", start)
  planner.add_derived("ranked", ["cat"], start, 20ms)
  planner.add_derived("top", ["ranked"], start, 5ms)
  planner.record_write("ann", now, 6)
  planner.record_write("bob", now, 60)
  planner.record_write("cat", now, 30)
  planner.record_read("page", now, 120)
  planner.apply(Step { name: "feed", to: :eager })
  planner.apply(Step { name: "page", to: :eager })
  (planner, now)
}

test "inputs come as first listed and dependents as added, with no repeats" {
  var (planner, now) = site()
  planner.add_derived("digest", ["top", "ann", "top", "bob", "ann"], now, 1ms)
  expect planner.inputs("digest") == ["top", "ann", "bob"]
  expect planner.dependents("ann") == ["feed", "digest"]
  expect planner.inputs("ann") == [] and planner.dependents("digest") == []
  expect planner.inputs("dan") fails :unknown_name("dan")
  expect planner.dependents("dan") fails :unknown_name("dan")
}
