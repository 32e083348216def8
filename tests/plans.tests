// Plans for a small feed, in the situations that a user would meet.

import eagerness { Plan, Planner, Problem, Settings, Step }
import ./views { nothing, summary }

// Nothing fades noticeably, and the horizon is as long as the minute that these tests watch.
pub const steady = Settings { half_life: 100_000_000h, horizon: 1m }

// Returns the planner and the time, after watching a minute of this traffic.
pub fn watched(reads: Size, writes: Size, settings: Settings = steady) -> (Planner, MonotonicTime)
    fails Problem {
  start = Clock.monotonic()
  var planner = Planner.new(settings)
  planner.add_source("posts", start)
  planner.add_derived("ranked", ["posts"], start, compute_time: 10ms)
  planner.add_derived("feed", ["ranked"], start, compute_time: 1ms, switch_overhead: 22ms)
  planner.record_read("feed", start + 1m, reads)
  planner.record_write("posts", start + 1m, writes)
  (planner, start + 1m)
}

fn names(plan: Plan) -> List<Text> { plan.steps.map(step => step.name) }

test "an empty graph needs no change" { expect Planner.new().plan(Clock.monotonic()) == nothing }

test "values that are mostly read turn eager, inputs first" {
  (planner, now) = watched(reads: 110, writes: 10)
  expect planner.plan(now) == Plan {
    steps: [Step { name: "ranked", to: :eager }, Step { name: "feed", to: :eager }],
    saving: 1_100ms,
    switching_cost: 33ms,
  }
}

test "they turn back once writes take over, dependents first" {
  var (planner, now) = watched(reads: 110, writes: 10)
  for step in planner.plan(now).steps { planner.apply(step) }
  expect planner.plan(now) == nothing
  planner.record_write("posts", now, 200)
  expect planner.plan(now) == Plan {
    steps: [Step { name: "feed", to: :on_demand }, Step { name: "ranked", to: :on_demand }],
    saving: 1_100ms,
    switching_cost: 22ms,
  }
}

fn switched(reads: Size, writes: Size) -> List<Text> fails Problem {
  (planner, now) = watched(reads, writes)
  names(planner.plan(now))
}

// A saving has to exceed the switching cost, and not just meet it.
test switched {
  0, 0   => []
  11, 10 => []
  12, 10 => ["ranked"]
  33, 10 => ["ranked"]
  34, 10 => ["ranked", "feed"]
}

test "an input turns eager at a loss, if what needs it gains more" {
  var (planner, now) = watched(reads: 10, writes: 20)
  expect planner.plan(now) == nothing
  planner.record_compute("feed", now, took: 50ms)
  planner.record_update("feed", now, took: 1ms)
  ranked = planner.estimates(now)[0]
  expect ranked.eager_price > ranked.on_demand_price
  expect names(planner.plan(now)) == ["ranked", "feed"]
}

test "a pin holds against any saving, and so do the values that it drags along" {
  var (planner, now) = watched(reads: 1_000_000_000, writes: 0)
  _ = planner.pin("ranked", :on_demand)
  expect planner.plan(now) == nothing
  planner.unpin("ranked")
  _ = planner.pin("feed", :eager)
  planner.record_write("posts", now, 1_000_000_000_000)
  expect planner.plan(now) == nothing
}

test "a plan that a later pin contradicts is stopped at the step that would break it" {
  var (planner, now) = watched(reads: 110, writes: 10)
  plan = planner.plan(now)
  _ = planner.pin("ranked", :on_demand)
  expect planner.apply(plan.steps[0]) fails :pinned("ranked", :on_demand)
  expect planner.apply(plan.steps[1]) fails :needs_eager_input("feed", "ranked")
}

test "a value that keeps its result only turns eager to spare its readers the wait" {
  (patient, now) = watched(1_000, 100, Settings { ..steady, keeps_results: true })
  expect patient.plan(now) == nothing
  (hurried, later) =
    watched(1_000, 100, Settings { ..steady, keeps_results: true, wait_weight: 2.0 })
  expect names(hurried.plan(later)) == ["ranked", "feed"]
}

test "traffic that has faded away is no reason to switch" {
  (planner, now) = watched(1_000, 0, Settings {})
  expect names(planner.plan(now)) == ["ranked", "feed"]
  expect planner.plan(now + 24h) == nothing
  expect planner.plan(MonotonicTime.distant_future()) == nothing
}

// On demand, these would cost 2e12 seconds a day between them, which is beyond a Duration.
test "a large graph can be planned, however costly the modes that it's not in would be" {
  start = Clock.monotonic()
  now = start + 1h
  var planner = Planner.new(Settings { ..steady, horizon: 24h })
  planner.add_source("stage 0", start)
  for stage in 1..=20_000 {
    planner.add_derived("stage {stage}", ["stage {stage - 1}"], start, compute_time: 1s)
  }

  for step in planner.steps_to("stage 20000", :eager) { planner.apply(step) }
  planner.record_read("stage 20000", now, 1_200 * 3_600)
  expect planner.plan(now) == nothing

  planner.add_derived("badge", ["stage 0"], start, compute_time: 1ms)
  planner.record_read("badge", now, 100)
  expect names(planner.plan(now)) == ["badge"]
}

test "a price or a saving beyond a Duration is refused" {
  (planner, now) = watched(each(1 << 56, 110_000_000_000_000), 0)
  expect planner.plan(now) fails :too_costly
}

test "even a pinned value's price can be too costly, until that value is removed" {
  start = Clock.monotonic()
  now = start + 1m
  var planner = Planner.new()
  planner.add_source("posts", start)
  planner.add_derived("feed", ["posts"], start, 10ms)
  planner.add_derived("archive", ["posts"], start, 1h)
  _ = planner.pin("archive", :on_demand)
  planner.record_write("posts", now, 30)
  planner.record_read("feed", now, 600)
  at_first = planner.plan(now)
  expect summary(at_first) == ("feed eager", 58.998s, 0.01s)

  planner.record_read("archive", now, 1_000_000_000)
  expect planner.plan(now) fails :too_costly
  expect planner.plan(now, limit: 0) fails :too_costly
  expect planner.estimates(now) fails :too_costly

  planner.unpin("archive")
  planner.remove("archive")
  expect planner.plan(now) == at_first
}

test "switching costs that nobody has to pay may add up to more than a Duration" {
  half = 1us * (1 << 59)
  now = Clock.monotonic()
  var planner = Planner.new()
  planner.add_derived("first", [], now, compute_time: 0s, switch_overhead: half)
  planner.add_derived("second", [], now, compute_time: 0s, switch_overhead: half)
  expect planner.plan(now) == nothing
  planner.add_derived("third", [], now, compute_time: 1us)
  expect planner.plan(now) == nothing
}
