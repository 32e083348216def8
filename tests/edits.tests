// Looking at the graph, and editing it in place.

import eagerness { Planner, Problem, Step }
import ./views { eager, on_demand, rates }

// Returns the planner and the time, after a minute of traffic. The feed and the page are eager.
pub fn site() -> (Planner, MonotonicTime) fails Problem {
  start = Clock.monotonic()
  now = start + 1m
  var planner = Planner.new()
  planner.add_source("ann", start)
  planner.add_source("bob", start)
  planner.add_derived("feed", ["ann"], start, 10ms)
  planner.add_derived("page", ["feed"], start, 2ms)
  planner.add_source("cat", start)
  planner.add_derived("ranked", ["cat"], start, 20ms)
  planner.add_derived("top", ["ranked"], start, 5ms)
  planner.record_write("ann", now, 6)
  planner.record_write("bob", now, 60)
  planner.record_write("cat", now, 30)
  planner.record_read("page", now, 120)
  planner.apply(Step { name: "feed", to: :eager })
  planner.apply(Step { name: "page", to: :eager })
  (planner, now)
}

// All that can be seen of the site, apart from its pins.
fn view(planner: Planner, now: MonotonicTime) -> Text fails Problem {
  names = ["ann", "bob", "feed", "page", "cat", "ranked", "top"]
  edges = names.map(name => (planner.inputs(name), planner.dependents(name)))
  "{edges} {planner.estimates(now)}"
}

test "inputs come as first listed and dependents as added, with no repeats" {
  var (planner, now) = site()
  planner.add_derived("digest", ["top", "ann", "top", "bob", "ann"], now, 1ms)
  expect planner.inputs("digest") == ["top", "ann", "bob"]
  expect planner.dependents("ann") == ["feed", "digest"]
  expect planner.inputs("ann") == [] and planner.dependents("digest") == []
  expect planner.inputs("dan") fails :unknown_name("dan")
  expect planner.dependents("dan") fails :unknown_name("dan")
}

test "past reports travel by the new inputs alone" {
  var (planner, now) = site()
  expect rates(planner, now)[..2] == ["feed 2.070 0.104", "page 2.070 0.104"]
  expect planner.set_inputs("feed", ["bob", "ann", "bob"]) == []
  expect planner.inputs("feed") == ["bob", "ann"]
  expect rates(planner, now)[..2] == ["feed 2.070 1.139", "page 2.070 1.139"]
  expect planner.set_inputs("feed", ["bob"]) == []
  expect rates(planner, now)[..2] == ["feed 2.070 1.035", "page 2.070 1.035"]
  expect planner.dependents("ann") == []
  expect planner.set_inputs("feed", []) == []
  expect rates(planner, now)[..2] == ["feed 2.070 0.000", "page 2.070 0.000"]
}

test "all that an eager value will depend on turns eager, as shown beforehand" {
  var (planner, now) = site()
  before = view(planner, now)
  expect planner.steps_to_set_inputs("feed", ["ann", "top"]) == [eager("ranked"), eager("top")]
  expect view(planner, now) == before
  expect planner.set_inputs("feed", ["ann", "top"]) == [eager("ranked"), eager("top")]
  expect planner.mode("ranked") == :eager and planner.mode("top") == :eager
  expected: List<Text> = [
    "feed 2.070 0.621", "page 2.070 0.621", "ranked 2.070 0.518", "top 2.070 0.518",
  ]
  expect rates(planner, now) == expected
  expect planner.set_inputs("page", ["ranked", "feed"]) == []
  expect rates(planner, now) == expected
  expect planner.dependents("ranked") == ["page", "top"]
}

test "an input that's dropped stays eager until a plan says otherwise" {
  var (planner, now) = site()
  _ = planner.set_inputs("feed", ["ann", "top"])
  expect planner.set_inputs("feed", ["ann"]) == []
  expect planner.mode("ranked") == :eager and planner.mode("top") == :eager
  expect rates(planner, now)[2..] == ["ranked 0.000 0.518", "top 0.000 0.518"]
  plan = planner.plan(now)
  expect plan.steps == [on_demand("top"), on_demand("ranked")]
  expect plan.saving.float_seconds().to_fixed(3) == "7.763"
}

test "the value goes on demand if a pin forbids the other way, and is refused if pins forbid both" {
  var (planner, now) = site()
  _ = planner.pin("ranked", :on_demand)
  _ = planner.pin("page", :eager)
  before = view(planner, now)
  expect planner.steps_to_set_inputs("feed", ["ann", "top"]) fails :pinned("page", :eager)
  expect planner.set_inputs("feed", ["ann", "top"]) fails :pinned("page", :eager)
  expect view(planner, now) == before
  planner.unpin("page")
  expect planner.set_inputs("feed", ["ann", "top"]) == [on_demand("page"), on_demand("feed")]
  expect planner.plan(now).steps == []
}

test "an edit is refused for an unknown name, then for a source, then for a loop, then for pins" {
  var (planner, now) = site()
  _ = planner.set_inputs("feed", ["ann", "top"])
  planner.add_derived("draft", [], now, 1ms)
  _ = planner.pin("draft", :on_demand)
  _ = planner.pin("page", :eager)
  before = view(planner, now)
  expect planner.set_inputs("ranked", ["cat", "page"]) fails :depends_on_itself([
    "ranked", "page", "feed", "top",
  ])
  expect planner.set_inputs("feed", ["feed"]) fails :depends_on_itself(["feed"])
  expect planner.set_inputs("feed", ["draft", "feed"]) fails :depends_on_itself(["feed"])
  expect planner.set_inputs("feed", ["feed", "dan"]) fails :unknown_name("dan")
  expect planner.set_inputs("eve", ["dan"]) fails :unknown_name("eve")
  expect planner.set_inputs("ann", ["dan"]) fails :unknown_name("dan")
  expect planner.set_inputs("ann", []) fails :not_derived("ann")
  expect planner.set_inputs("ann", ["feed"]) fails :not_derived("ann")
  expect view(planner, now) == before
}

test "a value is removed unless it's an input or is pinned, and its reads stop counting" {
  var (planner, now) = site()
  _ = planner.pin("page", :eager)
  before = view(planner, now)
  expect planner.remove("dan") fails :unknown_name("dan")
  expect planner.remove("ann") fails :still_an_input("ann", "feed")
  expect planner.remove("feed") fails :still_an_input("feed", "page")
  expect planner.remove("page") fails :pinned("page", :eager)
  expect view(planner, now) == before
  planner.remove("bob")
  expect planner.record_write("bob", now) fails :unknown_name("bob")
  planner.unpin("page")
  planner.remove("page")
  expect planner.mode("feed") == :eager and rates(planner, now)[0] == "feed 0.000 0.104"
  plan = planner.plan(now)
  expect plan.steps == [on_demand("feed")]
  expect plan.saving.float_seconds().to_fixed(3) == "0.621"
  expect planner.apply(eager("page")) fails :unknown_name("page")
}

test "every call treats a removed name as unknown" {
  var (planner, now) = site()
  planner.remove("top")

  // What's left of a removed value has an empty name.
  name = each("top", "")
  expect planner.mode(name) is none
  expect planner.remove(name) fails :unknown_name(name)
  expect planner.inputs(name) fails :unknown_name(name)
  expect planner.dependents(name) fails :unknown_name(name)
  expect planner.record_read(name, now) fails :unknown_name(name)
  expect planner.record_compute(name, now, 1ms) fails :unknown_name(name)
  expect planner.record_update(name, now, 1ms) fails :unknown_name(name)
  expect planner.pin(name, :eager) fails :unknown_name(name)
  expect planner.unpin(name) fails :unknown_name(name)
  expect planner.steps_to(name, :eager) fails :unknown_name(name)
  expect planner.set_inputs(name, []) fails :unknown_name(name)
  expect planner.set_inputs("feed", [name]) fails :unknown_name(name)
  expect planner.add_derived("digest", [name], now, 1ms) fails :unknown_name(name)
}

test "a name that's added again is a wholly new value" {
  var (planner, now) = site()
  planner.remove("page")
  planner.add_derived("page", ["feed"], now, 2ms)
  expect planner.mode("page") == :on_demand and rates(planner, now).last() == "page 0.000 0.104"
  planner.record_read("page", now, 120)
  expect planner.plan(now).steps == []
  plan = planner.plan(now + 1m)
  expect plan.steps == [eager("page")] and plan.switching_cost == 2ms
  expect plan.saving.float_seconds().to_fixed(3) == "2.258"
}

test "a step of an old plan applies to whichever value has its name, if it's safe" {
  start = Clock.monotonic()
  now = start + 1m
  var planner = Planner.new()
  planner.add_source("posts", start)
  planner.add_derived("feed", ["posts"], start, 10ms)
  planner.record_write("posts", now, 30)
  planner.record_read("feed", now, 600)
  steps = planner.plan(now).steps
  expect steps == [eager("feed")]

  planner.remove("feed")
  expect planner.apply(steps[0]) fails :unknown_name("feed")
  planner.add_derived("feed", ["posts"], start, 10ms)
  planner.apply(steps[0])
  expect planner.mode("feed") == :eager

  planner.remove("feed")
  planner.add_derived("ranked", ["posts"], start, 10ms)
  planner.add_derived("feed", ["ranked"], start, 10ms)
  expect planner.apply(steps[0]) fails :needs_eager_input("feed", "ranked")
}

test "a refused removal names the earliest dependent, even before a pin" {
  var (planner, now) = site()
  planner.remove("bob")
  planner.add_derived("digest", ["ranked"], now, 1ms)
  _ = planner.set_inputs("page", ["ranked"])
  _ = planner.pin("ranked", :eager)
  expect planner.dependents("ranked") == ["page", "top", "digest"]
  expect planner.remove("ranked") fails :still_an_input("ranked", "page")
}

test "the README's follow and removal" {
  now = Clock.monotonic()
  var planner = Planner.new()
  planner.add_source("posts", now)
  planner.add_derived("feed", ["posts"], now, compute_time: 2ms)
  expect planner.pin("feed", :eager) == [eager("feed")]

  planner.add_source("ann", now)
  planner.add_derived("ann's best", ["ann"], now, compute_time: 5ms)
  expect planner.set_inputs("feed", planner.inputs("feed") + ["ann's best"])
    == [eager("ann's best")]

  for follower in planner.dependents("ann's best") {
    rest = planner.inputs(follower).filter(input => input != "ann's best")
    expect planner.set_inputs(follower, rest) == []
  }

  planner.remove("ann's best")
  planner.remove("ann")
  expect planner.inputs("feed") == ["posts"] and planner.mode("ann") is none
}
