// Which steps of a plan or a pin come first, and so which ones a limit keeps.

import eagerness { Limit, Plan, Planner, Problem, Step }
import random
import ./samples
import ./views { eager, on_demand, summary }

// Each table loses by turning eager, and its report gains far more. All the tables are added first.
fn plan_for_tables(limit: Limit?, has_rates: Bool = false) -> Plan fails Problem {
  start = Clock.monotonic()
  now = start + 1m
  var planner = Planner.new()
  for at in 1..=500 { planner.add_source("source {at}", start) }
  for at in 1..=500 {
    planner.add_derived("table {at}", ["source {at}"], start, 1ms, 1s)
  }

  if has_rates {
    planner.add_source("market", start)
    planner.add_derived("rates", ["market"], start, 1ms, 1s)
  }

  for at in 1..=500 {
    var inputs: List<Text> = ["table {at}"]
    if has_rates { inputs.push("rates") }
    planner.add_derived("report {at}", inputs, start, 200ms, 1s)
    planner.record_write("source {at}", now, 10)
    planner.record_read("report {at}", now, 60)
  }

  planner.plan(now, limit)
}

// The number of steps, the saving and the switching cost.
fn totals_for_tables(limit: Limit?) -> (Size, Duration, Duration) fails Problem {
  plan = plan_for_tables(limit)
  (_, saving, switching_cost) = summary(plan)
  (plan.steps.size, saving, switching_cost)
}

test totals_for_tables {
  none => (1_000, 52_011.650s, 1_100.5s)
  100  => (100, 5_201.165s, 110.05s)
  3    => (3, 104.541s, 3.202s)
  2    => (2, 104.023s, 2.201s)
  1    => (0, 0s, 0s)
}

test "a step that loses comes just before the one that pays for it" {
  expected = List
    .filled_by(500, at => [eager("table {at + 1}"), eager("report {at + 1}")])
    .flat_map(pair => pair)
  expect plan_for_tables(none).steps == expected
  expect plan_for_tables(100).steps == expected[..100]
}

test "the steps that one waits for go by gain too, and not as its inputs are listed" {
  steps = "rates eager, table 1 eager, report 1 eager, table 2 eager, report 2 eager"
  expect summary(plan_for_tables(5, has_rates: true)) == (steps, 518.564s, 5.403s)
}

test "small steps don't keep a large one waiting" {
  start = Clock.monotonic()
  now = start + 1m
  var planner = Planner.new()
  for at in 1..=500 {
    planner.add_source("posts {at}", start)
    planner.add_derived("feed {at}", ["posts {at}"], start, 10ms)
    planner.record_write("posts {at}", now, 20)
    planner.record_read("feed {at}", now, 30)
  }

  planner.add_source("sales", start)
  planner.add_derived("report", ["sales"], start, 1s)
  planner.record_write("sales", now, 1)
  planner.record_read("report", now, 600)

  expect summary(planner.plan(now, limit: 1)) == ("report eager", 6_199.996s, 1s)
  feeds = List.filled_by(99, at => "feed {at + 1} eager").join(", ")
  expect summary(planner.plan(now, limit: 100)) == ("report eager, {feeds}", 6_302.466s, 1.99s)
}

test "steps to eager and to on demand go in one order" {
  start = Clock.monotonic()
  now = start + 1m
  var planner = Planner.new()
  planner.add_source("logs", start)
  planner.add_source("posts", start)
  planner.add_derived("index", ["logs"], start, 100ms, 1s)
  planner.add_derived("search", ["index"], start, 2ms, 1s)
  planner.add_derived("digest", ["posts"], start, 50ms, 1s)
  planner.add_derived("feed", ["posts"], start, 10ms, 1s)
  planner.add_derived("tags", ["posts"], start, 20ms, 1s)
  planner.add_derived("chart", ["feed", "tags"], start, 200ms, 1s)
  for name in ["index", "search"] { planner.apply(Step { name, to: :eager }) }
  planner.record_write("logs", now, 600)
  planner.record_write("posts", now, 30)
  planner.record_read("search", now, 30)
  for name in ["digest", "chart"] { planner.record_read(name, now, 600) }

  first = "tags eager, feed eager, chart eager, search on_demand"
  expect summary(planner.plan(now)) == ("{first}, index on_demand, digest eager", 2_253.735s, 6.28s)
  expect summary(planner.plan(now, limit: 4)) == (first, 1_368.760s, 4.23s)
}

test "equal gains go as their values were added, even if one has a removed value's room" {
  start = Clock.monotonic()
  now = start + 1m
  var planner = Planner.new()
  planner.add_source("posts", start)
  for name in ["north", "south", "west"] { planner.add_derived(name, ["posts"], start, 10ms) }
  planner.remove("north")
  planner.add_derived("east", ["posts"], start, 10ms)
  planner.record_write("posts", now, 30)
  for name in ["south", "west", "east"] { planner.record_read(name, now, 600) }
  expect summary(planner.plan(now)) == ("south eager, west eager, east eager", 176.995s, 0.03s)
  expect summary(planner.plan(now, limit: 2)) == ("south eager, west eager", 117.997s, 0.02s)
}

test "prices order a plan's steps, but not a pin's" {
  start = Clock.monotonic()
  now = start + 1m
  var planner = Planner.new()
  planner.add_source("posts", start)
  planner.add_derived("feed", ["posts"], start, 10ms)
  planner.add_derived("tags", ["posts"], start, 20ms)
  planner.add_derived("chart", ["feed", "tags"], start, 200ms)
  planner.record_write("posts", now, 30)
  planner.record_read("chart", now, 600)
  expect summary(planner.plan(now)) == ("tags eager, feed eager, chart eager", 1_356.961s, 0.23s)
  expect planner.pin("chart", :eager) == [eager("feed"), eager("tags"), eager("chart")]

  planner.unpin("chart")
  for name in ["page", "mail"] { planner.add_derived(name, ["chart"], start, 1ms) }
  for name in ["page", "mail"] { planner.apply(eager(name)) }
  expect planner.pin("tags", :on_demand)
    == [on_demand("mail"), on_demand("page"), on_demand("chart"), on_demand("tags")]
}

// A step, with what it saves less what it costs.
data Scored { step: Step, gain: Duration }

// The plan's steps, as the estimates price them, in the order that their values were added.
fn scored(planner: Planner, now: MonotonicTime, plan: Plan) -> List<Scored> fails Problem {
  planner.estimates(now).filter_map(estimate => {
    step = try plan.steps.first_where(each => each.name == estimate.name)
    eager_saves = estimate.on_demand_price - estimate.eager_price
    saving = if step.to == :eager { eager_saves } else { -eager_saves }
    Scored { step, gain: saving - estimate.switching_cost }
  })
}

// The README's rule, word for word.
fn list_by_gain(planner: Planner, all: [Scored], some_steps: [Scored], edit listed: List<Step>)
    fails Problem {
  for each in some_steps.sorted_by(each => -each.gain) {
    if listed.has(each.step) { continue }
    awaited = match each.step.to {
      :eager => planner.inputs(each.step.name)
      :on_demand => planner.dependents(each.step.name)
    }

    list_by_gain(planner, all, all.filter(other => awaited.has(other.step.name)), edit listed)
    listed.push(each.step)
  }
}

test "any plan's steps go by gain, each just after those that it waits for" (seed: Int) {
  var rng = random.new(seed)
  start = Clock.monotonic()
  now = start + 2m
  var planner = samples.any_planner(edit rng, rng.below(40), start, 1m)
  plan = planner.plan(now)
  all = scored(planner, now, plan)
  var expected = List<Step>()
  list_by_gain(planner, all, all, edit expected)
  expect plan.steps == expected
  for step in plan.steps { planner.apply(step) }
}

// This doesn't use the rule. `steps_to` gives the fewest steps that any safe way could.
test "the best step only ever waits for steps that it can't do without" (seed: Int) {
  var rng = random.new(seed)
  start = Clock.monotonic()
  now = start + 2m
  planner = samples.any_planner(edit rng, rng.below(40), start, 1m)
  all = scored(planner, now, planner.plan(now))
  best = all.min_by(each => -each.gain) else return
  needed = planner.steps_to(best.step.name, best.step.to)
  pays = all.filter(each => needed.has(each.step)).sum(each => each.gain.micros()) > 0
  expect planner.plan(now, limit: needed.size).steps.has(best.step) == pays
}
