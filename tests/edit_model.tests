// Runs random additions, edits, removals, pins, reports and plans against a plain list of values
// that follows the rules word for word, and compares prices with those of a planner that's built
// afresh.

import eagerness { Mode, Planner, Problem, Step }
import random

const names: List<Text> = ["a", "b", "c", "d", "e", "f", "g", "h", "i", "j"]

type Report = read(Size) | write(Size) | compute(Duration) | update(Duration)

data Value {
  name: Text,
  is_source: Bool,
  inputs: List<Text>,
  mode: Mode,
  added: MonotonicTime,
  guess: Duration,
  pin: Mode? = none,
  reports: List<(MonotonicTime, Report)> = [],
}

// The values are in the order that they were added.
type Model { values: List<Value> = [] }

fn Model.has(self, name: Str) -> Bool { @values.any(value => value.name == name) }

fn Model.get(self, name: Str) -> edit Value {
  @values.first_where(value => value.name == name) else panic("no value depends on one that's gone")
}

fn Model.needs(self, name: Str, other: Str) -> Bool {
  name == other or @get(name).inputs.any(input => @needs(input, other))
}

fn Model.dependents(self, name: Str) -> List<Text> {
  @values.filter(value => value.inputs.has(name)).map(value => value.name)
}

// Each step has to switch something, keep the pins, and leave the inputs of eager values eager.
fn Model.follow(edit self, steps: [Step]) {
  for step in steps {
    expect @get(step.name).mode != step.to and @get(step.name).pin is none
    @get(step.name).mode = step.to
    expect @is_sound()
  }
}

fn Model.is_sound(self) -> Bool {
  @values.all(
    value => value.mode == :on_demand or value.inputs.all(input => @get(input).mode == :eager)
  )
}

fn without_repeats(inputs: [Text]) -> List<Text> {
  var kept = List<Text>()
  for input in inputs { kept.push_unique(input) }
  kept
}

fn add_to(edit planner: Planner, value: Value) fails Problem {
  if value.is_source {
    planner.add_source(value.name, value.added)
  } else {
    planner.add_derived(value.name, value.inputs, value.added, value.guess, value.guess / 2)
  }
}

fn report_to(edit planner: Planner, name: Str, when: MonotonicTime, report: Report) fails Problem {
  match report {
    :read(count) => planner.record_read(name, when, count)
    :write(count) => planner.record_write(name, when, count)
    :compute(took) => planner.record_compute(name, when, took)
    :update(took) => planner.record_update(name, when, took)
  }
}

fn built_afresh(model: Model) -> Planner fails Problem {
  var planner = Planner.new()
  for _ in model.values {
    for value in model.values {
      if planner.mode(value.name) is not none { continue }
      if value.inputs.any(input => planner.mode(input) is none) { continue }
      add_to(edit planner, value)
      for (when, report) in value.reports { report_to(edit planner, value.name, when, report) }
      if not value.is_source { planner.apply(Step { name: value.name, to: value.mode }) }
      if value.pin is some(mode) { expect planner.pin(value.name, mode) == [] }
    }
  }

  planner
}

fn expect_refusal(edit planner: Planner, name: Str, inputs: [Text]) -> Problem {
  _ = planner.steps_to_set_inputs(name, inputs) catch shown {
    expect planner.set_inputs(name, inputs) fails problem and problem == shown
    return shown
  }

  panic("the edit should have been refused")
}

fn try_edit(edit planner: Planner, edit model: Model, name: Text, inputs: [Text]) fails Problem {
  if ([name] + inputs).first_where(each => not model.has(each)) is some(unknown) {
    expect expect_refusal(edit planner, name, inputs) == :unknown_name(unknown)
    return
  }

  if model.get(name).is_source {
    expect expect_refusal(edit planner, name, inputs) == :not_derived(name)
    return
  }

  if inputs.any(input => model.needs(input, name)) {
    :depends_on_itself(found) = expect_refusal(edit planner, name, inputs) else panic("it's a loop")
    around = found + [name]
    expect found[0] == name and without_repeats(found) == found and inputs.has(around[1])
    for at in 2..around.size { expect model.get(around[at - 1]).inputs.has(around[at]) }
    return
  }

  var switching = List<Value>()
  if model.get(name).mode == :eager {
    switching = model.values.filter(
      value => value.mode == :on_demand and inputs.any(input => model.needs(input, value.name))
    )
  }

  if switching.any(value => value.pin is not none) {
    switching = model.values.filter(value => value.mode == :eager and model.needs(value.name, name))
  }

  if switching.any(value => value.pin is not none) {
    problem = expect_refusal(edit planner, name, inputs)
    expect switching.any(value => value.pin == :eager and problem == :pinned(value.name, :eager))
    return
  }

  steps = planner.steps_to_set_inputs(name, inputs)
  expect planner.set_inputs(name, inputs) == steps
  expect steps.map(step => step.name).sorted() == switching.map(value => value.name).sorted()
  model.follow(steps)
  model.get(name).inputs = without_repeats(inputs)
  expect model.is_sound()
}

fn try_removal(edit planner: Planner, edit model: Model, name: Text) fails Problem {
  if model.dependents(name).first() is some(earliest) {
    expect planner.remove(name) fails :still_an_input(name, earliest)
  } else if model.get(name).pin is some(mode) {
    expect planner.remove(name) fails :pinned(name, mode)
  } else {
    planner.remove(name)
    model.values.retain(value => value.name != name)
  }
}

fn try_pin(edit planner: Planner, edit model: Model, name: Text, mode: Mode) {
  steps = planner.pin(name, mode) catch _ { return }
  model.follow(steps)
  model.get(name).pin = mode
}

fn expect_same(planner: Planner, model: Model, now: MonotonicTime) fails Problem {
  for name in names { expect (planner.mode(name) is not none) == model.has(name) }
  for value in model.values {
    expect planner.mode(value.name) == value.mode and planner.inputs(value.name) == value.inputs
    expect planner.dependents(value.name) == model.dependents(value.name)
  }

  estimates = planner.estimates(now)
  expect estimates.map(each => each.name)
    == model.values.filter(value => not value.is_source).map(value => value.name)
  afresh = built_afresh(model)
  for fresh in afresh.estimates(now) {
    edited = estimates.first_where(each => each.name == fresh.name) else panic("the names agree")
    expect edited.reads_per_second.is_near(fresh.reads_per_second, 1e-9)
    expect edited.changes_per_second.is_near(fresh.changes_per_second, 1e-9)
    expect (edited.eager_price - fresh.eager_price).abs() <= 1us
    expect (edited.on_demand_price - fresh.on_demand_price).abs() <= 1us
    expect edited.switching_cost == fresh.switching_cost
  }

  // Each of a value's two prices may have rounded the other way.
  (plan, fresh) = (planner.plan(now), afresh.plan(now))
  expect (plan.saving - plan.switching_cost - fresh.saving + fresh.switching_cost).abs()
    <= 2us * names.size
}

test "edits and removals follow the rules, and leave the prices of a graph built afresh" (
  seed: Int,
) {
  var rng = random.new(seed), now = Clock.monotonic(), planner = Planner.new(), model = Model {}
  for _ in 0..100 {
    now += rng.below(20) * 1s
    name = names[rng.below(names.size)]
    inputs = List.filled_by(rng.below(4), _ => names[rng.below(names.size)])
    roll = rng.below(20)
    if roll < 7 {
      try_edit(edit planner, edit model, name, inputs)
    } else if not model.has(name) {
      is_source = rng.chance(0.25)
      value = Value {
        name,
        is_source,
        inputs: without_repeats(inputs.filter(input => not is_source and model.has(input))),
        mode: if is_source { :eager } else { :on_demand },
        added: now,
        guess: rng.below(9) * 1ms,
      }

      add_to(edit planner, value)
      model.values.push(value)
    } else if roll < 10 {
      try_removal(edit planner, edit model, name)
    } else if roll < 13 {
      try_pin(edit planner, edit model, name, Mode.all[rng.below(2)])
    } else if roll < 14 and not model.get(name).is_source {
      planner.unpin(name)
      model.get(name).pin = none
    } else if roll < 16 {
      steps = planner.plan(now).steps
      for step in steps { planner.apply(step) }
      model.follow(steps)
    } else {
      took = rng.below(9) * 1ms
      reports: List<Report> = if model.get(name).is_source {
        [:write(rng.below(100))]
      } else {
        [:read(rng.below(100)), if rng.chance(0.5) { :compute(took) } else { :update(took) }]
      }

      for report in reports {
        report_to(edit planner, name, now, report)
        model.get(name).reports.push((now, report))
      }
    }

    expect_same(planner, model, now)
  }
}
