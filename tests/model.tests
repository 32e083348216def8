// Compares the planner with a toy system that really does the work. Its traffic is replayed under
// every boundary, so this checks the rates, the prices and the cut together.

import eagerness { Mode, Plan, Planner, Problem, Settings, Step }
import random

const sources = 2
const size = 8

data Value {
  inputs: List<Int>,
  compute: Duration,
  update: Duration,
  overhead: Duration,
  pin: Mode? = none,
}

type Event = read(Int) | write(Int)

// The time that the system spends on these events. Within one event, it does each value once.
fn work(values: [Value], modes: [Mode], events: [Event]) -> Duration {
  var spent = 0s
  for event in events {
    var is_touched = [false; size]
    match event {
      :read(at) => spent += fetch(values, modes, at, edit is_touched)
      :write(source) => {
        is_touched[source] = true
        for at, value in values {
          if modes[at] == :eager and value.inputs.any(input => is_touched[input]) {
            is_touched[at] = true
            spent += value.update
          }
        }
      }
    }
  }

  spent
}

fn fetch(values: [Value], modes: [Mode], at: Int, edit is_fetched: [Bool]) -> Duration {
  if modes[at] == :eager or is_fetched[at] { return 0s }
  is_fetched[at] = true
  var spent = values[at].compute
  for input in values[at].inputs { spent += fetch(values, modes, input, edit is_fetched) }
  spent
}

fn switching(values: [Value], from: [Mode], to: [Mode]) -> Duration {
  var spent = 0s
  for at, value in values {
    if from[at] != to[at] {
      spent += value.overhead + if to[at] == :eager { value.compute } else { 0s }
    }
  }

  spent
}

// Every choice of modes that keeps the pins, and in which the inputs of eager values are eager.
fn boundaries(values: [Value]) -> List<List<Mode>> {
  var found = List<List<Mode>>()
  for bits in 0..1 << size {
    modes = List.filled_by(size, at => if (bits >> at) % 2 == 1 { Mode.eager } else { :on_demand })
    var is_allowed = true
    for at, value in values {
      if value.pin == modes[at].other { is_allowed = false }
      if modes[at] == :eager and value.inputs.any(input => modes[input] != :eager) {
        is_allowed = false
      }
    }

    if is_allowed { found.push(modes) }
  }

  found
}

fn add_values(edit planner: Planner, edit rng: random.Rng, now: MonotonicTime) -> List<Value>
    fails Problem {
  var values = List<Value>()
  for at in 0..sources {
    planner.add_source("{at}", now)
    values.push(Value { inputs: [], compute: 0s, update: 0s, overhead: 0s, pin: :eager })
  }

  for at in sources..size {
    value = Value {
      inputs: List.filled_by(rng.below(4), _ => rng.below(at)),
      compute: rng.below(9) * 1ms,
      update: rng.below(9) * 1ms,
      overhead: rng.below(9) * 1ms,
    }

    inputs = value.inputs.map(input => "{input}")
    planner.add_derived("{at}", inputs, now, value.compute, value.overhead)
    planner.record_update("{at}", now, value.update)
    values.push(value)
  }

  values
}

fn take_step(edit modes: List<Mode>, step: Step) {
  modes[step.name.to_int() else panic("the names are numbers")] = step.to
}

// Under each limit, the plan is the longest start of the full one that pays in the toy system.
fn expect_limited_plans(
  planner: Planner,
  now: MonotonicTime,
  values: [Value],
  before: [Mode],
  events: [Event],
) fails Problem {
  full = planner.plan(now)
  var modes = copy before, expected = Plan { steps: [], saving: 0s, switching_cost: 0s }
  for limit, step in full.steps {
    expect planner.plan(now, limit) == expected
    take_step(edit modes, step)
    saving = work(values, before, events) - work(values, modes, events)
    switching_cost = switching(values, before, modes)
    if saving > switching_cost {
      expected = Plan { steps: copy full.steps[..limit + 1], saving, switching_cost }
    }
  }

  for spare in 0..2 {
    expect planner.plan(now, limit: full.steps.size + spare) == full
  }
}

test "each plan saves what it says, and no boundary would have done better" (seed: Int) {
  var rng = random.new(seed)
  start = Clock.monotonic()
  now = start + 1m

  // Nothing fades noticeably, so the next minute is predicted to repeat the one that was watched.
  var planner = Planner.new(Settings { half_life: 100_000_000h, horizon: 1m })
  var values = add_values(edit planner, edit rng, start), events = List<Event>()
  var modes = values.map(value => value.pin else :on_demand)
  for _ in 0..4 {
    read_share = rng.float()
    for _ in 0..rng.below(20) {
      event: Event = if rng.chance(read_share) {
        :read(rng.below(size))
      } else {
        :write(rng.below(sources))
      }

      match event {
        :read(at) => planner.record_read("{at}", now)
        :write(at) => planner.record_write("{at}", now)
      }

      events.push(event)
    }

    chosen = sources + rng.below(size - sources)
    mode = Mode.all[rng.below(2)]
    if rng.chance(0.5) {
      planner.unpin("{chosen}")
      values[chosen].pin = none
    } else if boundaries(values).any(each => each[chosen] == mode) {
      for step in planner.pin("{chosen}", mode) { take_step(edit modes, step) }
      values[chosen].pin = mode
    } else {
      expect planner.pin("{chosen}", mode) fails :pinned(_, _)
    }

    allowed = boundaries(values)
    before = copy modes
    expect_limited_plans(planner, now, values, before, events)
    estimates = planner.estimates(now)
    plan = planner.plan(now)
    for step in plan.steps {
      planner.apply(step)
      take_step(edit modes, step)
      expect allowed.has(modes)
    }

    // The estimates explain the plan.
    var shown_saving = 0s, shown_switching = 0s
    for estimate in estimates {
      if planner.mode(estimate.name) == estimate.mode { continue }
      eager_saves = estimate.on_demand_price - estimate.eager_price
      shown_saving += if estimate.mode == :on_demand { eager_saves } else { -eager_saves }
      shown_switching += estimate.switching_cost
    }

    expect (plan.saving, plan.switching_cost) == (shown_saving, shown_switching)
    for at, each in modes { expect planner.mode("{at}") == each }
    expect plan.saving == work(values, before, events) - work(values, modes, events)
    expect plan.switching_cost == switching(values, before, modes)
    expect plan.steps.is_empty() or plan.saving > plan.switching_cost
    total = work(values, modes, events) + plan.switching_cost
    expect allowed.all(
      rival => total <= work(values, rival, events) + switching(values, before, rival)
    )
    expect planner.plan(now).steps == []
  }
}
