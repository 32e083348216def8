// Decides which derived values in a dependency graph to keep fresh, and which to compute when
// asked.
//
// This file has every call, with what it promises as claims. Their helpers, and the definitions
// that the claims use, are in planner/ by subject.

pub module

part planner/names, planner/editing, planner/prices, planner/steps

import ./engine/decide {
  Price, is_cheapest, is_in_order, is_longest_paying_start, saved_by, saves_too_much, spent_on,
}
import ./engine/drag { is_in_the_way }
import ./engine/edits { Edit, could_keep_pins, modes_for }
import ./engine/fading
import ./engine/graph { Graph, Pinned, Switch, Unsound, by_key, sorted_by_key }
import ./engine/loops { Loop, closes_a_loop, is_loop }
import ./engine/pins { takes_at_least }
import ./engine/pricing { Traffic, Usage }
import ./engine/switches { after, is_allowed_order, is_direct }
import ./engine/warm_up { is_held }

// An `:eager` value is updated whenever an input changes, and an `:on_demand` one when it's read.
pub type Mode = graph.Mode

pub type Settings = pricing.Settings

// A Duration that's more than zero.
pub type Period = fading.Period

// A number that's finite and isn't negative.
pub type Weight = pricing.Weight

// A Duration that isn't negative.
pub type Cost = pricing.Cost

// A whole number that isn't negative.
pub type Limit = decide.Limit

// Puts one value in a mode.
pub data Step { name: Text, to: Mode }

// A change of modes, whose steps have to be taken in order. If none is worth making, it's empty.
pub data Plan {
  steps: List<Step>,
  // How much less the graph would cost over the horizon, before the switching cost is taken off.
  saving: Duration,
  switching_cost: Duration,
}

// What's predicted for one derived value.
pub data Estimate {
  name: Text,
  mode: Mode,
  // Its own reads, and those of all that depend on it.
  reads_per_second: F64,
  // The writes to all the sources that it depends on.
  changes_per_second: F64,
  // What each mode would cost over the horizon.
  eager_price: Duration,
  on_demand_price: Duration,
  // What it would cost to leave the mode that it's in.
  switching_cost: Duration,
}

// A call that fails has changed nothing.
pub type Problem =
  | unknown_name(Text)
  | name_in_use(Text)
  | not_derived(Text)
  | not_a_source(Text)
  | pinned(Text, Mode)
  | needs_eager_input(Text, Text)
  | too_costly
  // Each value would be an input of the one before it, and the first an input of the last.
  | depends_on_itself(List<Text>)
  // The first is an input of the second, so it can't be removed.
  | still_an_input(Text, Text)

Problem is Shown {
  fn text(self) -> Text {
    match self {
      :unknown_name(name) => "no value named {name} has been added"
      :name_in_use(name) => "there's already a value named {name}"
      :not_derived(name) => "{name} is a source, and not a derived value"
      :not_a_source(name) => "{name} is a derived value, so it can't be written"
      :pinned(name, mode) => "{name} is pinned to {mode.name}"
      :needs_eager_input(name, input) =>
        "{name} can't be eager while its input {input} is on demand"
      :too_costly => "the predicted costs are more than a Duration can hold"
      :depends_on_itself(names) => "these would be a loop of inputs: {names.join(", ")}"
      :still_an_input(name, dependent) => "{name} is still an input of {dependent}"
    }
  }
}

// A removed value leaves its number vacant, for the next one that's added.
type Kind = source | derived | vacant

// The graph's claims say that every input of an eager value is eager, that pins are kept, and that
// no value depends on itself.
pub type Planner {
  graph: Graph,
  names: List<Text>,
  numbers: Map<Text, Size>,
  kinds: List<Kind>,
  usages: List<Usage>,
  // How many values were added before each one, including any that are gone.
  serials: List<Int>,
  next_serial: Int,
  vacancies: List<Size>,
  pub readonly settings: Settings,
}
  // The lists have a place for each value, and names and numbers agree.
  claim @names.size == @graph.size() and @kinds.size == @graph.size()
  claim @usages.size == @graph.size() and @serials.size == @graph.size()
  claim every value, name in @names { @kinds[value] == :vacant or @numbers.get(name) == value }
  claim every name, value in @numbers {
    value < @names.size and @names[value] == name and @kinds[value] != :vacant
  }

  claim every serial in @serials { serial < @next_serial }

  // No value depends on one that's gone. A vacancy is pinned, so that plans pass over it.
  claim every value, kind in @kinds {
    if kind == :vacant {
      @graph.dependents[value].is_empty()
        and @graph.inputs[value].is_empty()
        and @graph.pins[value] == :on_demand
    }
  }

  claim @vacancies.all_distinct(value => value)
  claim every value: Size { @vacancies.has(value) == (@kinds.get(value) == :vacant) }

  // A source is always fresh, so it counts as a value that's pinned to eager.
  claim every value, kind in @kinds {
    if kind == :source {
      @graph.pins[value] == :eager and @graph.inputs[value].is_empty()
    }
  }

  // Only a derived value takes time, and only a source is written.
  claim every value, usage in @usages {
    @kinds[value] == :derived
      or (usage.computes.is_new()
        and usage.updates.is_new()
        and usage.compute_guess == 0s
        and usage.switch_overhead == 0s)
  }

  claim every value, usage in @usages {
    @kinds[value] == :source or usage.writes.is_new(usage.added)
  }

  // The rest are promises of every call, including any that's added later, so the calls below don't
  // repeat them. A call that fails changes nothing.
  claim every pub method {
    if fails { identical(self, old self) }
  }

  claim every pub method { identical(@settings, old @settings) }

  // A value stays, with its inputs, its pin and its measurements, until a call that's meant to
  // change one of those.
  claim every pub method except [remove] {
    every value, kind in old @kinds { kind == :vacant or @has_value_of(old self, value) }
  }

  claim every pub method except [set_inputs, remove] {
    every value, kind in old @kinds {
      kind == :vacant or @graph.inputs.get(value) == (old @graph.inputs)[value]
    }
  }

  claim every pub method except [unpin, remove] {
    every value, pin in old @graph.pins {
      (old @kinds)[value] == :vacant or pin is none or @graph.pins.get(value) == some(pin)
    }
  }

  claim every pub method except [record_read, record_write, record_compute, record_update, remove] {
    every value, kind in old @kinds {
      kind == :vacant or (value < @usages.size and identical(@usages[value], (old @usages)[value]))
    }
  }

  claim every pub method except [add_source, add_derived, remove] { @kinds == old @kinds }

  // The lists only grow when there's no vacancy in them.
  claim every pub method {
    @names.size == old @names.size or (old @vacancies).is_empty()
  }

// Returns a planner with no values.
pub fn Planner.new(settings: Settings = Settings {}) -> Planner {
  claim result.names.is_empty() and identical(result.settings, settings)

  Planner {
    graph: Graph.new(),
    names: [],
    numbers: Map(),
    kinds: [],
    usages: [],
    serials: [],
    next_serial: 0,
    vacancies: [],
    settings,
  }
}

// Adds a value that's written and not computed, such as a table or a source file.
pub fn Planner.add_source(edit self, name: Str, now: MonotonicTime) fails Problem {
  claim fails == (old @numbers).has(name)
  claim if succeeds {
    @has_added(old self, name, [])
      and @kinds[@numbers[name]] == :source
      and @usage(name).is_new(now, 0s, 0s)
  }

  @add(name, :source, [], Usage.new(now, 0s, 0s))
}

// Adds a value that's computed from others, which have to be added first. It starts on demand.
// `compute_time` is a guess, which the first `record_compute` replaces. `switch_overhead` is what
// any switch of it costs, apart from the computation that starts it off when it turns eager.
pub fn Planner.add_derived(
  edit self,
  name: Str,
  inputs: [Str],
  now: MonotonicTime,
  compute_time: Cost,
  switch_overhead: Cost = 0s,
) fails Problem {
  claim succeeds
    == (not (old @numbers).has(name) and every input in inputs { (old @numbers).has(input) })
  claim if succeeds {
    @has_added(old self, name, inputs)
      and @is_derived(name)
      and @graph.modes[@numbers[name]] == :on_demand
      and @graph.pins[@numbers[name]] is none
      and @usage(name).is_new(now, compute_time, switch_overhead)
  }

  @add(name, :derived, @numbers_of(inputs), Usage.new(now, compute_time, switch_overhead))
}

// Reports reads from outside the graph. Leave out those that one value makes of its inputs.
pub fn Planner.record_read(edit self, name: Str, when: MonotonicTime, count: Size = 1)
    fails Problem {
  claim succeeds == @numbers.has(name)
  claim if succeeds {
    before = (old self).usage(name)
    reads = @usage(name).reads
    reads.has_counted(before.reads, count, when, @settings.half_life)
      and @only_changes_usage(old self, name, Usage { ..before, reads })
  }

  @usages[@number(name)].reads.record(count, when, @settings.half_life)
}

// Reports writes to a source.
pub fn Planner.record_write(edit self, name: Str, when: MonotonicTime, count: Size = 1)
    fails Problem {
  claim succeeds == (@numbers.has(name) and not @is_derived(name))
  claim if succeeds {
    before = (old self).usage(name)
    writes = @usage(name).writes
    writes.has_counted(before.writes, count, when, @settings.half_life)
      and @only_changes_usage(old self, name, Usage { ..before, writes })
  }

  value = @number(name)
  if @kinds[value] != :source { fail :not_a_source(name) }
  @usages[value].writes.record(count, when, @settings.half_life)
}

// Reports how long it took to compute a value from its inputs, not counting the time for those.
pub fn Planner.record_compute(edit self, name: Str, when: MonotonicTime, took: Cost) fails Problem {
  claim succeeds == @is_derived(name)
  claim if succeeds {
    before = (old self).usage(name)
    computes = @usage(name).computes
    computes.has_sampled(before.computes, took, when, @settings.half_life)
      and @only_changes_usage(old self, name, Usage { ..before, computes })
  }

  @usages[@derived_number(name)].computes.record(took, when, @settings.half_life)
}

// Reports how long it took to bring an eager value up to date after a write. This is only needed if
// that differs from computing it, as when one post is added to a feed.
pub fn Planner.record_update(edit self, name: Str, when: MonotonicTime, took: Cost) fails Problem {
  claim succeeds == @is_derived(name)
  claim if succeeds {
    before = (old self).usage(name)
    updates = @usage(name).updates
    updates.has_sampled(before.updates, took, when, @settings.half_life)
      and @only_changes_usage(old self, name, Usage { ..before, updates })
  }

  @usages[@derived_number(name)].updates.record(took, when, @settings.half_life)
}

// Proposes the change that saves the most, after what it costs to make. Nothing is switched until
// you `apply` its steps. One step may lose, if it lets another gain more. The steps that gain the
// most come first, each just after any that it has to wait for.
//
// If it has more steps than `limit`, you get as many of its first steps as are within the limit and
// pay for themselves together, which may be none. The saving and the cost are those of just these.
pub fn Planner.plan(self, now: MonotonicTime, limit: Limit? = none) -> Plan fails Problem {
  claim if succeeds { @can_take(result.steps) }
  claim if succeeds {
    result.steps.is_empty() or result.saving > result.switching_cost
  }

  claim if succeeds and limit is some(most) { result.steps.size <= most }
  claim if succeeds { @adds_up(result, now) }
  claim if succeeds and limit is none { @is_best(result, now) }
  claim if succeeds { is_direct(@graph.modes, @switches(result.steps)) }

  claim if succeeds and limit is none {
    is_in_order(@graph, @predicted_prices(now), @serials, @switches(result.steps))
  }

  // These are the full plan's first steps, and no more are left off than have to be, for the rest
  // to fit and to pay.
  claim if succeeds {
    predicted = @predicted_prices(now)
    unlimited = decide.decide(@graph, @held(now), predicted, @serials).switches
    most = limit else unlimited.size
    is_longest_paying_start(predicted, @graph.modes, unlimited, most, @switches(result.steps))
      and (unlimited.size > most or @switches(result.steps) == unlimited)
  }

  // A value that hasn't been watched for the whole warm-up is only switched to eager, and only if
  // one that has depends on it.
  claim if succeeds {
    every step in result.steps {
      @numbers.has(step.name)
        and (now - @usage(step.name).added >= @settings.warm_up
          or (step.to == :eager and any other, usage in @usages {
            now - usage.added >= @settings.warm_up and @graph.depends_on(other, @numbers[step.name])
          }))
    }
  }

  // It only fails if a Duration couldn't hold a price, or the best plan's saving.
  claim if fails { fails :too_costly }
  claim if @has_every_price(now) {
    succeeds or saves_too_much(@graph, @held(now), @predicted_prices(now))
  } else {
    fails
  }

  // The limit plays no part in that.
  claim if @has_every_price(now) {
    succeeds == decide.decide(@graph, @held(now), @predicted_prices(now), @serials) succeeds
  }

  prices = @prices(now)
  full = decide.decide(@graph, @held_by_warm_up(now), prices, @serials) catch decide.TooCostly(_) {
    fail :too_costly
  }

  decision = decide.limited(full, @graph.modes, prices, limit else full.switches.size)
  Plan {
    steps: @steps(decision.switches),
    saving: decision.saving * 1us,
    switching_cost: decision.switching_cost * 1us,
  }
}

// Records that a step is taken. It's refused if it would break a pin or leave an eager value with
// an on-demand input, as a step of an outdated plan might. So call this before you switch the real
// value.
pub fn Planner.apply(edit self, step: Step) fails Problem {
  claim succeeds
    == (@is_derived(step.name) and (old @graph).allows(after(old @graph.modes, @switches([step]))))
  claim if succeeds { @graph.modes == after(old @graph.modes, @switches([step])) }

  claim @graph.pins == old @graph.pins

  value = @derived_number(step.name)
  @graph.apply(Switch { value, to: step.to }) catch e {
    match e {
      Pinned(_) => fail :pinned(step.name, step.to.other)
      Unsound(pair) => fail :needs_eager_input(@names[pair.eager], @names[pair.on_demand])
    }
  }
}

// Returns none if there's no such value. A source is always eager.
pub fn Planner.mode(self, name: Str) -> Mode? {
  claim (result is none) == not @numbers.has(name)
  claim if @numbers.get(name) is some(value) { result == @graph.modes[value] }

  @graph.modes[try @numbers.get(name)]
}

// Returns the rates and prices of the derived values, in the order that they were added.
pub fn Planner.estimates(self, now: MonotonicTime) -> List<Estimate> fails Problem {
  spec derived = @derived_as_added()
  claim if every value in derived { @predicted_price(value, now) is not none } {
    succeeds
  } else {
    fails :too_costly
  }

  claim if succeeds {
    result.size == derived.size and every at, value in derived { @shows(result[at], value, now) }
  }

  traffics = pricing.traffic(@graph, @usages, @settings, now)
  var estimates = List<Estimate>()
  for at, value in @derived_values() {
    invariant estimates.size == at
      and every done in 0..at { @shows(estimates[done], derived[done], now) }

    traffic = traffics[value]
    price = @price(value, traffic, now)
    estimates.push(Estimate {
      name: @names[value],
      mode: @graph.modes[value],
      reads_per_second: traffic.reads,
      changes_per_second: traffic.changes,
      eager_price: price.eager * 1us,
      on_demand_price: price.on_demand * 1us,
      switching_cost: price.switching * 1us,
    })
  }

  estimates
}

// Puts a value in a mode, and keeps it there until it's unpinned. Returns the steps that this took,
// which are recorded already, for you to carry out in order. It's refused if it contradicts a pin.
pub fn Planner.pin(edit self, name: Str, mode: Mode) -> List<Step> fails Problem {
  claim if fails { not (old self).can_be(name, mode) }
  claim if succeeds {
    @graph.pins == (old @graph.pins).with_item_at(@numbers[name], some(mode))
      and (old self).can_take(result)
      and @graph.modes == after(old @graph.modes, @switches(result))
  }

  // It takes the fewest steps, and does just what `steps_to` showed beforehand.
  claim if succeeds {
    takes_at_least(old @graph, @numbers[name], mode, result.size)
  }

  claim if succeeds { result == (old self).steps_to(name, mode) }
  claim if fails problem {
    (old self).steps_to(name, mode) fails shown and shown == problem
  }

  value = @derived_number(name)
  switches = pins.pin(edit @graph, value, mode) catch e {
    fail :pinned(@names[e.value], mode.other)
  }

  @steps(switches)
}

// Returns the steps that would put a value in a mode, whatever they cost, without taking them.
pub fn Planner.steps_to(self, name: Str, mode: Mode) -> List<Step> fails Problem {
  claim succeeds == @can_be(name, mode)
  claim if succeeds {
    @can_take(result) and after(@graph.modes, @switches(result))[@numbers[name]] == mode
  }

  // No safe way there has fewer steps.
  claim if succeeds { takes_at_least(@graph, @numbers[name], mode, result.size) }

  value = @derived_number(name)
  switches = pins.switches_to(@graph, value, mode) catch e {
    fail :pinned(@names[e.value], mode.other)
  }

  @steps(switches)
}

// Lets a value switch again. It stays in its mode for now.
pub fn Planner.unpin(edit self, name: Str) fails Problem {
  claim succeeds == @is_derived(name)
  claim if succeeds {
    @graph.pins == (old @graph.pins).with_item_at(@numbers[name], none)
  }

  claim @graph.modes == old @graph.modes

  @graph.unpin(@derived_number(name))
}

// Gives a derived value a whole new list of inputs, and keeps all else about it. Returns the steps
// that this took, which are recorded already, for you to carry out in order before you change the
// real inputs. An eager value turns all that it will depend on eager. If a pin forbids that, it
// goes on demand instead, with all that depends on it.
pub fn Planner.set_inputs(edit self, name: Str, inputs: [Str]) -> List<Step> fails Problem {
  claim succeeds == (old self).can_set_inputs(name, inputs)
  claim @graph.pins == old @graph.pins
  claim if succeeds {
    @graph.inputs == (old @graph.inputs).with_item_at(@numbers[name], (old self).numbered(inputs))
      and @graph.modes == after(old @graph.modes, (old self).switches(result))
  }

  // It does just what `steps_to_set_inputs` showed beforehand, so that one's claims apply.
  claim if succeeds { result == (old self).steps_to_set_inputs(name, inputs) }
  claim if fails problem {
    (old self).steps_to_set_inputs(name, inputs) fails shown and shown == problem
  }

  change = @prepare_edit(name, inputs)
  change.make(edit @graph)
  @steps(change.switches)
}

// Returns the steps that `set_inputs` would take, or fails as it would, and changes nothing.
pub fn Planner.steps_to_set_inputs(self, name: Str, inputs: [Str]) -> List<Step> fails Problem {
  claim succeeds == @can_set_inputs(name, inputs)
  claim if fails problem { @explains_refusal(problem, name, inputs) }
  claim if succeeds {
    @can_take(result)
      and is_direct(@graph.modes, @switches(result))
      and modes_for(@graph, @numbers[name], @numbered(inputs))
        == after(@graph.modes, @switches(result))
  }

  @steps(@prepare_edit(name, inputs).switches)
}

// Forgets a value and all that was reported about it, and switches nothing. It's refused if the
// value is an input of another, or if you've pinned it.
pub fn Planner.remove(edit self, name: Str) fails Problem {
  claim succeeds == (old self).can_remove(name)
  claim if fails problem { (old self).explains_staying(problem, name) }
  claim if succeeds {
    removed = (old @numbers)[name]
    not @numbers.has(name) and @kinds[removed] == :vacant and @only_differs_in(old self, removed)
  }

  value = @number(name)
  if @graph.dependents[value].min_by(dependent => @serials[dependent]) is some(earliest) {
    fail :still_an_input(name, @names[earliest])
  }

  if @kinds[value] == :derived and @graph.pins[value] is some(mode) { fail :pinned(name, mode) }
  @graph.reset(value, [])
  @graph.pin_in_place(value)
  @numbers.swap_remove(name)
  @names[value] = ""
  @kinds[value] = :vacant
  @usages[value] = Usage.new(@usages[value].added, 0s, 0s)
  @vacancies.push(value)
}

// Returns a value's inputs, each once, in the order that they were first listed. A source has none.
pub fn Planner.inputs(self, name: Str) -> List<Text> fails Problem {
  claim succeeds == @numbers.has(name)
  claim if succeeds {
    @are_names_of(result, Set.of(@graph.inputs[@numbers[name]]).keys())
  }

  @names_of(Set.of(@graph.inputs[@number(name)]).keys())
}

// Returns the values that have this one as an input, each once, in the order that they were added.
pub fn Planner.dependents(self, name: Str) -> List<Text> fails Problem {
  claim succeeds == @numbers.has(name)
  claim if succeeds { @are_names_of(result, @dependents_as_added(@numbers[name])) }

  @names_of(sorted_by_key(Set.of(@graph.dependents[@number(name)]).keys(), @serials))
}
