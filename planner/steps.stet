// The steps that a plan, a pin or an edit may take, and the terms for claims about them.

part of eagerness

fn Planner.steps(self, switches: [Switch]) -> List<Step> {
  require every switch in switches { switch.value < @names.size }
  proved require every switch in switches { @kinds[switch.value] != :vacant }
  claim @switches(result) == switches and every step in result { @numbers.has(step.name) }

  switches.map(switch => Step { name: @names[switch.value], to: switch.to })
}

fn Planner.held_by_warm_up(self, now: MonotonicTime) -> List<Bool> {
  claim result == @held(now)

  warm_up.held(@graph, @usages.map(usage => now - usage.added < @settings.warm_up))
}

// The steps, with numbers in place of names.
spec fn Planner.switches(self, steps: [Step]) -> List<Switch> {
  steps.map(step => Switch { value: @numbers.get(step.name) else 0, to: step.to })
}

// No step is of a pinned value, and after each one, every input of an eager value is eager too.
spec fn Planner.can_take(self, steps: [Step]) -> Bool {
  (every step in steps { @numbers.has(step.name) }) and is_allowed_order(@graph, @switches(steps))
}

// There's a boundary that keeps every pin and has this derived value in this mode.
spec fn Planner.can_be(self, name: Str, mode: Mode) -> Bool {
  @is_derived(name)
    and any modes: List<Mode> { @graph.allows(modes) and modes.get(@numbers[name]) == mode }
}

// For each value, whether its warm-up ends after `now`. In microseconds, the sum can't be cut
// short.
spec fn Planner.too_new(self, now: MonotonicTime) -> [Bool] {
  @usages.map(usage => (usage.added - now).micros() + @settings.warm_up.micros() > 0)
}

// For each value, whether the warm-up holds it.
spec fn Planner.held(self, now: MonotonicTime) -> [Bool] {
  range_list(0, @graph.size()).map(value => is_held(@graph, @too_new(now), value))
}

// The plan leads to the cheapest boundary at the predicted prices.
spec fn Planner.is_best(self, plan: Plan, now: MonotonicTime) -> Bool {
  modes = after(@graph.modes, @switches(plan.steps))
  is_cheapest(@graph, @held(now), @predicted_prices(now), modes)
}

// The plan says what its own steps save and cost, at the predicted prices.
spec fn Planner.adds_up(self, plan: Plan, now: MonotonicTime) -> Bool {
  prices = @predicted_prices(now)
  plan.saving.micros() == saved_by(prices, @graph.modes, @switches(plan.steps))
    and plan.switching_cost.micros() == spent_on(prices, @graph.modes, @switches(plan.steps))
}
