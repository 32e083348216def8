// Adding, editing and removing values, and the terms in which those calls make their claims.

part of eagerness

// Gives a new value a vacant number if there is one, and otherwise the next.
fn Planner.add(edit self, name: Str, kind: Kind, take inputs: List<Size>, take usage: Usage)
    fails Problem {
  proved require kind == :derived
    or (kind == :source and inputs.is_empty() and usage.is_new(usage.added, 0s, 0s))
  proved require usage.writes.is_new(usage.added)
  proved require every input in inputs { input < @kinds.size and @kinds[input] != :vacant }

  if @numbers.has(name) { fail :name_in_use(name) }
  value = @vacancies.pop() else @graph.size()
  if value == @graph.size() {
    @graph.add(inputs)
    @names.push(name)
    @kinds.push(kind)
    @usages.push(usage)
    @serials.push(@next_serial)
  } else {
    @graph.reset(value, inputs)
    @names[value] = name
    @kinds[value] = kind
    @usages[value] = usage
    @serials[value] = @next_serial
  }

  @numbers[name] = value
  @next_serial += 1

  // The graph knows nothing of sources. One is always fresh, so there it's a value pinned to eager.
  if kind == :source {
    @graph.apply(Switch { value, to: :eager }) catch _ {
      panic("a new value with no inputs can be eager")
    }

    @graph.pin_in_place(value)
  }
}

fn Planner.prepare_edit(self, name: Str, inputs: [Str]) -> Edit fails Problem {
  claim succeeds == @can_set_inputs(name, inputs)
  claim if fails problem { @explains_refusal(problem, name, inputs) }
  claim if succeeds {
    result.value == @numbers[name] and result.inputs == @numbered(inputs) and result.suits(@graph)
  }

  value = @number(name)
  numbers = @numbers_of(inputs)
  prove numbers == @numbered(inputs)
  if @kinds[value] == :source { fail :not_derived(name) }
  edits.prepare(@graph, value, numbers) catch e {
    match e {
      Loop(found) => fail :depends_on_itself(@names_of(found.values))
      Pinned(pin) => fail :pinned(@names[pin.value], :eager)
    }
  }
}

// There's one more value, which is the latest, with this name and exactly these inputs.
spec fn Planner.has_added(self, before: Planner, name: Str, inputs: [Str]) -> Bool {
  value = @numbers.get(name) else return false
  (before.kinds.get(value) else :vacant) == :vacant
    and @serials[value] == before.next_serial
    and before.are_names_of(inputs, @graph.inputs[value])
    and @only_differs_in(before, value)
}

// The names are known, the value is derived, there would be no loop, and pins leave a way.
spec fn Planner.can_set_inputs(self, name: Str, inputs: [Str]) -> Bool {
  @knows(name, inputs)
    and @is_derived(name)
    and not closes_a_loop(@graph, @numbers[name], @numbered(inputs))
    and modes_for(@graph, @numbers[name], @numbered(inputs)) is not none
}

// The problem is true of this edit, and none that comes before it is.
spec fn Planner.explains_refusal(self, problem: Problem, name: Str, inputs: [Str]) -> Bool {
  if not @knows(name, inputs) {
    return problem is :unknown_name(unknown)
      and not @numbers.has(unknown)
      and (unknown == name or any input in inputs { input == unknown })
  }

  if not @is_derived(name) { return problem is :not_derived(source) and source == name }
  value = @numbers[name]
  numbers = @numbered(inputs)
  if closes_a_loop(@graph, value, numbers) {
    return problem is :depends_on_itself(names) and any values: List<Size> {
      @are_names_of(names, values) and is_loop(@graph, value, numbers, values)
    }
  }

  // Pins only stop an edit if no modes at all would do.
  problem is :pinned(pinned, :eager)
    and @numbers.has(pinned)
    and is_in_the_way(@graph, [value], :on_demand, @numbers[pinned])
    and not could_keep_pins(@graph, value, numbers)
}

// The value exists, nothing has it as an input, and the user hasn't pinned it.
spec fn Planner.can_remove(self, name: Str) -> Bool {
  value = @numbers.get(name) else return false
  not @is_an_input(value) and (not @is_derived(name) or @graph.pins[value] is none)
}

// The problem is the first reason why this value can't be removed.
spec fn Planner.explains_staying(self, problem: Problem, name: Str) -> Bool {
  value = @numbers.get(name) else return problem is :unknown_name(unknown) and unknown == name
  if not @is_an_input(value) {
    return problem is :pinned(pinned, mode) and pinned == name and @graph.pins[value] == mode
  }

  problem is :still_an_input(input, dependent)
    and input == name
    and @numbers.get(dependent) is some(earliest)
    and @graph.inputs[earliest].has(value)
    and every other, inputs in @graph.inputs {
      not inputs.has(value) or @serials[earliest] <= @serials[other]
    }
}

spec fn Planner.is_an_input(self, value: Size) -> Bool {
  any inputs in @graph.inputs { inputs.has(value) }
}

// No other value has come or gone, or changed in any way.
spec fn Planner.only_differs_in(self, before: Planner, value: Int) -> Bool {
  every other in 0..max(@names.size, before.names.size) {
    other == value
      or (@has_value_of(before, other)
        and @graph.inputs[other] == before.graph.inputs[other]
        and @graph.modes[other] == before.graph.modes[other]
        and @graph.pins[other] == before.graph.pins[other]
        and identical(@usages[other], before.usages[other]))
  }
}

// It still has this value of `before`, with its name, its kind and its place among the others.
spec fn Planner.has_value_of(self, before: Planner, value: Int) -> Bool {
  0 <= value < min(@names.size, before.names.size)
    and @names[value] == before.names[value]
    and @kinds[value] == before.kinds[value]
    and @serials[value] == before.serials[value]
}
