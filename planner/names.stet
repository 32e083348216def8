// Callers know values by name, and the engine knows them by number. This goes between the two.

part of eagerness

fn Planner.number(self, name: Str) -> Size fails Problem {
  @numbers.get(name) else fail :unknown_name(name)
}

fn Planner.derived_number(self, name: Str) -> Size fails Problem {
  value = @number(name)
  if @kinds[value] == :source { fail :not_derived(name) }
  value
}

fn Planner.numbers_of(self, names: [Str]) -> List<Size> fails Problem {
  var numbers = List<Size>()
  for at, name in names {
    invariant numbers.size == at
      and every done in 0..at { @numbers.get(names[done]) == numbers[done] }

    numbers.push(@number(name))
  }

  numbers
}

fn Planner.names_of(self, values: [Size]) -> List<Text> {
  require every value in values { value < @names.size }
  proved require every value in values { @kinds[value] != :vacant }
  claim @are_names_of(result, values)

  values.map(value => @names[value])
}

fn Planner.derived_values(self) -> List<Size> {
  claim result == @derived_as_added()

  every_value = List<Size>.filled_by(@kinds.size, value => value)
  derived = every_value.filter(value => @kinds[value] == :derived)
  prove every_value == range_list(0, @kinds.size)
  sorted_by_key(derived, @serials)
}

spec fn Planner.is_derived(self, name: Str) -> Bool {
  @numbers.get(name) is some(value) and @kinds.get(value) == :derived
}

// The value and all these inputs exist.
spec fn Planner.knows(self, name: Str, inputs: [Str]) -> Bool {
  @numbers.has(name) and every input in inputs { @numbers.has(input) }
}

// This only means something if every name is known.
spec fn Planner.numbered(self, names: [Str]) -> [Size] {
  names.map(name => @numbers.get(name) else 0)
}

spec fn Planner.are_names_of(self, names: [Str], values: [Size]) -> Bool {
  names.size == values.size and every at, name in names { @numbers.get(name) == values[at] }
}

spec fn Planner.derived_as_added(self) -> [Int] {
  claim every value: Int { result.has(value) == (@kinds.get(value) == :derived) }

  by_key(range_list(0, @kinds.size).filter(value => @kinds.get(value) == :derived), @serials)
}

spec fn Planner.dependents_as_added(self, value: Size) -> [Int] {
  require value < @graph.size()
  claim result.all_distinct(other => other)
  claim every other in 0..@graph.size() { result.has(other) == @graph.inputs[other].has(value) }

  by_key(Set.of(@graph.dependents[value]).keys(), @serials)
}
