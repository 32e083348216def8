// The dependency graph and each value's mode. A value has a number, which never changes, and a
// rank, which is above those of its inputs. So there are no cycles, and the ranks are a dependency
// order.

part lemmas/graph

pub table Mode | other: Mode {
  eager        | :on_demand
  on_demand    | :eager
}

pub table Direction | opposite: Direction {
  to_dependents     | :to_inputs
  to_inputs         | :to_dependents
}

// Puts one value in a mode.
pub data Switch { value: Size, to: Mode }

// A switch that would leave an eager value with an on-demand input.
pub data Unsound { eager: Size, on_demand: Size }

// A switch that would take this value out of the mode that it's pinned to.
pub data Pinned { value: Size }

pub type Graph {
  pub readonly inputs: List<List<Size>> = [],
  pub readonly dependents: List<List<Size>> = [],
  pub readonly modes: List<Mode> = [],
  pub readonly pins: List<Mode?> = [],
  // These may have gaps, so that some values can be moved without touching the rest.
  pub readonly ranks: List<Int> = [],
  pub readonly min_rank: Int = 0,
  pub readonly max_rank: Int = 0,
}
  claim is_ordered(@inputs, @ranks) and is_reverse(@inputs, @dependents)
  claim @min_rank <= @max_rank and every rank in @ranks { @min_rank <= rank <= @max_rank }
  claim is_sound(@inputs, @modes) and keeps_pins(@pins, @modes)

pub fn Graph.new() -> Graph {
  claim result.size() == 0

  Graph {}
}

pub fn Graph.size(self) -> Size { @modes.size }

pub inline fn Graph.neighbors(self, direction: Direction, value: Size) -> [Size] {
  require value < @size()

  match direction {
    :to_dependents => @dependents[value]
    :to_inputs => @inputs[value]
  }
}

// Returns every value, with inputs before their dependents.
pub fn Graph.in_order(self) -> List<Size> {
  claim result == @by_rank()

  sorted_by_key(List<Size>.filled_by(@size(), value => value), @ranks)
}

// Returns every value, before its neighbors in this direction.
pub fn Graph.heading(self, direction: Direction) -> List<Size> {
  claim @is_heading(direction, result)

  var values = @in_order()
  if direction == :to_inputs { values.reverse() }
  values
}

// Puts values in the order of their keys.
pub fn sorted_by_key(take values: List<Size>, keys: [Int]) -> List<Size> {
  proved require every value in values { value < keys.size }
  claim result == by_key(old values, keys)

  values.sort_by_int(value => keys[value])
  proof any_stable_sort_will_do(values, old values, keys)
  values
}

// Adds a value, whose number is the graph's size before the call. It starts on demand.
pub fn Graph.add(edit self, take inputs: List<Size>) {
  require every input in inputs { input < @size() }
  claim @inputs == old @inputs + [old inputs]
  claim @modes == old @modes + [:on_demand] and @pins == old @pins + [none]

  value = @size()
  for input in inputs { @dependents[input].push(value) }
  @dependents.push([])
  @inputs.push(inputs)
  @modes.push(:on_demand)
  @pins.push(none)
  @max_rank += 1
  @ranks.push(@max_rank)
}

// Starts a value over, as if it had just been added with these inputs. Nothing may depend on it.
pub fn Graph.reset(edit self, value: Size, take inputs: List<Size>) {
  proved require value < @size(), every input in inputs { input < @size() }
  proved require @dependents[value].is_empty() and not inputs.has(value)
  claim @inputs == (old @inputs).with_item_at(value, old inputs)
  claim @modes == (old @modes).with_item_at(value, :on_demand)
  claim @pins == (old @pins).with_item_at(value, none)

  @pins[value] = none
  @modes[value] = :on_demand
  @max_rank += 1
  @ranks[value] = @max_rank
  @rewire(value, inputs)
}

// Ranks these values beyond all the others in this direction, and keeps their own order.
pub fn Graph.move(edit self, direction: Direction, values: Set<Size>) {
  proved require @is_closed(direction, values)
  claim @inputs == old @inputs and @modes == old @modes and @pins == old @pins
  claim every other in 0..@size() { values.has(other) or @ranks[other] == (old @ranks)[other] }
  claim every value in values {
    every other in 0..@size() { values.has(other) or @is_beyond(direction, value, other) }
  }

  ascending = sorted_by_key(values.keys(), @ranks)
  prove every value: Size { ascending.has(value) == values.has(value) }
  prove every later in 0..ascending.size {
    every earlier in 0..later { @ranks[ascending[earlier]] <= @ranks[ascending[later]] }
  }

  first = if direction == :to_dependents { @max_rank + 1 } else { @min_rank - ascending.size }
  for at, value in ascending {
    invariant @ranks.size == old @ranks.size
      and every done in 0..at { @ranks[ascending[done]] == first + done }
    invariant every other in 0..@ranks.size {
      ascending[..at].has(other) or @ranks[other] == (old @ranks)[other]
    }

    @ranks[value] = first + at
  }

  prove every value in ascending {
    first <= @ranks[value] < first + ascending.size and every input in @inputs[value] {
      not ascending.has(input) or @ranks[input] < @ranks[value]
    }
  }

  prove every value in 0..@inputs.size {
    every input in @inputs[value] {
      if direction == :to_inputs {
        values.has(input) or not values.has(value)
      } else {
        values.has(value) or not values.has(input)
      }
    }
  }

  @min_rank = min(@min_rank, first)
  @max_rank = max(@max_rank, first + ascending.size)
}

// Gives a value other inputs, which have to suit its rank and its mode already.
pub fn Graph.rewire(edit self, value: Size, take inputs: List<Size>) {
  require value < @size(), every input in inputs { input < @size() }
  proved require every input in inputs { @ranks[input] < @ranks[value] }
  proved require @modes[value] == :on_demand or every input in inputs { @modes[input] == :eager }
  claim @inputs == (old @inputs).with_item_at(value, old inputs)
  claim @modes == old @modes and @pins == old @pins

  // An input that stays is left alone, since it may have a great many dependents.
  before = Set.of(@inputs[value])
  after = Set.of(inputs)
  for input in before {
    invariant @dependents.size == @inputs.size and every each in 0..@dependents.size {
      every other: Size {
        @dependents[each].has(other)
          == ((old @dependents)[each].has(other)
            and (other != value or after.has(each) or _rest.has(each)))
      }
    }

    if not after.has(input) { unlist(edit @dependents[input], value) }
  }

  for input in after {
    invariant @dependents.size == @inputs.size and every each in 0..@dependents.size {
      every other: Size {
        @dependents[each].has(other)
          == if other == value {
            after.has(each) and (before.has(each) or not _rest.has(each))
          } else {
            (old @dependents)[each].has(other)
          }
      }
    }

    if not before.has(input) { @dependents[input].push(value) }
  }

  @inputs[value] = inputs
}

// Frees the spare room too, or every value that was once popular would still hold its share.
fn unlist(edit values: List<Size>, value: Size) {
  claim every other: Size {
    values.has(other) == (other != value and (old values).has(other))
  }

  values.retain(other => other != value)
  values.shrink_to_fit()
}

// Makes a switch, unless it would break a pin or leave an eager value with an on-demand input.
pub fn Graph.apply(edit self, switch: Switch) fails Pinned | Unsound {
  require switch.value < @size()
  spec wanted = (old @modes).with_item_at(switch.value, switch.to)

  claim succeeds == @allows(wanted)
  claim @modes == if succeeds { wanted } else { old @modes }
  claim @inputs == old @inputs and @pins == old @pins

  value = switch.value
  if @pins[value] == switch.to.other { fail Pinned { value } }
  match switch.to {
    :eager => for input in @inputs[value] {
      if @modes[input] == :on_demand { fail Unsound { eager: value, on_demand: input } }
    }
    :on_demand => for dependent in @dependents[value] {
      if @modes[dependent] == :eager { fail Unsound { eager: dependent, on_demand: value } }
    }
  }

  @modes[value] = switch.to
}

// Pins a value to the mode that it's in.
pub fn Graph.pin_in_place(edit self, value: Size) {
  require value < @size()
  claim @pins == (old @pins).with_item_at(value, some(@modes[value]))

  @pins[value] = @modes[value]
}

pub fn Graph.unpin(edit self, value: Size) {
  require value < @size()
  claim @pins == (old @pins).with_item_at(value, none)

  @pins[value] = none
}

// Whether the values could be in these modes.
pub spec fn Graph.allows(self, modes: [Mode]) -> Bool {
  is_sound(@inputs, modes) and keeps_pins(@pins, modes)
}

// Every pinned value is in the mode that it's pinned to.
pub spec fn keeps_pins(pins: [Mode?], modes: [Mode]) -> Bool {
  modes.size == pins.size and every value, pin in pins { pin is none or pin == modes[value] }
}

// Every input of an eager value is eager too.
pub spec fn is_sound(inputs: [List<Size>], modes: [Mode]) -> Bool {
  modes.size == inputs.size and every value in 0..inputs.size {
    every input in inputs[value] {
      input < modes.size and (modes[value] == :on_demand or modes[input] == :eager)
    }
  }
}

// Each value is ranked above its inputs.
pub spec fn is_ordered(inputs: [List<Size>], ranks: [Int]) -> Bool {
  ranks.size == inputs.size and every value in 0..inputs.size {
    every input in inputs[value] { input < inputs.size and ranks[input] < ranks[value] }
  }
}

pub spec fn by_key(values: [Size], keys: [Int]) -> [Size] {
  values.sorted_by(value => keys.get(value) else 0)
}

pub spec fn Graph.by_rank(self) -> [Int] {
  claim is_permutation(result, range_list(0, @size()))
  claim result.size == @size() and result.all_distinct(value => value)
  claim every value: Int { result.has(value) == (0 <= value < @size()) }
  claim every later in 0..result.size {
    every earlier in 0..later { @ranks[result[earlier]] <= @ranks[result[later]] }
  }

  by_key(range_list(0, @size()), @ranks)
}

// Every value comes once, and before its neighbors in this direction.
pub spec fn Graph.is_heading(self, direction: Direction, values: [Size]) -> Bool {
  values.size == @size()
    and values.all_distinct(value => value)
    and (every value: Size { values.has(value) == (value < @size()) })
    and every at, value in values {
      value < @size()
        and every earlier in 0..=at { not @neighbors(direction, value).has(values[earlier]) }
    }
}

pub spec fn Graph.is_beyond(self, direction: Direction, value: Size, other: Size) -> Bool {
  value < @size() and other < @size() and match direction {
    :to_dependents => @ranks[value] > @ranks[other]
    :to_inputs => @ranks[value] < @ranks[other]
  }
}

// No edge in this direction leads out of the set.
pub spec fn Graph.is_closed(self, direction: Direction, values: Set<Size>) -> Bool {
  every value in values {
    value < @size() and every other in @neighbors(direction, value) { values.has(other) }
  }
}

// The two lists describe the same edges, from opposite ends.
pub spec fn is_reverse(inputs: [List<Size>], dependents: [List<Size>]) -> Bool {
  dependents.size == inputs.size
    and (every value in 0..inputs.size {
      every input in inputs[value] { input < inputs.size and dependents[input].has(value) }
    })
    and every value in 0..inputs.size {
      every dependent in dependents[value] {
        dependent < inputs.size and inputs[dependent].has(value)
      }
    }
}

// The value is `other`, or depends on it through any chain of inputs.
pub spec fn Graph.depends_on(self, value: Int, other: Int) -> Bool {
  decreases (@ranks.get(value) else @min_rank) - @min_rank
  claim if result and value != other {
    0 <= value < @size() and 0 <= other < @size() and @ranks[other] < @ranks[value]
  }

  if value == other { return true }
  0 <= value < @size() and any input in @inputs[value] { @depends_on(input, other) }
}

// A write reaches all that depends on its source, and a read reaches all that its value depends on.
pub spec fn reaches(graph: Graph, direction: Direction, origin: Int, value: Int) -> Bool {
  match direction {
    :to_dependents => graph.depends_on(value, origin)
    :to_inputs => graph.depends_on(origin, value)
  }
}
