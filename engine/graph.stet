// The dependency graph and each value's mode. Values are numbered in the order that they're added,
// and inputs have to be added first, so there are no cycles and the numbers are a dependency order.

pub table Mode | other: Mode {
  eager        | :on_demand
  on_demand    | :eager
}

// Puts one value in a mode.
pub data Switch { value: Size, to: Mode }

// A switch that would leave an eager value with an on-demand input.
pub data Unsound { eager: Size, on_demand: Size }

// A switch that would take this value out of the mode that it's pinned to.
pub data Pinned { value: Size }

pub type Graph {
  pub readonly inputs: List<List<Size>> = [],
  pub readonly dependents: List<List<Size>> = [],
  pub readonly modes: List<Mode> = [],
  pub readonly pins: List<Mode?> = [],
}
  claim is_ordered(@inputs) and is_reverse(@inputs, @dependents)
  claim is_sound(@inputs, @modes) and keeps_pins(@pins, @modes)

pub fn Graph.new() -> Graph {
  claim result.size() == 0

  Graph {}
}

pub fn Graph.size(self) -> Size { @modes.size }

// Adds a value, whose number is the graph's size before the call. It starts on demand.
pub fn Graph.add(edit self, take inputs: List<Size>) {
  require every input in inputs { input < @size() }
  claim @inputs == old @inputs + [old inputs]
  claim @modes == old @modes + [:on_demand] and @pins == old @pins + [none]

  value = @size()
  for input in inputs { @dependents[input].push(value) }
  @dependents.push([])
  @inputs.push(inputs)
  @modes.push(:on_demand)
  @pins.push(none)
}

// Makes a switch, unless it would break a pin or leave an eager value with an on-demand input.
pub fn Graph.apply(edit self, switch: Switch) fails Pinned | Unsound {
  require switch.value < @size()
  spec wanted = (old @modes).with_item_at(switch.value, switch.to)

  claim succeeds == @allows(wanted)
  claim @modes == if succeeds { wanted } else { old @modes }
  claim @inputs == old @inputs and @pins == old @pins

  value = switch.value
  if @pins[value] == switch.to.other { fail Pinned { value } }
  match switch.to {
    :eager => for input in @inputs[value] {
      if @modes[input] == :on_demand { fail Unsound { eager: value, on_demand: input } }
    }
    :on_demand => for dependent in @dependents[value] {
      if @modes[dependent] == :eager { fail Unsound { eager: dependent, on_demand: value } }
    }
  }

  @modes[value] = switch.to
}

// Pins a value to the mode that it's in.
pub fn Graph.pin_in_place(edit self, value: Size) {
  require value < @size()
  claim @pins == (old @pins).with_item_at(value, some(@modes[value]))

  @pins[value] = @modes[value]
}

pub fn Graph.unpin(edit self, value: Size) {
  require value < @size()
  claim @pins == (old @pins).with_item_at(value, none)

  @pins[value] = none
}

// Whether the values could be in these modes.
pub spec fn Graph.allows(self, modes: [Mode]) -> Bool {
  is_sound(@inputs, modes) and keeps_pins(@pins, modes)
}

// Every pinned value is in the mode that it's pinned to.
pub spec fn keeps_pins(pins: [Mode?], modes: [Mode]) -> Bool {
  modes.size == pins.size and every value, pin in pins { pin is none or pin == modes[value] }
}

// Every input of an eager value is eager too.
pub spec fn is_sound(inputs: [List<Size>], modes: [Mode]) -> Bool {
  modes.size == inputs.size and every value in 0..inputs.size {
    every input in inputs[value] {
      input < modes.size and (modes[value] == :on_demand or modes[input] == :eager)
    }
  }
}

// Each value comes after its inputs.
pub spec fn is_ordered(inputs: [List<Size>]) -> Bool {
  every value in 0..inputs.size {
    every input in inputs[value] { input < value }
  }
}

// The two lists describe the same edges, from opposite ends.
pub spec fn is_reverse(inputs: [List<Size>], dependents: [List<Size>]) -> Bool {
  dependents.size == inputs.size
    and (every value in 0..inputs.size {
      every input in inputs[value] { input < inputs.size and dependents[input].has(value) }
    })
    and every value in 0..inputs.size {
      every dependent in dependents[value] {
        dependent < inputs.size and inputs[dependent].has(value)
      }
    }
}

// The value is `other`, or depends on it through any chain of inputs.
pub spec fn depends_on(inputs: [List<Size>], value: Int, other: Int) -> Bool {
  decreases max(value, 0)
  claim if result { other <= value }

  if value == other { return true }
  0 <= value < inputs.size
    and any input in inputs[value] { input < value and depends_on(inputs, input, other) }
}
