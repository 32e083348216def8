// The dependency graph and each value's mode. Values are numbered in the order that they're added,
// and inputs have to be added first, so there are no cycles and the numbers are a dependency order.

pub table Mode | other: Mode {
  eager        | :on_demand
  on_demand    | :eager
}

// Puts one value in a mode.
pub data Switch { value: Size, to: Mode }

// A switch that would leave an eager value with an on-demand input.
pub data Unsound { eager: Size, on_demand: Size }

pub type Graph {
  pub readonly inputs: List<List<Size>> = [],
  pub readonly dependents: List<List<Size>> = [],
  pub readonly modes: List<Mode> = [],
}
  claim is_ordered(@inputs) and is_reverse(@inputs, @dependents)
  claim is_sound(@inputs, @modes)

pub fn Graph.new() -> Graph {
  claim result.size() == 0

  Graph {}
}

pub fn Graph.size(self) -> Size { @modes.size }

// Adds a value, whose number is the graph's size before the call. It starts on demand.
pub fn Graph.add(edit self, take inputs: List<Size>) {
  require every input in inputs { input < @size() }
  claim @inputs == old @inputs + [old inputs]
  claim @modes == old @modes + [:on_demand]

  value = @size()
  for input in inputs { @dependents[input].push(value) }
  @dependents.push([])
  @inputs.push(inputs)
  @modes.push(:on_demand)
}

// Makes a switch, unless it would leave an eager value with an on-demand input.
pub fn Graph.apply(edit self, switch: Switch) fails Unsound {
  require switch.value < @size()
  spec wanted = (old @modes).with_item_at(switch.value, switch.to)

  claim succeeds == is_sound(@inputs, wanted)
  claim @modes == if succeeds { wanted } else { old @modes }
  claim @inputs == old @inputs

  value = switch.value
  match switch.to {
    :eager => for input in @inputs[value] {
      if @modes[input] == :on_demand { fail Unsound { eager: value, on_demand: input } }
    }
    :on_demand => for dependent in @dependents[value] {
      if @modes[dependent] == :eager { fail Unsound { eager: dependent, on_demand: value } }
    }
  }

  @modes[value] = switch.to
}

// Every input of an eager value is eager too.
pub spec fn is_sound(inputs: [List<Size>], modes: [Mode]) -> Bool {
  modes.size == inputs.size and every value in 0..inputs.size {
    every input in inputs[value] {
      input < modes.size and (modes[value] == :on_demand or modes[input] == :eager)
    }
  }
}

// Each value comes after its inputs.
pub spec fn is_ordered(inputs: [List<Size>]) -> Bool {
  every value in 0..inputs.size {
    every input in inputs[value] { input < value }
  }
}

// The two lists describe the same edges, from opposite ends.
pub spec fn is_reverse(inputs: [List<Size>], dependents: [List<Size>]) -> Bool {
  dependents.size == inputs.size
    and (every value in 0..inputs.size {
      every input in inputs[value] { input < inputs.size and dependents[input].has(value) }
    })
    and every value in 0..inputs.size {
      every dependent in dependents[value] {
        dependent < inputs.size and inputs[dependent].has(value)
      }
    }
}
