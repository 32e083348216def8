// Puts switches in an order that's safe at every step.

import ./graph { Graph, Mode, Switch, is_sound }
import ./switches { after, flipped, is_safe_order }

// Returns the switches that put each of `values` in its other mode. Those to on demand come first,
// dependents before inputs, and then those to eager, inputs before dependents. So whatever is eager
// partway through is eager at the start or at the end too.
pub fn switches_for(graph: Graph, values: [Size]) -> List<Switch> {
  require every value in values { value < graph.size() }
  proved require is_sound(graph.inputs, flipped(graph.modes, values))
  claim is_safe_order(graph.inputs, graph.modes, result)
  claim after(graph.modes, result) == flipped(graph.modes, values)
  claim every switch in result {
    values.has(switch.value) and switch.to != graph.modes[switch.value]
  }

  claim if values.all_distinct(value => value) { result.all_distinct(switch => switch.value) }

  ascending = values.sorted_by(value => graph.ranks[value])
  var switches = List<Switch>()
  for at, value in reverse ascending {
    invariant every switch in switches { ascending[at..].has(switch.value) }
    invariant is_safe_order(graph.inputs, graph.modes, switches)

    invariant every other in 0..graph.size() {
      after(graph.modes, switches)[other]
        == if ascending[at..].has(other) { :on_demand } else { graph.modes[other] }
    }

    if graph.modes[value] == :eager { switches.push(Switch { value, to: :on_demand }) }
  }

  for at, value in ascending {
    invariant every switch in switches {
      graph.modes[switch.value] == :eager or ascending[..at].has(switch.value)
    }

    // A value's inputs have lower ranks, so any that had to turn eager already have.
    invariant is_safe_order(graph.inputs, graph.modes, switches)
    invariant every other in 0..graph.size() {
      after(graph.modes, switches)[other]
        == if ascending[..at].has(other) {
          graph.modes[other].other
        } else if ascending.has(other) {
          :on_demand
        } else {
          graph.modes[other]
        }
    }

    if graph.modes[value] == :on_demand {
      spec so_far = after(graph.modes, switches)
      prove every input in graph.inputs[value] { so_far[input] == :eager } by {
        prove ascending[..at].has(input) == ascending.has(input)
      }

      switches.push(Switch { value, to: :eager })
    }
  }

  switches
}
