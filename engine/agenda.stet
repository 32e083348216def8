// Puts a plan's switches in order, so that the best come as early as they safely can.

import ./graph { Graph, Switch, is_sound, sorted_by_key }
import ./order { after, flipped, is_direct, is_safe_order }
import ./pins { pull }

// A value that's waiting for others to switch, with those that haven't had their turn, best last.
type Waiter { value: Size, awaited: List<Size> }

// Returns the switches that put each of `values` in its other mode. They go in the order given,
// except that just before each come any others that it waits for, listed in the same way.
pub fn best_first(graph: Graph, values: [Size]) -> List<Switch> {
  require every value in values { value < graph.size() }
  proved require is_sound(graph.inputs, flipped(graph.modes, values))
  claim is_safe_order(graph.inputs, graph.modes, result)
  claim after(graph.modes, result) == flipped(graph.modes, values)
  claim is_direct(graph.modes, result) and every switch in result { values.has(switch.value) }

  var places = List.filled(graph.size(), 0), is_left = List.filled(graph.size(), false)
  for place, value in values {
    places[value] = place
    is_left[value] = true
  }

  // Each value on the path waits for the next. A chain may be too long for recursion.
  var switches = List<Switch>(), path = List<Waiter>()
  for best in values {
    if is_left[best] { path.push(waiter(graph, best, is_left, places)) }
    while edit path.last() is some(last) {
      if last.awaited.pop() is some(next) {
        if is_left[next] { path.push(waiter(graph, next, is_left, places)) }
      } else {
        switches.push(Switch { value: last.value, to: graph.modes[last.value].other })
        is_left[last.value] = false
        _ = path.pop()
      }
    }
  }

  switches
}

// A switch to eager waits for those of the value's inputs, and one to on demand for those of its
// dependents.
fn waiter(graph: Graph, value: Size, is_left: [Bool], places: [Int]) -> Waiter {
  neighbors = graph.neighbors(pull(graph.modes[value].other), value)
  var awaited = sorted_by_key(neighbors.filter(other => is_left[other]), places)
  awaited.reverse()
  Waiter { value, awaited }
}
