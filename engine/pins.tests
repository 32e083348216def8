import random
import ./samples

// Each value needs the one before it, and all are on demand.
fn chain() -> Graph {
  var graph = Graph.new()
  graph.add([])
  graph.add([0])
  graph.add([1])
  graph
}

test "a pin drags inputs to eager, and dependents to on demand" {
  var graph = chain()
  expect pin(edit graph, 2, :eager).map(switch => switch.value) == [0, 1, 2]
  graph.unpin(2)
  expect pin(edit graph, 1, :on_demand).map(switch => switch.value) == [2, 1]
  expect graph.modes == [:eager, :on_demand, :on_demand]
}

test "a pin that contradicts another is refused, even at a distance" {
  var graph = chain()
  expect pin(edit graph, 0, :on_demand) == []
  expect pin(edit graph, 2, :eager) fails Pinned { value: 0 }
  expect pin(edit graph, 0, :eager) fails Pinned { value: 0 }
}

test "a pin is refused only if no boundary keeps it, and switches only what it must" (seed: Int) {
  var rng = random.new(seed)
  before = samples.any_graph(edit rng, 7)
  boundaries = samples.allowed_boundaries(before)
  for value in 0..before.size() {
    for mode in Mode.all {
      var graph = copy before
      keeping = boundaries.filter(modes => modes[value] == mode)
      if keeping.is_empty() {
        expect pin(edit graph, value, mode) fails Pinned { .. }
        expect graph == before
      } else {
        switches = pin(edit graph, value, mode)
        expect samples.follow(before, switches) == graph.modes
        expect keeping.has(graph.modes) and graph.pins[value] == mode
        expect switches.all(switch => keeping.all(modes => modes[switch.value] == switch.to))
      }
    }
  }
}
