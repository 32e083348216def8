import random
import ./samples

fn needs(graph: Graph, value: Size, other: Size) -> Bool {
  value == other or graph.inputs[value].any(input => needs(graph, input, other))
}

test "there's a loop just if an input needs the value, and otherwise the move makes room" (
  seed: Int,
) {
  var rng = random.new(seed)
  var graph = samples.any_graph(edit rng, 10)
  value: Size = rng.below(10)
  inputs = List<Size>.filled_by(rng.below(4), _ => rng.below(10))
  move = move_for(graph, value, inputs) catch found {
    expect found.values[0] == value and Set.of(found.values).size == found.values.size
    around = found.values + [value]
    expect inputs.has(around[1])
    for at in 2..around.size { expect graph.inputs[around[at - 1]].has(around[at]) }
    return
  }

  expect not inputs.any(input => needs(graph, input, value))
  graph.move(move.direction, move.values)
  expect inputs.all(input => graph.ranks[input] < graph.ranks[value])
  for each, its_inputs in graph.inputs {
    expect its_inputs.all(input => graph.ranks[input] < graph.ranks[each])
  }
}

// Values 0 and 101 stand alone, and each of the others needs the one before it.
fn chain_between_two() -> Graph {
  var graph = Graph.new()
  graph.add([])
  graph.add([])
  for value in 2..=100 { graph.add([value - 1]) }
  graph.add([])
  graph
}

fn moved(value: Size, input: Size) -> List<Size> fails Loop {
  move_for(chain_between_two(), value, [input]).values.keys()
}

// Only the smaller side moves, and nothing does if the ranks suit already.
test moved {
  0, 100   => [0]
  1, 101   => [101]
  101, 100 => []
}
