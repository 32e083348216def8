import graph as flows
import random
import ./samples

fn total_gain(gains: [i128], modes: [Mode]) -> i128 {
  var total: i128 = 0
  for value, mode in modes {
    if mode == :eager { total += gains[value] }
  }

  total
}

test "two values can share the cost of an input that neither could pay for" {
  inputs: List<List<Size>> = [[], [0], [0]]
  expect minimum_cut(inputs, [-10, 6, 6]).modes == [:eager, :eager, :eager]
  expect minimum_cut(inputs, [-10, 6, 3]).modes == [:on_demand, :on_demand, :on_demand]
}

test "an empty graph has an empty cut" { expect minimum_cut([], []).modes == [] }

test "no sound boundary gains more" (seed: Int) {
  var rng = random.new(seed)
  graph = samples.random_graph(edit rng, 8)
  scale = i128(1) << rng.below(100)
  gains = List.filled_by(8, _ => scale * rng.between(-9, 9))
  boundaries = samples.sound_boundaries(graph)
  cut = minimum_cut(graph.inputs, gains)
  expect boundaries.has(cut.modes)
  expect boundaries.all(modes => total_gain(gains, modes) <= total_gain(gains, cut.modes))
}

test "on larger graphs, it agrees with the standard library's maximum flow" (size: u8, seed: Int) {
  var rng = random.new(seed)
  graph = samples.random_graph(edit rng, size)

  // Inputs tend to lose and dependents to gain, or there would be little to pay for.
  gains = List.filled_by(size, value => i128(rng.between(-300, 300) + 2 * value - size))
  source = graph.size()
  sink = source + 1
  var edges = List<(Int, Int)>(), capacities = List<u32>()
  for value, gain in gains {
    edges.push(if gain > 0 { (source, value) } else { (value, sink) })
    capacities.push(u32(gain.abs()))
    for input in graph.inputs[value] {
      edges.push((value, input))
      capacities.push(u32.max_value())
    }
  }

  network = flows.Network.from_edges(sink + 1, edges) else panic("the edges are in range")
  best = gains.sum(gain => max(gain, 0)) - network.max_flow(source, sink, capacities).total
  expect total_gain(gains, minimum_cut(graph.inputs, gains).modes) == best
}
