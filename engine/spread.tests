import random
import ./samples

test "a rate counts once at the far end of a hundred diamonds" {
  var graph = Graph.new()
  graph.add([])
  for _ in 0..100 {
    top = graph.size() - 1
    graph.add([top])
    graph.add([top])
    graph.add([top + 1, top + 2])
  }

  only_first = List.filled_by(graph.size(), value => if value == 0 { 3.0 } else { 0.0 })
  expect to_dependents(graph, only_first).all(rate => rate == 3.0)
  expect to_inputs(graph, only_first.reversed()).all(rate => rate == 3.0)
}

test "an input that's listed twice passes a rate on once" {
  var graph = Graph.new()
  graph.add([])
  graph.add([0, 0])
  expect to_dependents(graph, [3.0, 0.0]) == [3.0, 3.0]
  expect to_inputs(graph, [0.0, 5.0]) == [5.0, 5.0]
}

// The rates are whole numbers, so their sums are exact in any order.
test "it agrees with a search from each value, across several batches" (size: u8, seed: Int) {
  var rng = random.new(seed)
  graph = samples.random_graph(edit rng, size)
  rates = List.filled_by(size, _ => if rng.chance(0.2) { 0.0 } else { F64(rng.below(1_000)) })
  var downstream = List.filled(size, 0.0), upstream = List.filled(size, 0.0)
  for value in 0..graph.size() {
    var is_needed = List.filled(size, false)
    is_needed[value] = true
    for other in reverse 0..value + 1 {
      if not is_needed[other] { continue }
      downstream[value] += rates[other]
      upstream[other] += rates[value]
      for input in graph.inputs[other] { is_needed[input] = true }
    }
  }

  expect to_dependents(graph, rates) == downstream
  expect to_inputs(graph, rates) == upstream

  (mixed, numbers) = samples.shuffled(graph, edit rng)
  mixed_rates = samples.renumbered(rates, numbers)
  expect to_dependents(mixed, mixed_rates) == samples.renumbered(downstream, numbers)
  expect to_inputs(mixed, mixed_rates) == samples.renumbered(upstream, numbers)
}
