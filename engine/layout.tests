import random
import ./samples

test "every value comes once, and before its neighbors" (size: u8, seed: Int) {
  var rng = random.new(seed)
  graph = samples.any_graph(edit rng, size)
  direction = each(Direction.all)
  var seen = Set<Size>()
  for value in laid_out(graph, direction) {
    expect seen.add(value) and not graph.neighbors(direction, value).any(other => seen.has(other))
  }

  expect seen.size == size
}

test "chains that were added side by side are laid out in long runs" {
  chains = 20
  var graph = Graph.new()
  for value in 0..40_000 {
    graph.add(if value < chains { [] } else { [value - chains] })
  }

  values = laid_out(graph, each(Direction.all))
  expect values.chunks_by(value => value % chains).size < values.size / 10
}
