import random
import ./samples

// Twenty separate chains, which were added side by side.
fn has_shallow_chains(length: Size, direction: Direction) -> Bool {
  var graph = Graph.new()
  for value in 0..20 * length {
    graph.add(if value < 20 { [] } else { [value - 20] })
  }

  is_shallow(graph, direction, graph.heading(direction))
}

test has_shallow_chains {
  0, :to_inputs      => true
  33, :to_inputs     => true
  33, :to_dependents => true
  34, :to_inputs     => false
  34, :to_dependents => false
}

// Three chains, which were added side by side and now and then cross.
fn batch_order(direction: Direction) -> Text {
  var graph = Graph.new()
  for value in 0..30 {
    offsets: List<Int> = if value % 7 == 0 { [3, 6, 1] } else { [3, 6] }
    graph.add(offsets.filter_map(back => Size.of(value - back)))
  }

  Grouping.new(graph, direction).batch_order.map(value => "{value}").join(" ")
}

// Another order would be as right, but it would change the last digits of users' rates.
test batch_order {
  :to_inputs     => "27 28 29 21 24 18 14 17 20 23 26 15 7 10 13 16 19 22 25 11 3 6 9 12 5 8 1 4 0 2"
  :to_dependents => "12 9 6 3 0 1 15 20 17 14 11 8 5 2 13 10 7 4 24 21 18 23 25 22 19 16 27 26 28 29"
}

test "in a layout, every value comes once, and before its neighbors" (size: u8, seed: Int) {
  var rng = random.new(seed)
  graph = samples.any_graph(edit rng, size)
  direction = each(Direction.all)
  var seen = Set<Size>()
  for value in Grouping.new(graph, direction).layout {
    expect seen.add(value) and not graph.neighbors(direction, value).any(other => seen.has(other))
  }

  expect seen.size == size
}

test "chains that were added side by side are laid out in long runs" {
  chains = 20
  var graph = Graph.new()
  for value in 0..40_000 {
    graph.add(if value < chains { [] } else { [value - chains] })
  }

  values = Grouping.new(graph, each(Direction.all)).layout
  expect values.chunks_by(value => value % chains).size < values.size / 10
}
