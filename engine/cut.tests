import graph as flows
import random
import ./graph { Graph }
import ./samples
import ./verify

fn summed_worth(worths: [i128], modes: [Mode]) -> i128 {
  var total: i128 = 0
  for value, mode in modes {
    if mode == :eager { total += worths[value] }
  }

  total
}

test "two values can share the cost of an input that neither could pay for" {
  var graph = Graph.new()
  graph.add([])
  graph.add([0])
  graph.add([0])
  expect minimum_cut(graph, [-10, 6, 6]).modes == [:eager, :eager, :eager]
  expect minimum_cut(graph, [-10, 6, 3]).modes == [:on_demand, :on_demand, :on_demand]
}

test "an empty graph has an empty cut" { expect minimum_cut(Graph.new(), []).modes == [] }

test "no sound boundary is worth more" (seed: Int) {
  var rng = random.new(seed)
  graph = samples.random_graph(edit rng, 8)
  scale = i128(1) << rng.below(100)
  worths = List.filled_by(8, _ => scale * rng.between(-9, 9))
  boundaries = samples.sound_boundaries(graph)
  cut = minimum_cut(graph, worths)
  expect boundaries.has(cut.modes)
  expect boundaries.all(modes => summed_worth(worths, modes) <= summed_worth(worths, cut.modes))
}

test "on larger graphs, it agrees with the standard library's maximum flow" (size: u8, seed: Int) {
  var rng = random.new(seed)
  graph = samples.random_graph(edit rng, size)

  // Inputs tend to be worse off eager and dependents better, or there would be little to pay for.
  worths = List.filled_by(size, value => i128(rng.between(-300, 300) + 2 * value - size))
  source = graph.size()
  sink = source + 1
  var edges = List<(Int, Int)>(), capacities = List<u32>()
  for value, worth in worths {
    edges.push(if worth > 0 { (source, value) } else { (value, sink) })
    capacities.push(u32(worth.abs()))
    for input in graph.inputs[value] {
      edges.push((value, input))
      capacities.push(u32.max_value())
    }
  }

  network = flows.Network.from_edges(sink + 1, edges) else panic("the edges are in range")
  best = worths.sum(worth => max(worth, 0)) - network.max_flow(source, sink, capacities).total
  expect summed_worth(worths, minimum_cut(graph, worths).modes) == best
}

// It's zero half of the time, and otherwise has any sign and size up to a million.
fn any_amount(edit rng: random.Rng) -> Int {
  if rng.chance(0.5) {
    0
  } else {
    10.pow(rng.below(7)) * if rng.chance(0.5) { 1 } else { -1 }
  }
}

// Repeats a few values over and over, as a graph with some for each day does. A value's inputs are
// among the last few.
fn repeating_graph(edit rng: random.Rng, period: Int, size: Size) -> Graph {
  offsets =
    List.filled_by(period, _ => List.filled_by(rng.below(4), _ => 1 + rng.below(2 * period)))
  var graph = Graph.new()
  for value in 0..size {
    graph.add(offsets[value % period].filter_map(back => Size.of(value - back)))
  }

  graph
}

// The worths cancel out in each period, apart from what's laid over them. So a little is left at
// many values, and has far to go.
fn repeating_worths(edit rng: random.Rng, period: Int, size: Size) -> List<i128> {
  swing = if rng.chance(0.7) { 1_000_000 } else { 0 }
  levels = List.filled_by(period, _ => rng.between(-2, 2) * swing)
  bias = any_amount(edit rng) - levels.sum()
  slope = any_amount(edit rng)
  noise = any_amount(edit rng).abs()
  var worths = List.filled_by(size, value => {
    trend = slope * (2 * value - size) / size
    levels[value % period] * period + bias + trend + rng.between(-noise, noise)
  })

  worths[0] += any_amount(edit rng) * size
  worths[size - 1] += any_amount(edit rng) * size

  // As in a real plan, none is zero.
  worths.map(worth => i128(2 * worth - 1))
}

// Draws a long graph and its worths for each seed, lets `reshape` change them, and expects the
// search to find the best cut in a few hundred passes at most. Half of them take about 4, and a
// search that's quadratic takes thousands. The seeds are fixed, since no simple search is quick on
// every graph: see "Size and speed" in the README.
fn expect_few_passes(seeds: Int, reshape: fn(edit random.Rng, edit Graph, edit List<i128>)) {
  size = 10_000
  for seed in 0..seeds {
    var rng = random.new(seed)
    period = 1 + rng.below(4)
    var graph = repeating_graph(edit rng, period, size)
    var worths = repeating_worths(edit rng, period, size)
    reshape(edit rng, edit graph, edit worths)
    cut = minimum_cut(graph, worths)
    expect verify.is_best(graph, List.filled(graph.size(), false), worths, cut)
    passes = cut.work / (graph.size() + cut.payments.size)
    expect passes <= 300
  }
}

test "the search takes a few hundred passes over a long graph at most, whatever the worths" {
  set_time_limit(120s)
  expect_few_passes(1_000, (_, _, _) => {})
}

fn shuffle_numbers(edit rng: random.Rng, edit graph: Graph, edit worths: List<i128>) {
  (mixed, numbers) = samples.shuffled(graph, edit rng)
  graph = mixed
  worths = samples.renumbered(worths, numbers)
}

test "the search is as quick when edits have left the numbers in no order" {
  set_time_limit(120s)
  expect_few_passes(1_000, shuffle_numbers)
}

// Some of a long graph's values: all of them, or evenly spaced ones, and perhaps only in one part.
fn any_run(edit rng: random.Rng, size: Size) -> List<Size> {
  spacing = if rng.chance(0.5) { 1 } else { 1 + rng.below(20) }
  first = if rng.chance(0.7) { rng.below(spacing) } else { rng.below(size) }
  end = if rng.chance(0.7) { size } else { first + rng.below(size - first) }
  List.filled_by((end - first).ceil_div(spacing), at => first + at * spacing)
}

// Adds inputs that many values share, and summaries of many values. Each is a shortcut between
// values that are far apart, but only a little can pass through it to each of them.
fn add_shared_values(edit rng: random.Rng, edit graph: Graph, edit worths: List<i128>) {
  size = graph.size()
  for _ in 0..1 + rng.below(4) {
    run = any_run(edit rng, size)
    amount = i128(any_amount(edit rng).abs()) * rng.below(size) + 1
    shared = graph.size()
    if rng.chance(0.5) {
      graph.add(run)
      worths.push(amount)
    } else {
      graph.add([])
      graph.move(:to_inputs, Set.of([shared]))
      for value in run { graph.rewire(value, graph.inputs[value] + [shared]) }
      worths.push(-amount)
    }
  }
}

test "the search is as quick when a long graph has shared inputs and summaries" {
  set_time_limit(120s)
  expect_few_passes(500, add_shared_values)
}

// Otherwise a plan would depend on how many rounds its search took.
test "of the best sets, it always finds the largest" (seed: Int) {
  var rng = random.new(seed)
  graph = repeating_graph(edit rng, 1 + rng.below(4), 500)
  worths = List.filled_by(500, value => i128(rng.between(-2, 2) + value / 250 * 2 - 1))
  without_ties = worths.map(worth => 1_000 * worth + 1)
  expect minimum_cut(graph, worths).modes == minimum_cut(graph, without_ties).modes
}
