import graph as flows
import random
import ./graph { Graph }
import ./samples
import ./verify

fn total_gain(gains: [i128], modes: [Mode]) -> i128 {
  var total: i128 = 0
  for value, mode in modes {
    if mode == :eager { total += gains[value] }
  }

  total
}

test "two values can share the cost of an input that neither could pay for" {
  var graph = Graph.new()
  graph.add([])
  graph.add([0])
  graph.add([0])
  expect minimum_cut(graph, [-10, 6, 6]).modes == [:eager, :eager, :eager]
  expect minimum_cut(graph, [-10, 6, 3]).modes == [:on_demand, :on_demand, :on_demand]
}

test "an empty graph has an empty cut" { expect minimum_cut(Graph.new(), []).modes == [] }

test "no sound boundary gains more" (seed: Int) {
  var rng = random.new(seed)
  graph = samples.random_graph(edit rng, 8)
  scale = i128(1) << rng.below(100)
  gains = List.filled_by(8, _ => scale * rng.between(-9, 9))
  boundaries = samples.sound_boundaries(graph)
  cut = minimum_cut(graph, gains)
  expect boundaries.has(cut.modes)
  expect boundaries.all(modes => total_gain(gains, modes) <= total_gain(gains, cut.modes))
}

test "on larger graphs, it agrees with the standard library's maximum flow" (size: u8, seed: Int) {
  var rng = random.new(seed)
  graph = samples.random_graph(edit rng, size)

  // Inputs tend to lose and dependents to gain, or there would be little to pay for.
  gains = List.filled_by(size, value => i128(rng.between(-300, 300) + 2 * value - size))
  source = graph.size()
  sink = source + 1
  var edges = List<(Int, Int)>(), capacities = List<u32>()
  for value, gain in gains {
    edges.push(if gain > 0 { (source, value) } else { (value, sink) })
    capacities.push(u32(gain.abs()))
    for input in graph.inputs[value] {
      edges.push((value, input))
      capacities.push(u32.max_value())
    }
  }

  network = flows.Network.from_edges(sink + 1, edges) else panic("the edges are in range")
  best = gains.sum(gain => max(gain, 0)) - network.max_flow(source, sink, capacities).total
  expect total_gain(gains, minimum_cut(graph, gains).modes) == best
}

// It's zero half of the time, and otherwise has any sign and size up to a million.
fn any_amount(edit rng: random.Rng) -> Int {
  if rng.chance(0.5) {
    0
  } else {
    10.pow(rng.below(7)) * if rng.chance(0.5) { 1 } else { -1 }
  }
}

// Repeats a few values over and over, as a graph with some for each day does. A value's inputs are
// among the last few.
fn repeating_graph(edit rng: random.Rng, period: Int, size: Size) -> Graph {
  offsets =
    List.filled_by(period, _ => List.filled_by(rng.below(4), _ => 1 + rng.below(2 * period)))
  var graph = Graph.new()
  for value in 0..size {
    graph.add(offsets[value % period].filter_map(back => Size.of(value - back)))
  }

  graph
}

// The gains cancel out in each period, apart from what's laid over them. So a little is left at
// many values, and has far to go.
fn repeating_gains(edit rng: random.Rng, period: Int, size: Size) -> List<i128> {
  swing = if rng.chance(0.7) { 1_000_000 } else { 0 }
  levels = List.filled_by(period, _ => rng.between(-2, 2) * swing)
  bias = any_amount(edit rng) - levels.sum()
  slope = any_amount(edit rng)
  noise = any_amount(edit rng).abs()
  var gains = List.filled_by(size, value => {
    trend = slope * (2 * value - size) / size
    levels[value % period] * period + bias + trend + rng.between(-noise, noise)
  })

  gains[0] += any_amount(edit rng) * size
  gains[size - 1] += any_amount(edit rng) * size

  // As in a real plan, none is zero.
  gains.map(gain => i128(2 * gain - 1))
}

// Draws a long graph and its gains for each seed, lets `reshape` change them, and expects the
// search to find the best cut in a few hundred passes at most. Half of them take about 4, and a
// search that's quadratic takes thousands. The seeds are fixed, since no simple search is quick on
// every graph: see "Size" in the README.
fn expect_few_passes(seeds: Int, reshape: fn(edit random.Rng, edit Graph, edit List<i128>)) {
  size = 10_000
  for seed in 0..seeds {
    var rng = random.new(seed)
    period = 1 + rng.below(4)
    var graph = repeating_graph(edit rng, period, size)
    var gains = repeating_gains(edit rng, period, size)
    reshape(edit rng, edit graph, edit gains)
    cut = minimum_cut(graph, gains)
    expect verify.is_best(graph, List.filled(graph.size(), false), gains, cut)
    passes = cut.work / (graph.size() + cut.payments.size)
    expect passes <= 300
  }
}

test "the search takes a few hundred passes over a long graph at most, whatever the gains" {
  set_time_limit(120s)
  expect_few_passes(1_000, (_, _, _) => {})
}

fn shuffle_numbers(edit rng: random.Rng, edit graph: Graph, edit gains: List<i128>) {
  (mixed, numbers) = samples.shuffled(graph, edit rng)
  graph = mixed
  gains = samples.renumbered(gains, numbers)
}

test "the search is as quick when edits have left the numbers in no order" {
  set_time_limit(120s)
  expect_few_passes(1_000, shuffle_numbers)
}

// Some of a long graph's values: all of them, or evenly spaced ones, and perhaps only in one part.
fn any_run(edit rng: random.Rng, size: Size) -> List<Size> {
  spacing = if rng.chance(0.5) { 1 } else { 1 + rng.below(20) }
  first = if rng.chance(0.7) { rng.below(spacing) } else { rng.below(size) }
  end = if rng.chance(0.7) { size } else { first + rng.below(size - first) }
  List.filled_by((end - first).ceil_div(spacing), at => first + at * spacing)
}

// Adds inputs that many values share, and summaries of many values. Each is a shortcut between
// values that are far apart, but only a little can pass through it to each of them.
fn add_shared_values(edit rng: random.Rng, edit graph: Graph, edit gains: List<i128>) {
  size = graph.size()
  for _ in 0..1 + rng.below(4) {
    run = any_run(edit rng, size)
    amount = i128(any_amount(edit rng).abs()) * rng.below(size) + 1
    shared = graph.size()
    if rng.chance(0.5) {
      graph.add(run)
      gains.push(amount)
    } else {
      graph.add([])
      graph.move(:to_inputs, Set.of([shared]))
      for value in run { graph.rewire(value, graph.inputs[value] + [shared]) }
      gains.push(-amount)
    }
  }
}

test "the search is as quick when a long graph has shared inputs and summaries" {
  set_time_limit(120s)
  expect_few_passes(500, add_shared_values)
}

// Otherwise a plan would depend on how many rounds its search took.
test "of the best sets, it always finds the largest" (seed: Int) {
  var rng = random.new(seed)
  graph = repeating_graph(edit rng, 1 + rng.below(4), 500)
  gains = List.filled_by(500, value => i128(rng.between(-2, 2) + value / 250 * 2 - 1))
  without_ties = gains.map(gain => 1_000 * gain + 1)
  expect minimum_cut(graph, gains).modes == minimum_cut(graph, without_ties).modes
}
