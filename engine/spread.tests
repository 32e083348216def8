import random
import ./samples

test "a rate counts once at the far end of a hundred diamonds" {
  var graph = Graph.new()
  graph.add([])
  for _ in 0..100 {
    top = graph.size() - 1
    graph.add([top])
    graph.add([top])
    graph.add([top + 1, top + 2])
  }

  only_first = List.filled_by(graph.size(), value => if value == 0 { 3.0 } else { 0.0 })
  expect to_dependents(graph, only_first).all(rate => rate == 3.0)
  expect to_inputs(graph, only_first.reversed()).all(rate => rate == 3.0)
}

test "an input that's listed twice passes a rate on once" {
  var graph = Graph.new()
  graph.add([])
  graph.add([0, 0])
  expect to_dependents(graph, [3.0, 0.0]) == [3.0, 3.0]
  expect to_inputs(graph, [0.0, 5.0]) == [5.0, 5.0]
}

// The rates are whole numbers, so their sums are exact in any order.
test "it agrees with a search from each value, across several batches" (size: u8, seed: Int) {
  var rng = random.new(seed)
  graph = samples.random_graph(edit rng, size)
  rates = List.filled_by(size, _ => if rng.chance(0.2) { 0.0 } else { F64(rng.below(1_000)) })
  var downstream = List.filled(size, 0.0), upstream = List.filled(size, 0.0)
  for value in 0..graph.size() {
    var is_needed = List.filled(size, false)
    is_needed[value] = true
    for other in reverse 0..value + 1 {
      if not is_needed[other] { continue }
      downstream[value] += rates[other]
      upstream[other] += rates[value]
      for input in graph.inputs[other] { is_needed[input] = true }
    }
  }

  expect to_dependents(graph, rates) == downstream
  expect to_inputs(graph, rates) == upstream

  (mixed, numbers) = samples.shuffled(graph, edit rng)
  mixed_rates = samples.renumbered(rates, numbers)
  expect to_dependents(mixed, mixed_rates) == samples.renumbered(downstream, numbers)
  expect to_inputs(mixed, mixed_rates) == samples.renumbered(upstream, numbers)
}

// How many days back a daily value looks, as a running total or a moving average does.
fn any_window(edit rng: random.Rng) -> Int { [0, 1, 2, 7][rng.below(4)] }

// Each is listed three times, so the number of paths through such values soon passes any other.
fn latest(graph: Graph, count: Int) -> List<Size> {
  List.filled_by(3 * count, at => graph.size() - 1 - at / 3)
}

// Separate accounts, with the same few values for each day. Those take inputs from that day and the
// day before, and perhaps from something that all the accounts share. There may be a daily total.
fn ledgers(edit rng: random.Rng, accounts: Size, days: Size) -> Graph {
  var graph = Graph.new()
  shared = rng.below(3)
  shared_window = any_window(edit rng)
  for day in 0..days { graph.add(latest(graph, min(day, shared_window))) }

  per_day = 2 + rng.below(3)
  balance = 1 + rng.below(per_day - 1)

  // Listing the day's entries many times stands for having many kinds of them.
  entries = List.filled(if rng.chance(0.5) { 1 } else { 100 }, balance)
  offsets = List.filled_by(per_day, at => {
    if at == 0 {
      List<Int>()
    } else if at == balance {
      entries + [per_day]
    } else {
      [1 + rng.below(at)]
    }
  })

  for _ in 0..accounts {
    for at in 0..days * per_day {
      var inputs =
        offsets[at % per_day].filter(back => back <= at).map(back => Size(graph.size() - back))
      if shared > 0 and at % per_day == balance {
        inputs.push(if shared == 1 { 0 } else { at / per_day })
      }

      rng.shuffle(edit inputs)
      graph.add(inputs)
    }
  }

  total_window = any_window(edit rng)
  for day in 0..if rng.chance(0.7) { days } else { 0 } {
    var inputs =
      List<Size>.filled_by(accounts, account => days + (account * days + day) * per_day + balance)
    inputs.append(latest(graph, min(day, total_window)))
    graph.add(inputs)
  }

  graph
}

// The same graph, with each value added soon after its last input, as if they came day by day.
fn as_they_arrive(graph: Graph) -> Graph {
  var depths = List.filled(graph.size(), 0)
  for value, inputs in graph.inputs {
    depths[value] = inputs.map(input => depths[input] + 1).max() else 0
  }

  for value, dependents in reverse graph.dependents {
    if dependents.map(dependent => depths[dependent] - 1).min() is some(latest)
        and graph.inputs[value].is_empty() {
      depths[value] = latest
    }
  }

  var numbers = List<Size>.filled(graph.size(), 0), arrived = Graph.new()
  for value in graph.in_order().sorted_by(value => depths[value]) {
    numbers[value] = arrived.size()
    arrived.add(graph.inputs[value].map(input => numbers[input]))
  }

  arrived
}

// How many times a wave comes to a value, if each of these origins goes with its neighbors.
fn visits(graph: Graph, direction: Direction, origins: [Size]) -> Int {
  var wave = Wave.new(graph, direction, Grouping.new(graph, direction).layout), count = 0
  for batch in origins.chunks(batch_size) {
    wave.start(graph, direction, batch)
    while wave.advance(graph, direction) is not none { count += 1 }
  }

  count
}

// Each source is written, and each other value is read.
fn busy_rates(graph: Graph, direction: Direction) -> List<F64> {
  graph.inputs.map(inputs => if inputs.is_empty() == (direction == :to_dependents) {
    1.0
  } else {
    0.0
  })
}

test "ledgers of any kind take little more work day by day than account by account" {
  set_time_limit(120s)
  for seed in 0..40 {
    var rng = random.new(seed)
    by_account = ledgers(edit rng, 2 + rng.below(30), 300)
    by_day = as_they_arrive(by_account)
    for direction in Direction.all {
      rates = busy_rates(by_account, direction)
      plain =
        visits(by_account, direction, by_account.in_order().filter(value => rates[value] > 0.0))
      for graph in [by_account, by_day] {
        its_rates = busy_rates(graph, direction)
        origins = Grouping.new(graph, direction).batch_order.filter(value => its_rates[value] > 0.0)
        expect visits(graph, direction, origins) <= 2 * plain
      }
    }
  }
}
