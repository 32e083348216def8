import random
import ./samples

// The values were added in the order of their numbers.
fn decide_as_numbered(graph: Graph, is_held: [Bool], prices: [Price]) -> Decision fails TooCostly {
  decide(graph, is_held, prices, List.filled_by(graph.size(), value => value))
}

// The switches for one value with no inputs, which starts on demand.
fn switches_of_one(eager: Micros, on_demand: Micros, switching: Micros) -> Size {
  var graph = Graph.new()
  graph.add([])
  decision = decide_as_numbered(graph, [false], [Price { eager, on_demand, switching }]) catch _ {
    panic("the prices fit")
  }

  decision.switches.size
}

test switches_of_one {
  10, 30, 19                    => 1
  10, 30, 20                    => 0
  0, 0, 0                       => 0
  0, 1, 0                       => 1
  max_micros - 1, max_micros, 0 => 1
  max_micros, 0, 1              => 0
}

test "a switch that only breaks even doesn't ride along with one that pays" {
  var graph = Graph.new()
  graph.add([])
  graph.add([])
  prices = [
    Price { eager: 0, on_demand: 5, switching: 5 },
    Price { eager: 0, on_demand: 99, switching: 5 },
  ]
  expect decide_as_numbered(graph, [false, false], prices)
    == Decision { switches: [Switch { value: 1, to: :eager }], saving: 99, switching_cost: 5 }
}

test "a saving that a Duration couldn't hold is refused, and one that just fits isn't" {
  var graph = Graph.new()
  graph.add([])
  graph.add([])
  first = Price { eager: 0, on_demand: max_micros - 1, switching: 1 }
  fits = Price { eager: max_micros - 1, on_demand: max_micros, switching: 0 }
  expect decide_as_numbered(graph, [false, false], [first, fits]).saving == max_micros
  too_much = Price { ..fits, eager: max_micros - 2 }
  expect decide_as_numbered(graph, [false, false], [first, too_much]) fails TooCostly {}
}

// The running cost, the switching cost and the number of switches.
fn costs(prices: [Price], from: [Mode], to: [Mode]) -> (Int, Int, Int) {
  var running = 0, switching = 0, count = 0
  for value, price in prices {
    running += if to[value] == :eager { price.eager } else { price.on_demand }
    if to[value] != from[value] {
      switching += price.switching
      count += 1
    }
  }

  (running, switching, count)
}

// The prices are small, so that ties are common.
test "it agrees with trying every boundary" (seed: Int) {
  var rng = random.new(seed)
  graph = samples.any_graph(edit rng, 8)
  is_held = List.filled_by(8, _ => rng.chance(0.1))
  prices = List.filled_by(8, _ => Price {
    eager: rng.below(9),
    on_demand: rng.below(9),
    switching: rng.below(3),
  })

  var options = samples.allowed_boundaries(graph)
  for value, mode in graph.modes {
    if is_held[value] { options.retain(modes => modes[value] == mode) }
  }

  decision = decide_as_numbered(graph, is_held, prices)
  chosen = samples.follow(graph, decision.switches)
  (running, switching, count) = costs(prices, graph.modes, chosen)
  expect options.has(chosen)
  expect decision.saving == costs(prices, graph.modes, graph.modes).0 - running
  expect decision.switching_cost == switching
  for rival in options {
    (its_running, its_switching, its_count) = costs(prices, graph.modes, rival)
    expect (running + switching, count) <= (its_running + its_switching, its_count)
  }
}

// The search isn't proved, and `decide` panics if its cut fails the check.
test "the search passes its check on larger graphs, with held values and prices of any size" (
  size: u8,
  seed: Int,
) {
  var rng = random.new(seed)
  graph = samples.any_graph(edit rng, size)
  held_share = rng.float() * rng.float()
  is_held = List.filled_by(size, _ => rng.chance(held_share))

  // The largest leave the total just inside a Duration.
  limit = 1 + max_micros / (2 * max(graph.size(), 1))
  narrowing = 1 + rng.below(60)
  prices = List.filled_by(size, _ => Price {
    eager: rng.below(limit) >> rng.below(narrowing),
    on_demand: rng.below(limit) >> rng.below(narrowing),
    switching: rng.below(limit) >> rng.below(60),
  })

  decision = decide_as_numbered(graph, is_held, prices)
  (running, switching, _) = costs(prices, graph.modes, samples.follow(graph, decision.switches))
  expect decision.saving == costs(prices, graph.modes, graph.modes).0 - running
  expect decision.switching_cost == switching
}

test "with prices of any size, it only fails if the cheapest boundary saves too much" (seed: Int) {
  var rng = random.new(seed)
  graph = samples.any_graph(edit rng, 6)
  small = List.filled_by(6, _ => Price {
    eager: rng.below(9),
    on_demand: rng.below(9),
    switching: rng.below(3),
  })

  // Scaling every price alike scales the saving, and leaves the cheapest boundary as it was.
  scale = max_micros / 8
  large = small.map(price => Price {
    eager: price.eager * scale,
    on_demand: price.on_demand * scale,
    switching: price.switching * scale,
  })

  is_held = List.filled_by(6, _ => rng.chance(0.1))
  expected = decide_as_numbered(graph, is_held, small)
  if expected.saving > 8 {
    expect decide_as_numbered(graph, is_held, large) fails TooCostly {}
  } else {
    expect decide_as_numbered(graph, is_held, large) == Decision {
      ..expected,
      saving: expected.saving * scale,
      switching_cost: expected.switching_cost * scale,
    }
  }
}

// Each value is an input of the next, and they all start on demand.
fn chain(size: Size) -> Graph {
  var graph = Graph.new()
  graph.add([])
  for value in 1..size { graph.add([value - 1]) }
  graph
}

// The number of switches, the saving and the switching cost, for a chain whose switches each cost 1
// and save -2, 4, 6, -1, -9 and 20.
fn limited_chain(limit: Limit) -> (Size, Int, Int) fails TooCostly {
  prices =
    [-2, 4, 6, -1, -9, 20].map(saving => Price { eager: 10, on_demand: 10 + saving, switching: 1 })

  graph = chain(6)
  decision =
    limited(decide_as_numbered(graph, List.filled(6, false), prices), graph.modes, prices, limit)
  (decision.switches.size, decision.saving, decision.switching_cost)
}

test limited_chain {
  0               => (0, 0, 0)
  1               => (0, 0, 0)  // It would lose.
  2               => (0, 0, 0)  // They would only break even.
  3               => (3, 8, 3)
  4               => (4, 7, 4)  // The last one loses, but together they pay.
  5               => (4, 7, 4)
  6               => (6, 18, 6)
  Int.max_value() => (6, 18, 6)
}

test "the first switches may lose more than an Int holds, on the way to a saving" {
  loss = Price { eager: max_micros, on_demand: 0, switching: 0 }
  win = Price { eager: 0, on_demand: max_micros, switching: 0 }
  small_win = Price { ..win, on_demand: 1 }
  prices = List.filled(10, loss) + List.filled(10, win) + [small_win, small_win]
  graph = chain(22)
  full = decide_as_numbered(graph, List.filled(22, false), prices)
  expect limited(full, graph.modes, prices, each(10, 20)).switches == []
  expect limited(full, graph.modes, prices, 21)
    == Decision { switches: copy full.switches[..21], saving: 1, switching_cost: 0 }
}

test "a limit agrees with dropping the last switch until the rest fit and pay" (seed: Int) {
  var rng = random.new(seed)
  graph = samples.any_graph(edit rng, 12)
  prices = List.filled_by(12, _ => Price {
    eager: rng.below(9),
    on_demand: rng.below(9),
    switching: rng.below(3),
  })

  full = decide_as_numbered(graph, List.filled(12, false), prices)
  for limit in 0..=full.switches.size + 1 {
    var switches = copy full.switches.first_items(limit)
    loop {
      (running, switching, _) = costs(prices, graph.modes, samples.follow(graph, switches))
      saving = costs(prices, graph.modes, graph.modes).0 - running
      if switches.is_empty() or saving > switching {
        expect limited(full, graph.modes, prices, limit)
          == Decision { switches, saving, switching_cost: switching }
        break
      }

      _ = switches.pop()
    }
  }
}
