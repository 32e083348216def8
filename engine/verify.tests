import random
import ./cut { Payment, minimum_cut }
import ./samples

test "it accepts what the search finds" (size: u8, seed: Int) {
  var rng = random.new(seed)
  graph = samples.random_graph(edit rng, size)
  worths = List.filled_by(size, value => i128(rng.between(-300, 300) + 2 * value - size))
  expect is_best(graph, List.filled(size, false), worths, minimum_cut(graph, worths))
}

// Value 1 needs value 0, both are on demand, and value 1 pays this much toward value 0.
fn accepts(worths: [i128], is_fixed: [Bool], modes: List<Mode>, amount: i128) -> Bool {
  var graph = Graph.new()
  graph.add([])
  graph.add([0])
  is_best(graph, is_fixed, worths, Cut {
    modes,
    payments: [Payment { value: 1, place: 0, amount }],
  })
}

test accepts {
  [-3, 5], [false, false], [:eager, :eager], 3         => true
  [-3, 5], [false, false], [:eager, :eager], 2         => false  // A debt is left.
  [-3, 5], [false, false], [:on_demand, :on_demand], 5 => false  // A surplus is left out.
  [-3, 5], [false, false], [:on_demand, :eager], 0     => false  // It isn't sound.
  [-3, 5], [false, false], [:eager, :on_demand], 5     => false  // The payer isn't eager.
  [5, -3], [false, false], [:eager, :eager], -3        => false  // The payment goes the wrong way.
  [-3, 5], [true, false], [:eager, :eager], 3          => false  // A fixed value has switched.
  [-3, 5], [true, false], [:on_demand, :on_demand], 5  => true
}
