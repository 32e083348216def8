import random
import ./samples

test "switches that all go one way are put in a safe order, however their values are given" (
  seed: Int,
) {
  var rng = random.new(seed)
  graph = samples.any_graph(edit rng, 6)
  mode = each(Mode.all)
  for target in samples.sound_boundaries(graph) {
    var values = graph.in_order().filter(value => target[value] != graph.modes[value])
    if values.any(value => target[value] != mode) { continue }
    rng.shuffle(edit values)
    expect samples.follow(graph, in_safe_order(graph, values, mode)) == target
  }
}
