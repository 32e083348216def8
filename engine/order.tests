import random
import ./samples

test "any sound boundary is reached by safe steps, in whatever order its values are given" (
  seed: Int,
) {
  var rng = random.new(seed)
  graph = samples.any_graph(edit rng, 6)
  for target in samples.sound_boundaries(graph) {
    var values = List<Size>()
    for value, mode in target {
      if mode != graph.modes[value] { values.push(value) }
    }

    rng.shuffle(edit values)
    expect samples.follow(graph, switches_for(graph, values)) == target
  }
}
