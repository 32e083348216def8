import random
import ./samples

test "any sound boundary is reached by safe steps, in whatever order its values are given" (
  seed: Int,
) {
  var rng = random.new(seed)
  graph = samples.any_graph(edit rng, 6)
  for target in samples.sound_boundaries(graph) {
    var values = List<Size>()
    for value, mode in target {
      if mode != graph.modes[value] { values.push(value) }
    }

    rng.shuffle(edit values)
    priorities = List.filled_by(6, value => Priority { gain: rng.below(3), serial: value })
    expect samples.follow(graph, best_first(graph, values, priorities)) == target
  }
}
