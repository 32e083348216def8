// Says which values a plan has to leave alone, because their rates can't be trusted yet.

import ./graph { Graph, depends_by_a_dependent }

// A new value is held, unless it's on demand and one that isn't new depends on it. If those were
// held too, a steady flow of new inputs could keep an old value on demand for good.
pub fn held(graph: Graph, is_new: [Bool]) -> List<Bool> {
  require is_new.size == graph.size()
  claim result.size == is_new.size
    and every value, each in result { each == is_held(graph, is_new, value) }

  var is_needed = is_new.map(each => not each)
  values = graph.heading(:to_inputs)
  for at, value in values {
    invariant is_needed.size == is_new.size and every other in 0..is_new.size {
      is_needed[other]
        == if values[..at].has(other) {
          is_needed_by_an_old_one(graph, is_new, other)
        } else {
          not is_new[other]
        }
    }

    prove every dependent in graph.dependents[value] { values[..at].has(dependent) }
    proof needed_by_a_dependent(graph, is_new, value)
    if graph.dependents[value].any(dependent => is_needed[dependent]) { is_needed[value] = true }
  }

  List.filled_by(graph.size(), value => {
    is_new[value] and (graph.modes[value] == :eager or not is_needed[value])
  })
}

pub spec fn is_held(graph: Graph, is_new: [Bool], value: Int) -> Bool {
  is_new.get(value) == true
    and not (graph.modes.get(value) == :on_demand and is_needed_by_an_old_one(graph, is_new, value))
}

spec fn is_needed_by_an_old_one(graph: Graph, is_new: [Bool], value: Int) -> Bool {
  any other in 0..is_new.size { not is_new[other] and graph.depends_on(other, value) }
}

proof fn needed_by_a_dependent(graph: Graph, is_new: [Bool], value: Size) {
  require is_new.size == graph.size(), value < graph.size()
  claim is_needed_by_an_old_one(graph, is_new, value)
    == (not is_new[value] or any dependent in graph.dependents[value] {
      is_needed_by_an_old_one(graph, is_new, dependent)
    })

  prove every other in 0..graph.size() {
    (other != value and graph.depends_on(other, value))
      == any dependent in graph.dependents[value] { graph.depends_on(other, dependent) }
  } by {
    depends_by_a_dependent(graph, other, value)
  }
}
