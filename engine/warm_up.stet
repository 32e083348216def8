// Says which values a plan has to leave alone, because their rates can't be trusted yet.

import ./graph { Graph }

// A new value is held, unless it's on demand and one that isn't new depends on it. If those were
// held too, a steady flow of new inputs could keep an old value on demand for good.
pub fn held(graph: Graph, is_new: [Bool]) -> List<Bool> {
  require is_new.size == graph.size()
  claim result.size == is_new.size
    and every value, each in result { each == is_held(graph, is_new, value) }

  var is_needed = is_new.map(each => not each)
  for value in reverse graph.in_order() {
    if graph.dependents[value].any(dependent => is_needed[dependent]) { is_needed[value] = true }
  }

  List.filled_by(graph.size(), value => {
    is_new[value] and (graph.modes[value] == :eager or not is_needed[value])
  })
}

pub spec fn is_held(graph: Graph, is_new: [Bool], value: Int) -> Bool {
  is_new.get(value) == true
    and not (graph.modes.get(value) == :on_demand and is_needed_by_an_old_one(graph, is_new, value))
}

spec fn is_needed_by_an_old_one(graph: Graph, is_new: [Bool], value: Int) -> Bool {
  any other in 0..is_new.size { not is_new[other] and graph.depends_on(other, value) }
}
