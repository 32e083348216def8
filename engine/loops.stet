// Finds which ranks have to move before a value can have new inputs, or else the loop they'd close.

import ./graph { Direction, Graph, closed_set_has_the_chain, reaches, reaches_its_neighbors }

// Each value is an input of the one before it, and the first is an input of the last.
pub data Loop { values: List<Size> }

// Some values to be ranked beyond all the others.
pub data Move { direction: Direction, values: Set<Size> }

// Either the value and all that depend on it move up, or the inputs that outrank it and all that
// they depend on move down. The two searches take turns, so the time goes by the smaller.
pub fn move_for(graph: Graph, value: Size, inputs: [Size]) -> Move fails Loop {
  require value < graph.size(), every input in inputs { input < graph.size() }
  claim fails == closes_a_loop(graph, value, inputs)
  claim if fails found { is_loop(graph, value, inputs, found.values) }
  claim if succeeds { result.makes_room(graph, value, inputs) }

  late = inputs.filter(input => graph.ranks[input] >= graph.ranks[value])
  var limit = late.size + 1
  loop {
    if reached(graph, :to_inputs, late, limit) is some(needed) and not needed.has(value) {
      return Move { direction: :to_inputs, values: needed }
    }

    if reached(graph, :to_dependents, [value], limit) is some(needing) {
      if late.first_where(input => needing.has(input)) is some(input) {
        fail Loop { values: trace_loop(graph, value, input, needing) }
      }

      return Move { direction: :to_dependents, values: needing }
    }

    limit *= 2
  }
}

// Returns all that the origins reach, or none if that means following more than `limit` edges.
fn reached(graph: Graph, direction: Direction, origins: [Size], limit: Int) -> Set<Size>? {
  require every origin in origins { origin < graph.size() }
  claim if result is some(found) {
    graph.is_closed(direction, found) and every other: Size {
      found.has(other) == any origin in origins { reaches(graph, direction, origin, other) }
    }
  }

  var found = Set.of(origins), done: Size = 0, edges = 0
  while done < found.size {
    invariant done <= found.size and every origin in origins { found.has(origin) }
    invariant every other in found {
      other < graph.size() and any origin in origins { reaches(graph, direction, origin, other) }
    }

    invariant every at in 0..done {
      every other in graph.neighbors(direction, found.key_at(at)) { found.has(other) }
    }

    value = found.key_at(done)
    next = graph.neighbors(direction, value)
    prove every origin in origins {
      if reaches(graph, direction, origin, value) {
        every other in next { reaches(graph, direction, origin, other) }
      }
    } by {
      reaches_its_neighbors(graph, direction, origin, value)
    }

    edges += next.size
    if edges > limit { return none }
    found.extend(next)
    done += 1
  }

  prove graph.is_closed(direction, found)
  prove every origin in origins {
    every other: Size {
      if reaches(graph, direction, origin, other) { found.has(other) }
    }
  } by {
    closed_set_has_the_chain(graph, direction, found, origin, other)
    closed_set_has_the_chain(graph, direction, found, other, origin)
  }

  found
}

// Follows inputs from `input` back to the value. `needing` has the value and all that depend on it.
fn trace_loop(graph: Graph, value: Size, input: Size, needing: Set<Size>) -> List<Size> {
  proved require value < graph.size() and needing.has(input)
  proved require every other: Size { needing.has(other) == graph.depends_on(other, value) }
  claim is_loop(graph, value, [input], result)

  var values: List<Size> = [value], next = input
  while next != value {
    invariant values.first() == value and needing.has(next) and values.all_distinct(each => each)
    invariant every each in values {
      each < graph.size() and (each == value or graph.is_beyond(:to_dependents, each, next))
    }

    invariant every at, each in values {
      if at == 0 {
        (values.get(1) else next) == input
      } else {
        graph.inputs[each].has(values.get(at + 1) else next)
      }
    }

    values.push(next)
    next = graph.inputs[next].first_where(each => needing.has(each))
      else panic("it depends on the value by one of its inputs")
  }

  values
}

// One of the inputs is the value, or depends on it.
pub spec fn closes_a_loop(graph: Graph, value: Size, inputs: [Size]) -> Bool {
  any input in inputs { graph.depends_on(input, value) }
}

// These would be a loop if the value had these inputs. It comes first, and none comes twice.
pub spec fn is_loop(graph: Graph, value: Size, inputs: [Size], values: [Size]) -> Bool {
  values.first() == value and values.all_distinct(each => each) and every at, each in values {
    each < graph.size()
      and (if at == 0 { inputs } else { graph.inputs[each] }).has(values.get(at + 1) else value)
  }
}

// The move is allowed, and would leave the value ranked above these inputs.
pub spec fn Move.makes_room(self, graph: Graph, value: Size, inputs: [Size]) -> Bool {
  graph.is_closed(@direction, @values) and match @direction {
    :to_dependents => @values.has(value) and every input in inputs { not @values.has(input) }
    :to_inputs => not @values.has(value) and every input in inputs {
      @values.has(input) or graph.is_beyond(:to_inputs, input, value)
    }
  }
}
