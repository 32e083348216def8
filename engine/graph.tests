// Value 3 needs 1 and 2, which both need 0.
fn diamond() -> Graph {
  var graph = Graph.new()
  graph.add([])
  graph.add([0])
  graph.add([0])
  graph.add([1, 2])
  graph
}

test "a new value starts on demand, and its inputs know of it" {
  graph = diamond()
  expect graph.modes.all(mode => mode == :on_demand)
  expect graph.dependents == [[1, 2], [3], [3], []]
}

test "a value can't turn eager before all of its inputs" {
  var graph = diamond()
  graph.apply(Switch { value: 0, to: :eager })
  graph.apply(Switch { value: 1, to: :eager })
  expect graph.apply(Switch { value: 3, to: :eager }) fails Unsound { eager: 3, on_demand: 2 }
  expect graph.modes == [:eager, :eager, :on_demand, :on_demand]
}

test "an input can't turn on demand while an eager value needs it" {
  var graph = diamond()
  graph.apply(Switch { value: 0, to: :eager })
  graph.apply(Switch { value: 2, to: :eager })
  expect graph.apply(Switch { value: 0, to: :on_demand }) fails Unsound { eager: 2, on_demand: 0 }
  graph.apply(Switch { value: 2, to: :on_demand })
  expect graph.apply(Switch { value: 0, to: :on_demand }) succeeds
}

test "a pinned value can't be switched until it's unpinned" {
  var graph = diamond()
  graph.pin_in_place(0)
  expect graph.apply(Switch { value: 0, to: :eager }) fails Pinned { value: 0 }
  expect graph.apply(Switch { value: 0, to: :on_demand }) succeeds
  graph.unpin(0)
  expect graph.apply(Switch { value: 0, to: :eager }) succeeds
}

test "values that are moved keep their own order" {
  var graph = diamond()
  graph.move(:to_dependents, Set.of([3, 1]))
  expect graph.in_order() == [0, 2, 1, 3]
  graph.move(:to_inputs, Set.of([1, 0]))
  expect graph.in_order() == [0, 1, 2, 3]
}

test "an input that's dropped forgets its dependent, however often it was listed" {
  var graph = diamond()
  graph.add([1, 2, 1])
  graph.rewire(4, [3, 2, 3])
  expect graph.dependents == [[1, 2], [3], [3, 4], [4], []]
}
