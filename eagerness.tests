test "a planner's lists follow the most values held at once" {
  now = Clock.monotonic()
  var planner = Planner.new()
  planner.add_source("posts", now)
  for life in 0..1_000 {
    planner.add_derived("feed {life}", ["posts"], now, 1ms)
    planner.remove("feed {life}")
  }

  expect planner.graph.size() == 2 and planner.numbers.size == 1 and planner.vacancies.size == 1
  expect planner.graph.dependents == [[], []]
}
