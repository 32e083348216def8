// Building a graph, and switching and pinning its values by hand.

import eagerness { Planner, Problem, Step }

fn chain() -> Planner fails Problem {
  var planner = Planner.new()
  planner.add_source("posts", Clock.monotonic())
  planner.add_derived("ranked", ["posts"], Clock.monotonic(), 1ms)
  planner.add_derived("feed", ["ranked"], Clock.monotonic(), 1ms)
  planner
}

test "a source is always eager, and a derived value starts on demand" {
  var planner = chain()
  expect planner.mode("posts") == :eager and planner.mode("feed") == :on_demand
  expect planner.mode("likes") is none
  expect planner.apply(Step { name: "posts", to: :on_demand }) fails :not_derived("posts")
  expect planner.pin("posts", :on_demand) fails :not_derived("posts")
  expect planner.unpin("posts") fails :not_derived("posts")
}

test "a name is used once, and inputs come first, so adding can't make a cycle" {
  var planner = chain()
  expect planner.add_source("feed", Clock.monotonic()) fails :name_in_use("feed")
  expect planner.add_derived("posts", [], Clock.monotonic(), 1ms) fails :name_in_use("posts")
  expect planner.add_derived("loop", ["feed", "loop"], Clock.monotonic(), 1ms) fails :unknown_name(
    "loop"
  )
  expect planner.mode("loop") is none
}

test "an input may be listed twice" {
  var planner = chain()
  planner.add_derived("digest", ["ranked", "ranked"], Clock.monotonic(), 1ms)
  expect planner.pin("digest", :eager).map(step => step.name) == ["ranked", "digest"]
}

test "steps are refused out of order, and accepted in order" {
  var planner = chain()
  steps = planner.steps_to("feed", :eager)
  expect steps == [Step { name: "ranked", to: :eager }, Step { name: "feed", to: :eager }]
  expect planner.apply(steps[1]) fails :needs_eager_input("feed", "ranked")
  for step in steps { planner.apply(step) }
  expect planner.apply(steps[1]) succeeds
  expect planner.apply(Step { name: "ranked", to: :on_demand }) fails :needs_eager_input(
    "feed",
    "ranked",
  )
}

test "a pin takes the steps that were shown, and switches nothing twice or needlessly" {
  now = Clock.monotonic()
  var planner = chain()
  planner.add_derived("digest", ["ranked"], now, 1ms)
  planner.add_derived("unrelated", ["posts"], now, 1ms)
  planner.add_derived("page", ["feed", "digest"], now, 1ms)
  planner.apply(Step { name: "ranked", to: :eager })
  shown = planner.steps_to("page", :eager)
  expect shown.map(step => step.name) == ["feed", "digest", "page"]
  expect planner.pin("page", :eager) == shown
}

test "a pin holds until it's removed, and one that contradicts it is refused" {
  var planner = chain()
  expect planner.pin("feed", :eager).size == 2
  expect planner.pin("feed", :eager) == []
  expect planner.pin("feed", :on_demand) fails :pinned("feed", :eager)
  expect planner.pin("ranked", :on_demand) fails :pinned("feed", :eager)
  expect planner.steps_to("ranked", :on_demand) fails :pinned("feed", :eager)
  expect planner.apply(Step { name: "feed", to: :on_demand }) fails :pinned("feed", :eager)
  planner.unpin("feed")
  expect planner.pin("ranked", :on_demand).map(step => step.name) == ["feed", "ranked"]
  expect planner.pin("feed", :eager) fails :pinned("ranked", :on_demand)
}

fn message(problem: Problem) -> Text { "{problem}" }

test message {
  :unknown_name("feed")                => "no value named feed has been added"
  :name_in_use("feed")                 => "there's already a value named feed"
  :not_derived("posts")                => "posts is a source, and not a derived value"
  :not_a_source("feed")                => "feed is a derived value, so it can't be written"
  :too_costly                          => "the predicted costs are more than a Duration can hold"
  :pinned("feed", :eager)              => "feed is pinned to eager"
  :needs_eager_input("feed", "ranked") => "feed can't be eager while its input ranked is on demand"
  :depends_on_itself(["feed", "top"])  => "these would be a loop of inputs: feed, top"
  :still_an_input("ranked", "feed")    => "ranked is still an input of feed"
}
