// The proofs can't follow `exp2`, so they don't show that a rate is a number. If one weren't, a
// plan would fail as too costly, however little the work cost.

import eagerness { Planner, Settings }

data Events { when: MonotonicTime, reads: Size, writes: Size }

test "work that takes no time is never too costly, whatever the settings, counts and moments" (
  settings: Settings,
  added: MonotonicTime,
  reports: List<Events>,
  now: MonotonicTime,
) {
  var planner = Planner.new(settings)
  planner.add_source("posts", added)
  planner.add_derived("feed", ["posts"], added, compute_time: 0s)
  for report in reports {
    planner.record_read("feed", report.when, report.reads)
    planner.record_write("posts", report.when, report.writes)
    planner.record_compute("feed", report.when, 0s)
  }

  feed = planner.estimates(now)[0]
  expect [feed.reads_per_second, feed.changes_per_second].all(
    rate => rate.is_finite() and rate >= 0.0
  )
  expect (feed.eager_price, feed.on_demand_price, feed.switching_cost) == (0s, 0s, 0s)
  expect planner.plan(now).steps == []
}
