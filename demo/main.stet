// A shop's dashboard over three simulated hours, in which its traffic changes.

import eagerness { Planner, Settings }

// Each number is a count for one minute.
table Hour | title: Str                  | orders: Size | dashboard_views: Size | report_views: Size {
  morning  | "Staff watch the dashboard" | 20           | 300                   | 1
  sale     | "A sale floods in"          | 3_000        | 300                   | 1
  review   | "Everyone reads the report" | 20           | 5                     | 200
}

fn shop(now: MonotonicTime) -> Planner {
  var planner = Planner.new(Settings { half_life: 5m, horizon: 15m })
  planner.add_source("orders", now)
  planner.add_derived("totals", ["orders"], now, compute_time: 40ms, switch_overhead: 2s)
  planner.add_derived("dashboard", ["totals"], now, compute_time: 15ms, switch_overhead: 1s)
  planner.add_derived("report", ["totals"], now, compute_time: 200ms, switch_overhead: 5s)
  planner
}

fn replan(edit planner: Planner, now: MonotonicTime, minute: Int) {
  plan = planner.plan(now)
  if plan.steps.is_empty() { return }
  Console.print(
    "  minute {minute}: saves {seconds(plan.saving)} for {seconds(plan.switching_cost)}"
  )
  for step in plan.steps {
    planner.apply(step)
    Console.print("    {step.name} -> {step.to.name}")  // A real program switches the value here.
  }
}

fn seconds(time: Duration) -> Text { "{time.float_seconds().to_fixed(1)}s" }

fn main() {
  var now = Clock.monotonic()
  var planner = shop(now)
  for hour in Hour.all {
    Console.print(hour.title)
    for minute in 1..=60 {
      now += 1m
      planner.record_write("orders", now, hour.orders)
      planner.record_read("dashboard", now, hour.dashboard_views)
      planner.record_read("report", now, hour.report_views)

      // Adding one order to the totals is much quicker than working them out again.
      if planner.mode("totals") == :eager { planner.record_update("totals", now, took: 2ms) }
      replan(edit planner, now, minute)
    }
  }
}
