// Times edits and removals in graphs of 100,000 values, and plans after many have come and gone.

import eagerness { Planner }
import random
import ./timing { check, timed }

const size = 100_000

// Each takes well under a second, unless its work grows with the square of the size.
const time_limit = 5s

type Job =
  | follows
  | short_lives
  | chain_forward
  | chain_backward
  | chain_of_eager
  | one_popular_source

fn feeds(now: MonotonicTime) -> Planner {
  var planner = Planner.new()
  for account in 0..size / 2 {
    planner.add_source("posts {account}", now)
    planner.add_derived("feed {account}", ["posts {account}"], now, 1ms)
  }

  planner
}

fn prepare(job: Job, now: MonotonicTime) -> Planner {
  if job is :follows | :short_lives { return feeds(now) }
  var planner = Planner.new()
  planner.add_source("posts", now)
  for value in 0..size {
    planner.add_derived(
      "{value}",
      if job == :one_popular_source { ["posts"] } else { [] },
      now,
      1ms,
    )
  }

  if job == :chain_of_eager { _ = planner.pin("0", :eager) }
  planner
}

// Returns how many derived values should be left.
fn run(job: Job, edit planner: Planner, now: MonotonicTime) -> Int {
  match job {
    :follows => {
      for account in 0..10_000 {
        _ = planner.set_inputs("feed {account}", ["posts {account}", "posts {size / 2 - 1}"])
      }

      for account in 0..10_000 { planner.remove("feed {account}") }
      40_000
    }
    :short_lives => {
      for life in 0..1_000_000 {
        planner.add_derived("visitor {life}", ["posts 0"], now, 1ms)
        planner.remove("visitor {life}")
      }

      size / 2
    }
    // Each stage gets an input that was added after it.
    :chain_forward | :chain_of_eager => {
      for value in 1..size { _ = planner.set_inputs("{value - 1}", ["{value}"]) }
      size
    }
    :chain_backward => {
      for value in reverse 1..size { _ = planner.set_inputs("{value - 1}", ["{value}"]) }
      size
    }
    :one_popular_source => {
      for value in 0..size by 10 { planner.remove("{value}") }
      size - size / 10
    }
  }
}

// Adds a hundred chains, all of which are read, and returns how long a plan for them takes.
fn time_chains(
  title: Str,
  edit planner: Planner,
  now: MonotonicTime,
  most: Duration? = none,
) -> Duration {
  for value in 0..size {
    planner.add_derived("{value}", if value % 1_000 == 0 { [] } else { ["{value - 1}"] }, now, 1ms)
    planner.record_read("{value}", now + 1m)
  }

  plan = timed(title, () => planner.plan(now + 1m), most)
  check(plan.answer.steps.size == size, "nothing changes, so all should be eager")
  plan.took
}

// If a plan's work went by the values' numbers, it would be far slower once those are scattered.
fn check_that_plans_keep_their_speed(now: MonotonicTime) {
  var fresh = Planner.new(), used = Planner.new(), rng = random.new(1)
  var names = List.filled_by(size, value => "old {value}")
  for name in names { used.add_source(name, now) }
  rng.shuffle(edit names)
  for name in names { used.remove(name) }
  afresh = time_chains("a plan afresh", edit fresh, now)
  _ = time_chains("a plan after removals", edit used, now, afresh * 8 + 200ms)
}

fn main() {
  now = Clock.monotonic()
  for job in Job.all {
    var planner = prepare(job, now)
    left = timed(job.name, () => run(job, edit planner, now), time_limit).answer
    check(planner.estimates(now).size == left, "{left} derived values should be left")
  }

  check_that_plans_keep_their_speed(now)
}
