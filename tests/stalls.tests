// A feed with steady traffic, in which some of the work is slow.

import eagerness { Mode, Planner, Problem }

// The counts are for one minute.
data Feed { reads: Size, writes: Size, compute: Duration, update: Duration }

const mostly_read = Feed { reads: 60, writes: 6, compute: 50ms, update: 5ms }
const mostly_written = Feed { reads: 6, writes: 60, compute: 5ms, update: 50ms }

fn new_planner(start: MonotonicTime) -> Planner fails Problem {
  var planner = Planner.new()
  planner.add_source("posts", start)
  planner.add_derived("feed", ["posts"], start, compute_time: 50ms)
  planner
}

// Runs the feed for a day, and returns the minute and the mode of each step. Only the mode that
// it's in gets samples, six a minute. `took` is given the minute, the sample's number and its
// normal time.
fn steps_in_a_day(
  edit planner: Planner,
  start: MonotonicTime,
  feed: Feed,
  took: fn(Int, Int, Duration) -> Duration,
) -> List<(Int, Mode)> fails Problem {
  var steps = List<(Int, Mode)>()
  for minute in 1..=1_440 {
    now = start + minute * 1m
    planner.record_read("feed", now, feed.reads)
    planner.record_write("posts", now, feed.writes)
    for sample in 0..6 {
      if planner.mode("feed") == :eager {
        planner.record_update("feed", now, took(minute, sample, feed.update))
      } else {
        planner.record_compute("feed", now, took(minute, sample, feed.compute))
      }
    }

    for step in planner.plan(now).steps {
      planner.apply(step)
      steps.push((minute, step.to))
    }
  }

  steps
}

fn stall_at_minute_30(minute: Int, sample: Int, normal: Duration) -> Duration {
  if minute == 30 and sample == 0 { 60s } else { normal }
}

test "a feed turns eager again after a stalled update" {
  start = Clock.monotonic()
  var planner = new_planner(start)
  expect steps_in_a_day(edit planner, start, mostly_read, stall_at_minute_30)
    == [(1, :eager), (30, :on_demand), (100, :eager)]
}

test "a feed goes back on demand after a stalled computation" {
  start = Clock.monotonic()
  var planner = new_planner(start)
  planner.record_update("feed", start, 50ms)
  expect steps_in_a_day(edit planner, start, mostly_written, stall_at_minute_30)
    == [(30, :eager), (100, :on_demand)]
}

test "a feed stays on demand if its updates have really become slow" {
  start = Clock.monotonic()
  var planner = new_planner(start)
  steps = steps_in_a_day(edit planner, start, mostly_read, (minute, _, normal) => {
    if minute >= 30 and normal == mostly_read.update { 2s } else { normal }
  })

  expect steps == [(1, :eager), (33, :on_demand)]
}

// This leaves six hours for the longest stall to fade.
type StallMinute = Int where 1 <= it <= 1_080
type Stall = Duration where 0s <= it <= 1_000h
type Advantage = Int where 2 <= it <= 100

test "a feed ends the day in its cheaper mode, whenever one sample stalls and for however long" (
  cheaper: Mode,
  advantage: Advantage,
  stall_minute: StallMinute,
  stall: Stall,
) {
  feed = match cheaper {
    :eager => Feed { reads: 6 * advantage, writes: 6, compute: 5ms, update: 5ms }
    :on_demand => Feed { reads: 6, writes: 6 * advantage, compute: 5ms, update: 5ms }
  }

  start = Clock.monotonic()
  var planner = new_planner(start)
  planner.record_update("feed", start, feed.update)
  _ = steps_in_a_day(edit planner, start, feed, (minute, sample, normal) => {
    if minute == stall_minute and sample == 0 { stall } else { normal }
  })

  expect planner.mode("feed") == cheaper
}
