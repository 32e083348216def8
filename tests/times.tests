// The computing and update times that come of the samples, as a user sees them in an estimate.

import eagerness { Cost, Estimate, Planner, Problem }
import random

data Sample { minute: Int, took: Duration }

const guess = 50ms

fn planner_with(start: MonotonicTime, computes: [Sample], updates: [Sample]) -> Planner
    fails Problem {
  var planner = Planner.new()
  planner.add_source("posts", start)
  planner.add_derived("feed", ["posts"], start, compute_time: guess)
  for sample in computes {
    planner.record_compute("feed", start + sample.minute * 1m, sample.took)
  }

  for sample in updates {
    planner.record_update("feed", start + sample.minute * 1m, sample.took)
  }

  planner
}

// The feed is on demand and has no overhead, so its switching cost is its computing time.
fn compute_time(computes: [Sample], minute: Int) -> Duration fails Problem {
  start = Clock.monotonic()
  planner_with(start, computes, []).estimates(start + minute * 1m)[0].switching_cost
}

// The feed's estimate, just after some traffic.
fn estimate(computes: [Sample], updates: [Sample], minute: Int) -> Estimate fails Problem {
  start = Clock.monotonic()
  now = start + minute * 1m
  var planner = planner_with(start, computes, updates)
  planner.record_read("feed", now, 60)
  planner.record_write("posts", now, 6)
  planner.estimates(now)[0]
}

fn at_minute(minute: Int, times: [Duration]) -> List<Sample> {
  times.map(took => Sample { minute, took })
}

fn time_after_a_slow_sample(minute: Int) -> Duration fails Problem {
  compute_time(at_minute(5, [10ms, 10ms, 10ms, 1_010ms]), minute)
}

test time_after_a_slow_sample {
  4     => 260ms
  5     => 260ms
  25    => 260ms
  35    => 135ms
  45    => 72.5ms
  1_440 => 10ms
}

test "a fresh sample takes over from faded ones, and then fades to the usual time" {
  samples = at_minute(5, [10ms, 10ms, 10ms, 1_010ms]) + at_minute(1_440, [70ms])
  expect compute_time(samples, 1_440) == 70ms
  expect compute_time(samples, 1_450) == 47.5ms
}

test "the usual time is of the latest 16 samples, by the times given with them" {
  var samples = at_minute(1, [5_000ms]) + at_minute(2, [3_010ms])
  for minute in 3..=17 { samples.push(Sample { minute, took: 10ms }) }
  expect compute_time(samples, 1_440) == 10ms
  expect compute_time(samples.reversed(), 1_440) == 10ms
  expect compute_time(samples[..16], 1_440) == 210ms
}

test "among samples with equal times, the one reported later is the later" {
  slow = at_minute(5, [3_010ms, 3_010ms])
  quick = at_minute(5, List.filled(15, 10ms))
  expect compute_time(slow + quick, 1_440) == 10ms
  expect compute_time(quick + slow, 1_440) == 210ms
}

test "only one sample is left out, if several tie for the slowest" {
  expect compute_time(at_minute(5, [90ms, 10ms, 90ms]), 1_440) == 50ms
}

test "a lone sample is its own usual time, and with none the guess stands" {
  expect compute_time(at_minute(5, [80ms]), 1_440) == 80ms
  expect compute_time([], 1_440) == 50ms
}

type Others = List<(u8, u16)> where not it.is_empty()

test "once several samples have faded, how long the slowest took has no effect on a price" (
  others: Others,
  stall_minute: u8,
  extra: Cost,
) {
  samples = others.map(((minute, ms)) => Sample { minute, took: ms * 1ms })
  slowest = samples.map(sample => sample.took).max() else panic("there are others")
  mild = samples + at_minute(stall_minute, [slowest])
  severe = samples + at_minute(stall_minute, [slowest + extra])
  expect estimate(severe, [], 1_440) == estimate(mild, [], 1_440)
  expect estimate([], severe, 1_440) == estimate([], mild, 1_440)
}

// The README's rule, worked out from every sample that was ever reported.
fn model_seconds(samples: [Sample], minute: Int) -> F64? {
  by_time = samples.sorted_by(sample => sample.minute)
  as_of = max(minute, (try by_time.last()).minute)
  var weight = 0.0, weighted_seconds = 0.0
  for sample in samples {
    share = F64(0.5).pow(F64(as_of - sample.minute) / 10.0)
    weight += share
    weighted_seconds += share * sample.took.float_seconds()
  }

  if weight >= 1.0 { return weighted_seconds / weight }
  var times = by_time.last_items(16).map(sample => sample.took).sorted()
  if times.size > 1 { _ = times.pop() }
  usual = times.sum(took => took.float_seconds()) / F64(times.size)
  weighted_seconds + (1.0 - weight) * usual
}

// They come in any order, and often share a minute or a length.
fn random_samples(edit rng: random.Rng) -> List<Sample> {
  count = rng.below(if rng.chance(0.3) { 3 } else { 40 })
  minutes = 1 + rng.below(if rng.chance(0.5) { 3 } else { 60 })
  List.filled_by(count, _ => Sample {
    minute: rng.below(minutes),
    took: rng.below(9) * if rng.chance(0.2) { 1s } else { 1ms },
  })
}

// Prices are rounded to whole microseconds.
fn is_rounded(price: Duration, seconds: F64) -> Bool {
  price.float_seconds().is_near(seconds, 0.501e-6)
}

test "every price follows a plain model of the times" (seed: Int) {
  var rng = random.new(seed)
  computes = random_samples(edit rng)
  updates = random_samples(edit rng)
  for minute in -10..200 by 7 {
    compute = model_seconds(computes, minute) else guess.float_seconds()
    update = model_seconds(updates, minute) else compute
    feed = estimate(computes, updates, minute)
    expect is_rounded(feed.switching_cost, compute)
    expect is_rounded(feed.on_demand_price, feed.reads_per_second * 600.0 * compute)
    expect is_rounded(feed.eager_price, feed.changes_per_second * 600.0 * update)
  }
}
