import random

test "steady traffic gives its true rate, however long it has been watched" {
  start = Clock.monotonic()
  seconds = each(10, 60, 3_600)
  var rate = Rate.new(start)
  for second in 0..seconds { rate.record(7, start + second * 1s + 500ms, 1m) }
  expect rate.per_second(start + seconds * 1s, 1m, 1s).is_near(7.0, 0.001)
}

test "once traffic stops, the rate halves with each half-life" {
  start = Clock.monotonic()
  var rate = Rate.new(start)
  rate.record(1_000, start + 10h, 1m)
  at_first = rate.per_second(start + 10h, 1m, 1s)
  expect rate.per_second(start + 10h + 3m, 1m, 1s).is_near(at_first / 8.0, 1e-9)
  expect rate.per_second(MonotonicTime.distant_future(), 1m, 1s) == 0.0
}

test "an event in the first instant is spread over the warm-up" {
  start = Clock.monotonic()
  var rate = Rate.new(start)
  rate.record(1, start, 1000h)
  expect rate.per_second(start, 1000h, 10s).is_near(0.1, 1e-6)
}

test "asking about a time before the latest report gives the rate at that report" {
  start = Clock.monotonic()
  var rate = Rate.new(start)
  rate.record(5, start + 2m, 1m)
  expect rate.per_second(start - 1h, 1m, 1s) == rate.per_second(start + 2m, 1m, 1s)
}

test "the order of reports makes no difference" (reports: List<(u8, u8)>, seed: Int) {
  start = Clock.monotonic()
  var shuffled = copy reports, rng = random.new(seed)
  rng.shuffle(edit shuffled)
  var rate = Rate.new(start), mean = MeanTime.new()
  for (second, amount) in shuffled {
    rate.record(amount, start + second * 1s, 1m)
    mean.record(amount * 1s, start + second * 1s, 1m)
  }

  var weights = 0.0, weighted_amounts = 0.0
  for (second, amount) in reports {
    weight = F64(0.5).pow((300.0 - F64(second)) / 60.0)
    weights += weight
    weighted_amounts += weight * F64(amount)
  }

  // Five half-lives, faded, come to 60 / ln 2 * (1 - 1/32) seconds.
  expect (rate.per_second(start + 5m, 1m, 1s) * 83.856649251671).is_near(weighted_amounts, 1e-6)

  // As of the latest sample, they weigh at least 1.
  match mean.seconds(start, 1m) {
    some(seconds) => expect seconds.is_near(weighted_amounts / weights, 1e-9)
    none => expect reports.is_empty()
  }
}

test "a sample too old to count leaves the mean alone, and the next after a long gap replaces it" {
  start = Clock.monotonic()
  var mean = MeanTime.new()
  mean.record(2s, start, 1s)
  mean.record(9s, start - 1000h, 1s)
  expect mean.seconds(start, 1s) == 2.0
  mean.record(5s, start + 1000h, 1s)
  expect mean.seconds(start + 1000h, 1s) == 5.0
}

// The proofs can't follow `exp2`, so they don't show that a mean stays within `Seconds`.
test "a time is never outside its samples, however extreme they are" (
  samples: List<(Duration, MonotonicTime)>,
  now: MonotonicTime,
  half_life: Period,
) {
  var mean = MeanTime.new()
  for (took, when) in samples { mean.record(took, when, half_life) }
  times = samples.map(((took, _)) => took.float_seconds())
  match mean.seconds(now, half_life) {
    some(seconds) => {
      rounding = 1e-12 * times.sum(time => time.abs())
      expect times.any(time => time - rounding <= seconds)
      expect times.any(time => time + rounding >= seconds)
    }
    none => expect samples.is_empty()
  }
}
