import random

const busy = Traffic { reads: 6.0, changes: 2.0 }

test "each mode costs its rate times its time, and turning eager costs one computation more" {
  now = Clock.monotonic()
  usage = Usage.new(now, 10ms, 3ms)
  expect price(usage, busy, :on_demand, Settings { horizon: 100s }, now)
    == Price { eager: 2_000_000, on_demand: 6_000_000, switching: 13_000 }
  expect price(usage, busy, :eager, Settings { horizon: 100s, wait_weight: 2.5 }, now)
    == Price { eager: 2_000_000, on_demand: 15_000_000, switching: 3_000 }
}

test "a measured time replaces the guess, and stands for updates until one is measured" {
  now = Clock.monotonic()
  settings = Settings { horizon: 1s }
  var usage = Usage.new(now, 1h, 0s)
  usage.computes.record(5ms, now, 1m)
  expect price(usage, busy, :eager, settings, now)
    == Price { eager: 10_000, on_demand: 30_000, switching: 0 }
  usage.updates.record(1ms, now, 1m)
  expect price(usage, busy, :eager, settings, now)
    == Price { eager: 2_000, on_demand: 30_000, switching: 0 }
}

test "a kept result is recomputed as often as in a simulated cache" {
  read_share = each(0.0, 0.1, 0.5, 0.9, 1.0)
  var rng = random.new(1), is_stale = false, computes = 0
  for _ in 0..100_000 {
    is_read = rng.chance(read_share)
    if is_read and is_stale { computes += 1 }
    is_stale = not is_read
  }

  mix = Traffic { reads: read_share, changes: 1.0 - read_share }
  expect computes_on_demand(mix, Settings { keeps_results: true })
    .is_near(F64(computes) / 100_000.0, 0.003)
}

test "a value with no traffic costs nothing to run, whatever the settings" (settings: Settings) {
  now = Clock.monotonic()
  expect price(Usage.new(now, 1s, 0s), Traffic { reads: 0.0, changes: 0.0 }, :eager, settings, now)
    == Price { eager: 0, on_demand: 0, switching: 0 }
}

test "a price that a Duration couldn't hold is refused" {
  now = Clock.monotonic()
  usage = Usage.new(now, 1s, 0s)
  expect price(
    usage,
    busy,
    :eager,
    Settings { wait_weight: F64.max_value() },
    now,
  ) fails TooCostly {}
}
