// Why times that are equal give the same prices.

part of pricing

// A price depends on a usage's samples only by the two times that they predict.
pub proof fn equal_times_give_equal_prices(
  first: Usage,
  second: Usage,
  traffic: Traffic,
  mode: Mode,
  settings: Settings,
  now: MonotonicTime,
) {
  require identical(second, Usage { ..first, computes: second.computes, updates: second.updates })
  require are_equal(
    first.computes.predicted(now, settings.half_life),
    second.computes.predicted(now, settings.half_life),
  )
  require are_equal(
    first.updates.predicted(now, settings.half_life),
    second.updates.predicted(now, settings.half_life),
  )
  claim predicted_price(first, traffic, mode, settings, now)
    == predicted_price(second, traffic, mode, settings, now)

  spec compute =
    first.computes.predicted(now, settings.half_life) else first.compute_guess.float_seconds()
  spec its_compute =
    second.computes.predicted(now, settings.half_life) else first.compute_guess.float_seconds()
  spec update = first.updates.predicted(now, settings.half_life) else compute
  spec its_update = second.updates.predicted(now, settings.half_life) else its_compute
  spec horizon = settings.horizon.float_seconds()
  signs_of_zero_round_alike(update, its_update, traffic.changes * horizon, 1.0)
  signs_of_zero_round_alike(
    compute,
    its_compute,
    predicted_computations(traffic, settings) * horizon,
    settings.wait_weight,
  )
  signs_of_zero_round_alike(compute, its_compute, first.switch_overhead.float_seconds(), 1.0)
}

// Equal floats may differ in the sign of a zero, and identical ones may be NaN.
pub spec fn are_equal(time: F64?, other: F64?) -> Bool { time == other or identical(time, other) }

proof fn signs_of_zero_round_alike(time: F64, other: F64, factor: F64, weight: F64) {
  require are_equal(time, other)
  claim rounded(factor * time) == rounded(factor * other)
  claim rounded(factor * time * weight) == rounded(factor * other * weight)
  claim rounded(factor + time) == rounded(factor + other)
}
