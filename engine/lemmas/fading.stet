// Why a longer stall fades with the weight of the samples.

part of fading

// Each gets one more sample. Either that's the stall, or it's the same for both and no slower.
pub proof fn stall_stays_the_only_difference(
  mild: MeanTime,
  severe: MeanTime,
  next_mild: MeanTime,
  next_severe: MeanTime,
  stall: Duration,
  took: Duration,
  longer: Duration,
  when: MonotonicTime,
  half_life: Period,
) {
  require severe.only_stalls_longer(mild, stall)
  require next_mild.has_sampled(mild, took, when, half_life)
  require next_severe.has_sampled(severe, longer, when, half_life)
  require longer == took <= stall or (severe.has_the_samples_of(mild) and took == stall <= longer)
  claim next_severe.only_stalls_longer(next_mild, stall)
  claim next_mild.count() == min(mild.count() + 1, 16)
  claim if severe.has_the_samples_of(mild) and took == longer {
    next_severe.has_the_samples_of(next_mild)
  }

  usual.stall_stays_the_only_difference(
    mild.usual, severe.usual, next_mild.usual, next_severe.usual, stall, took, longer, when,
  )
}

pub proof fn stall_fades(
  mild: MeanTime,
  severe: MeanTime,
  stall: Duration,
  now: MonotonicTime,
  half_life: Period,
) {
  require severe.only_stalls_longer(mild, stall), mild.count() >= 2
  require mild.weight_left(now, half_life) == 0.0
  claim severe.predicted(now, half_life) == mild.predicted(now, half_life)

  usual.longer_stall_is_ignored(mild.usual, severe.usual, stall)
}
