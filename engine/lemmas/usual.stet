// Why samples stay in order, and why a longer stall leaves the usual time as it is.

part of usual

spec fn differ_at(mild: [Sample], severe: [Sample], at: Int, stall: Duration) -> Bool {
  mild.size == severe.size and every place in 0..mild.size {
    mild[place].when == severe[place].when
      and if place == at {
        mild[place].took == stall and stall <= severe[place].took
      } else {
        mild[place].took == severe[place].took
      }
  }
}

pub proof fn longer_stall_is_ignored(mild: UsualTime, severe: UsualTime, stall: Duration) {
  require severe.only_stalls_longer(mild, stall), mild.count() >= 2
  claim identical(severe.mean_without_slowest(), mild.mean_without_slowest())

  prove every at in -1..mild.samples.size {
    if differ_at(mild.samples, severe.samples, at, stall) {
      identical(severe.seconds(), mild.seconds())
    }
  } by {
    if at >= 0 {
      prove severe.samples == mild.samples.with_item_at(at, severe.samples[at])
      slowest_is_ignored(mild, severe, at, severe.samples[at])
    } else {
      prove severe.samples == mild.samples
    }
  }
}

// Each gets one more sample. Either that's the stall, or it's the same for both and no slower.
pub proof fn stall_stays_the_only_difference(
  mild: UsualTime,
  severe: UsualTime,
  next_mild: UsualTime,
  next_severe: UsualTime,
  stall: Duration,
  took: Duration,
  longer: Duration,
  when: MonotonicTime,
) {
  require severe.only_stalls_longer(mild, stall)
  require next_mild.has_kept(mild, took, when), next_severe.has_kept(severe, longer, when)
  require longer == took <= stall or (identical(mild, severe) and took == stall <= longer)
  claim next_severe.only_stalls_longer(next_mild, stall)
  claim next_mild.count() == min(mild.count() + 1, 16)
  claim if identical(mild, severe) and took == longer { identical(next_mild, next_severe) }

  spec place = mild.samples.partition_point(sample => sample.when <= when)
  spec dropped = if mild.samples.size == 16 { 1 } else { 0 }
  splits_at(mild.samples, when, place)
  splits_at(severe.samples, when, place)
  if longer == took {
    prove every at in -1..mild.samples.size {
      if differ_at(mild.samples, severe.samples, at, stall) {
        next_severe.only_stalls_longer(next_mild, stall)
      }
    } by {
      prove differ_at(
        next_mild.samples,
        next_severe.samples,
        max(-1, (if at < place { at } else { at + 1 }) - dropped),
        stall,
      )
    }
  } else {
    prove differ_at(next_mild.samples, next_severe.samples, place - dropped, stall)
  }
}

// If the samples up to `when` are just those before `at`, filtering by `when` cuts the list there.
proof fn splits_at(samples: [Sample], when: MonotonicTime, at: Int) {
  require 0 <= at <= samples.size
  require every sample in samples[..at] { sample.when <= when }
  require every sample in samples[at..] { sample.when > when }
  claim samples.filter(sample => sample.when <= when) == samples[..at]
  claim samples.filter(sample => sample.when > when) == samples[at..]
}
