// How long something usually takes, judged so that one stall makes no difference.

part lemmas/usual

const max_samples = 16

// A mean of Durations, the longest of which is about 1.15e12 seconds. This rules out NaN and
// infinity, which would never fade.
pub type Seconds = F64 where it.abs() <= 2e12

type Sample { took: Duration, when: MonotonicTime }

// The latest few samples, oldest first.
pub type UsualTime { samples: List<Sample> }
  claim @samples.size <= 16
  claim every later in 0..@samples.size {
    every earlier in 0..later { @samples[earlier].when <= @samples[later].when }
  }

pub fn UsualTime.new() -> UsualTime { UsualTime { samples: [] } }

// Samples may arrive out of order. Among equal times, the one that's reported later is the later.
pub fn UsualTime.record(edit self, took: Duration, when: MonotonicTime) {
  claim @has_kept(old self, took, when)

  proof splits_at(@samples, when, @samples.partition_point(sample => sample.when <= when))
  if @samples.size == max_samples {
    if when < @samples[0].when { return }
    @samples.remove(0)
  }

  @samples.insert(@samples.partition_point(sample => sample.when <= when), Sample { took, when })
}

// The plain mean without the single slowest sample, unless that's the only one. Returns none until
// there's a sample.
pub fn UsualTime.seconds(self) -> Seconds? {
  claim identical(result, @mean_without_slowest())

  slowest = (try @samples.max_by(sample => sample.took)).took
  if @samples.size == 1 { return slowest.float_seconds() }

  // The sum is exact. In a float, a huge stall would round the others away.
  micros = @samples.sum(sample => i128(sample.took.micros())) - slowest.micros()
  F64(micros) / 1e6 / F64(@samples.size - 1)
}

pub spec fn UsualTime.mean_without_slowest(self) -> Seconds? {
  micros = @samples.map(sample => sample.took.micros())
  slowest = try micros.max()
  if micros.size == 1 { return Seconds.of(@samples[0].took.float_seconds()) }
  Seconds.of(F64(try i128.of(micros.sum() - slowest)) / 1e6 / F64(micros.size - 1))
}

pub spec fn UsualTime.is_empty(self) -> Bool { @samples.is_empty() }

// The new sample goes after all those of `before` that are no later, and the latest 16 are kept.
pub spec fn UsualTime.has_kept(
  self,
  before: UsualTime,
  took: Duration,
  when: MonotonicTime,
) -> Bool {
  all = before.samples.filter(sample => sample.when <= when)
    + [Sample { took, when }]
    + before.samples.filter(sample => sample.when > when)
  @samples == all[max(0, all.size - 16)..]
}

// Of several samples, the slowest could take any longer, and the usual time would be the same.
pub proof fn slowest_is_ignored(mild: UsualTime, severe: UsualTime, at: Size, stall: Sample) {
  require mild.samples.size >= 2 and at < mild.samples.size
  require every sample in mild.samples { sample.took <= mild.samples[at].took <= stall.took }
  require severe.samples == mild.samples.with_item_at(at, stall)
  claim identical(severe.seconds(), mild.seconds())
}

// The samples are those of `mild`, where none is slower than `stall`, but one that took just that
// long there may have taken longer here.
pub spec fn UsualTime.only_stalls_longer(self, mild: UsualTime, stall: Duration) -> Bool {
  mild.is_at_most(stall)
    and any at in -1..@samples.size { differ_at(mild.samples, @samples, at, stall) }
}

pub spec fn UsualTime.is_at_most(self, limit: Duration) -> Bool {
  every sample in @samples { sample.took <= limit }
}

pub spec fn UsualTime.count(self) -> Int { @samples.size }
