// How long something usually takes, judged so that one stall makes no difference.

const max_samples = 16

type Sample { took: Duration, when: MonotonicTime }

// The latest few samples, oldest first.
pub type UsualTime { samples: List<Sample> }
  claim @samples.size <= 16
  claim every later in 0..@samples.size {
    every earlier in 0..later { @samples[earlier].when <= @samples[later].when }
  }

pub fn UsualTime.new() -> UsualTime { UsualTime { samples: [] } }

// Samples may arrive out of order. Among equal times, the one that's reported later is the later.
pub fn UsualTime.record(edit self, took: Duration, when: MonotonicTime) {
  claim @has_kept(old self, took, when)

  proof splits_at(@samples, when, @samples.partition_point(sample => sample.when <= when))
  if @samples.size == max_samples {
    if when < @samples[0].when { return }
    @samples.remove(0)
  }

  @samples.insert(@samples.partition_point(sample => sample.when <= when), Sample { took, when })
}

// The plain mean without the single slowest sample, unless that's the only one. Returns none until
// there's a sample.
pub fn UsualTime.seconds(self) -> F64? {
  claim identical(result, @mean_without_slowest())

  slowest = (try @samples.max_by(sample => sample.took)).took
  if @samples.size == 1 { return slowest.float_seconds() }

  // The sum is exact. In a float, a huge stall would round the others away.
  micros = @samples.sum(sample => i128(sample.took.micros())) - slowest.micros()
  F64(micros) / 1e6 / F64(@samples.size - 1)
}

pub spec fn UsualTime.mean_without_slowest(self) -> F64? {
  micros = @samples.map(sample => sample.took.micros())
  match micros.size {
    0 => none
    1 => @samples[0].took.float_seconds()
    else => F64(try i128.of(micros.sum() - (try micros.max()))) / 1e6 / F64(micros.size - 1)
  }
}

pub spec fn UsualTime.is_empty(self) -> Bool { @samples.is_empty() }

// The new sample goes after all those of `before` that are no later, and the latest 16 are kept.
pub spec fn UsualTime.has_kept(
  self,
  before: UsualTime,
  took: Duration,
  when: MonotonicTime,
) -> Bool {
  all = before.samples.filter(sample => sample.when <= when)
    + [Sample { took, when }]
    + before.samples.filter(sample => sample.when > when)
  @samples == all[max(0, all.size - 16)..]
}

// Of several samples, the slowest could take any longer, and the usual time would be the same.
pub proof fn slowest_is_ignored(mild: UsualTime, severe: UsualTime, at: Size, stall: Sample) {
  require mild.samples.size >= 2 and at < mild.samples.size
  require every sample in mild.samples { sample.took <= mild.samples[at].took <= stall.took }
  require severe.samples == mild.samples.with_item_at(at, stall)
  claim identical(severe.seconds(), mild.seconds())
}

// If the samples up to `when` are just those before `at`, filtering by `when` cuts the list there.
proof fn splits_at(samples: [Sample], when: MonotonicTime, at: Int) {
  require 0 <= at <= samples.size
  require every sample in samples[..at] { sample.when <= when }
  require every sample in samples[at..] { sample.when > when }
  claim samples.filter(sample => sample.when <= when) == samples[..at]
  claim samples.filter(sample => sample.when > when) == samples[at..]

  filter_join(samples[..at], samples[at..], sample => sample.when > when)
  filter_all(samples[..at], sample => sample.when <= when)
  filter_none(samples[at..], sample => sample.when <= when)
}
