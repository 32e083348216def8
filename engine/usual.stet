// How long something usually takes, judged so that one stall makes no difference.

const max_samples = 16

type Sample { took: Duration, when: MonotonicTime }

// The latest few samples, oldest first.
pub type UsualTime { samples: List<Sample> }

pub fn UsualTime.new() -> UsualTime { UsualTime { samples: [] } }

// Samples may arrive out of order. Among equal times, the one that's reported later is the later.
pub fn UsualTime.record(edit self, took: Duration, when: MonotonicTime) {
  if @samples.size == max_samples {
    if when < @samples[0].when { return }
    @samples.remove(0)
  }

  @samples.insert(@samples.partition_point(sample => sample.when <= when), Sample { took, when })
}

// The plain mean without the single slowest sample, unless that's the only one. Returns none until
// there's a sample.
pub fn UsualTime.seconds(self) -> F64? {
  slowest = try @samples.find_max_by(sample => sample.took)
  if @samples.size == 1 { return @samples[0].took.float_seconds() }

  // The slowest is skipped and not subtracted, since adding a huge one would round the others away.
  var total = 0.0
  for at, sample in @samples {
    if at != slowest { total += sample.took.float_seconds() }
  }

  total / F64(@samples.size - 1)
}
