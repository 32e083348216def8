// Rates and means in which a report counts half as much with each half-life that passes.

part lemmas/fading

import ./usual { Seconds, UsualTime }

pub type Period = Duration where it > 0s

// A count of reports, as it stood at the time of the latest one.
type Tally { weight: F64, latest: MonotonicTime }

// Adds some reports, and returns the weight that they were given. One that arrives out of order is
// faded by its own age, so the order makes no difference.
fn Tally.add(edit self, count: F64, when: MonotonicTime, half_life: Period) -> ignorable F64 {
  @weight = @weight_at(when, half_life)
  @latest = max(@latest, when)
  added = count * fade(@latest - when, half_life)
  @weight += added
  added
}

// A time before the latest report is taken as that report's, since tasks that read the clock and
// then report may do so out of order.
fn Tally.weight_at(self, now: MonotonicTime, half_life: Period) -> F64 {
  if now <= @latest { @weight } else { @weight * fade(now - @latest, half_life) }
}

fn fade(age: Duration, half_life: Period) -> F64 {
  (-age.float_seconds() / half_life.float_seconds()).exp2()
}

// How often something happens.
pub type Rate { tally: Tally, watched_since: MonotonicTime }

pub fn Rate.new(now: MonotonicTime) -> Rate {
  claim result.is_new(now)

  Rate { tally: Tally { weight: 0.0, latest: now }, watched_since: now }
}

pub fn Rate.record(edit self, count: Size, when: MonotonicTime, half_life: Period) {
  claim @has_counted(old self, count, when, half_life)
  claim never allocates

  @tally.add(F64(count), when, half_life)
  @watched_since = min(@watched_since, when)
}

// The faded count, divided by the time spent watching, which is faded in the same way. So a rate
// that's new can be compared with one that's old. That time is taken to be at least `warm_up`, or
// one event in the first microsecond would stand for a million a second.
pub fn Rate.per_second(self, now: MonotonicTime, half_life: Period, warm_up: Period) -> F64 {
  claim identical(result, @predicted(now, half_life, warm_up))

  watched = max(max(now, @tally.latest) - @watched_since, warm_up)
  mean_life = half_life.float_seconds() / F64(2).ln()
  faded_seconds = -(-watched.float_seconds() / mean_life).expm1() * mean_life
  @tally.weight_at(now, half_life) / faded_seconds
}

// How long something takes. Old samples give way to new ones, or to the usual time if none come. A
// value gets no samples for the mode that it has left, so a stall has to fade without their help.
pub type MeanTime { tally: Tally, mean_seconds: Seconds, usual: UsualTime }

pub fn MeanTime.new() -> MeanTime {
  claim result.is_new()

  MeanTime {
    tally: Tally { weight: 0.0, latest: MonotonicTime.distant_past() },
    mean_seconds: 0.0,
    usual: UsualTime.new(),
  }
}

pub fn MeanTime.record(edit self, took: Duration, when: MonotonicTime, half_life: Period) {
  claim @has_sampled(old self, took, when, half_life)

  added = @tally.add(1.0, when, half_life)
  share = added / @tally.weight
  @mean_seconds = @mean_seconds * (1.0 - share) + took.float_seconds() * share
  @usual.record(took, when)
}

// The samples' weighted mean. If they weigh less than 1 together, the rest of that 1 goes to the
// usual time. Returns none until there's a sample.
pub fn MeanTime.seconds(self, now: MonotonicTime, half_life: Period) -> F64? {
  claim identical(result, @predicted(now, half_life))

  weight = @tally.weight_at(now, half_life)
  if weight >= 1.0 { return @mean_seconds }
  usual = try @usual.seconds()
  usual + weight * (@mean_seconds - usual)
}

// The claims are written in terms of these definitions, which share no code with what they check.

// What's left at `now` of a weight that was given at `then`. It halves with each half-life.
spec fn faded(weight: F64, then: MonotonicTime, now: MonotonicTime, half_life: Period) -> F64 {
  weight * (-(now - then).float_seconds() / half_life.float_seconds()).exp2()
}

// The tally's weight at `now`, or at its latest report if that's later.
spec fn Tally.left_at(self, now: MonotonicTime, half_life: Period) -> F64 {
  if now > @latest { faded(@weight, @latest, now, half_life) } else { @weight }
}

// This is the tally `before` and `count` more reports, each faded by its age.
spec fn Tally.has_added(
  self,
  before: Tally,
  count: F64,
  when: MonotonicTime,
  half_life: Period,
) -> Bool {
  @latest == max(before.latest, when)
    and identical(@weight, before.left_at(when, half_life) + faded(count, when, @latest, half_life))
}

// Nothing has been counted, and watching starts at `now`.
pub spec fn Rate.is_new(self, now: MonotonicTime) -> Bool {
  @tally.weight == 0.0 and @tally.latest == now and @watched_since == now
}

// There are no samples, and any that comes will be the latest.
pub spec fn MeanTime.is_new(self) -> Bool {
  @tally.weight == 0.0
    and @tally.latest == MonotonicTime.distant_past()
    and @mean_seconds == 0.0
    and @usual.is_empty()
}

// This is the rate `before`, with `count` more events at `when`.
pub spec fn Rate.has_counted(
  self,
  before: Rate,
  count: Size,
  when: MonotonicTime,
  half_life: Period,
) -> Bool {
  @tally.has_added(before.tally, F64(count), when, half_life)
    and @watched_since == min(before.watched_since, when)
}

// This is the time `before`, with one more sample. Its share of the mean is its share of the
// weight.
pub spec fn MeanTime.has_sampled(
  self,
  before: MeanTime,
  took: Duration,
  when: MonotonicTime,
  half_life: Period,
) -> Bool {
  share = faded(1.0, when, @tally.latest, half_life) / @tally.weight
  @tally.has_added(before.tally, 1.0, when, half_life)
    and identical(@mean_seconds, before.mean_seconds * (1.0 - share) + took.float_seconds() * share)
    and @usual.has_kept(before.usual, took, when)
}

// What's left of the events, divided by what's left of the seconds that were watched.
pub spec fn Rate.predicted(self, now: MonotonicTime, half_life: Period, warm_up: Period) -> F64 {
  watched = max(max(now - @watched_since, @tally.latest - @watched_since), warm_up)
  @tally.left_at(now, half_life) / faded_span(watched, half_life)
}

// The integral of 2^(-age / half_life), over the ages up to `span`.
spec fn faded_span(span: Duration, half_life: Period) -> F64 {
  mean_life = half_life.float_seconds() / F64(2).ln()
  -(-span.float_seconds() / mean_life).expm1() * mean_life
}

// The weighted mean counts for what's left of the samples, up to 1, and the usual time for the
// rest.
pub spec fn MeanTime.predicted(self, now: MonotonicTime, half_life: Period) -> F64? {
  weight = @tally.left_at(now, half_life)
  if weight >= 1.0 { return @mean_seconds }
  usual = @usual.mean_without_slowest() else return none
  usual + weight * (@mean_seconds - usual)
}

// What's left of the samples' weight.
pub spec fn MeanTime.weight_left(self, now: MonotonicTime, half_life: Period) -> F64 {
  @tally.left_at(now, half_life)
}

// How many samples the usual time has.
pub spec fn MeanTime.count(self) -> Int { @usual.count() }

// Both have had samples at the same moments, and only the slowest may have taken longer here.
pub spec fn MeanTime.only_stalls_longer(self, mild: MeanTime, stall: Duration) -> Bool {
  identical(@tally, mild.tally) and @usual.only_stalls_longer(mild.usual, stall)
}

pub spec fn MeanTime.has_the_samples_of(self, other: MeanTime) -> Bool {
  identical(@usual, other.usual)
}
