// Rules that compare two runs of the real code. Nothing here is part of the package's interface.

import ./eagerness { Limit, Planner }
import ./engine/fading { MeanTime, Period }
import ./engine/graph { Mode }
import ./engine/pricing { Settings, Traffic, Usage, predicted_price }

pub data Report { took: Duration, when: MonotonicTime }

// Records the samples twice, in the order given. The second time, the slowest takes even longer.
pub fn with_longer_stall(
  reports: [Report],
  stall_at: Size,
  longer: Duration,
  half_life: Period,
) -> (MeanTime, MeanTime) {
  require stall_at < reports.size
  require every report in reports { report.took <= reports[stall_at].took <= longer }
  spec stall = reports[stall_at].took
  claim result.1.only_stalls_longer(result.0, stall) and result.0.count() == min(reports.size, 16)

  var mild = MeanTime.new(), severe = MeanTime.new()
  for at, report in reports {
    invariant severe.only_stalls_longer(mild, stall) and mild.count() == min(at, 16)
    invariant at > stall_at or severe.has_the_samples_of(mild)

    spec mild_before = mild
    spec severe_before = severe
    severe_took = if at == stall_at { longer } else { report.took }
    mild.record(report.took, report.when, half_life)
    severe.record(severe_took, report.when, half_life)
    proof fading.stall_stays_the_only_difference(
      mild_before, severe_before, mild, severe, stall, report.took, severe_took, report.when,
      half_life,
    )
  }

  (mild, severe)
}

// Once several samples have no weight left, how long the slowest took has no effect on a price,
// whether they're of computing or of updates. `with_longer_stall` shows how two such times arise.
pub proof fn faded_stall_changes_no_price(
  mild: MeanTime,
  severe: MeanTime,
  stall: Duration,
  usage: Usage,
  traffic: Traffic,
  mode: Mode,
  settings: Settings,
  now: MonotonicTime,
) {
  require severe.only_stalls_longer(mild, stall), mild.count() >= 2
  require mild.weight_left(now, settings.half_life) == 0.0
  claim predicted_price(Usage { ..usage, computes: severe }, traffic, mode, settings, now)
    == predicted_price(Usage { ..usage, computes: mild }, traffic, mode, settings, now)
  claim predicted_price(Usage { ..usage, updates: severe }, traffic, mode, settings, now)
    == predicted_price(Usage { ..usage, updates: mild }, traffic, mode, settings, now)

  fading.stall_fades(mild, severe, stall, now, settings.half_life)
  pricing.equal_times_give_equal_prices(
    Usage { ..usage, computes: severe },
    Usage { ..usage, computes: mild },
    traffic,
    mode,
    settings,
    now,
  )
  pricing.equal_times_give_equal_prices(
    Usage { ..usage, updates: severe },
    Usage { ..usage, updates: mild },
    traffic,
    mode,
    settings,
    now,
  )
}

// A plan with a limit has the full plan's first steps, and is the full plan if that fits.
pub proof fn limit_only_cuts_short(planner: Planner, now: MonotonicTime, limit: Limit) {
  claim if planner.plan(now) returns full and planner.plan(now, limit) returns limited {
    limited.steps.is_prefix_of(full.steps) and (full.steps.size > limit or limited == full)
  }
}
