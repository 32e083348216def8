// Turns what has been reported into a price for each mode of each value.
//
// A value's prices don't depend on the modes of the others, which is what lets a minimum cut add
// them up. If it's eager then so is all that it depends on, so every write up there reaches it. If
// it's on demand then so is all that depends on it, so every read down there reaches it.

part lemmas/pricing

import ./decide { Micros, Price, TooCostly, max_micros }
import ./fading { MeanTime, Period, Rate }
import ./graph { Graph, Mode }
import ./spread { total_reaching }

pub type Cost = Duration where it >= 0s
pub type Weight = F64 where it.is_finite() and it >= 0.0

pub data Settings {
  // The age at which a report counts half as much as a new one.
  half_life: Period = 10m,
  // How far ahead savings are counted. A change has to pay for itself within this time.
  horizon: Period = 10m,
  // How long a new value is watched before a plan may switch it. A plan may turn it eager sooner,
  // if a value that has warmed up depends on it.
  warm_up: Period = 1m,
  // What a second of computing costs while a reader waits, if one in the background costs 1.
  wait_weight: Weight = 1.0,
  // Whether an on-demand value keeps its result until an input changes, as in a build tool.
  keeps_results: Bool = false,
}

// What's known about one value. A source takes no time, and a derived value is never written.
pub data Usage {
  added: MonotonicTime,
  reads: Rate,
  writes: Rate,
  computes: MeanTime,
  updates: MeanTime,
  compute_guess: Cost,
  switch_overhead: Cost,
}

pub fn Usage.new(now: MonotonicTime, compute_guess: Cost, switch_overhead: Cost) -> Usage {
  Usage {
    added: now,
    reads: Rate.new(now),
    writes: Rate.new(now),
    computes: MeanTime.new(),
    updates: MeanTime.new(),
    compute_guess,
    switch_overhead,
  }
}

// How many times a second a value is needed by a read, and changed by a write.
pub data Traffic { reads: F64, changes: F64 }

pub fn traffic(
  graph: Graph,
  usages: [Usage],
  settings: Settings,
  now: MonotonicTime,
) -> List<Traffic> {
  claim result.size == graph.size() and every value, each in result {
    identical(each, predicted_traffic(graph, usages, settings, now, value))
  }

  reads = spread.to_inputs(
    graph,
    usages.map(usage => usage.reads.per_second(now, settings.half_life, settings.warm_up)),
  )
  changes = spread.to_dependents(
    graph,
    usages.map(usage => usage.writes.per_second(now, settings.half_life, settings.warm_up)),
  )
  List.filled_by(graph.size(), value => Traffic { reads: reads[value], changes: changes[value] })
}

pub fn price(
  usage: Usage,
  traffic: Traffic,
  mode: Mode,
  settings: Settings,
  now: MonotonicTime,
) -> Price fails TooCostly {
  spec predicted = predicted_price(usage, traffic, mode, settings, now)
  claim if succeeds { predicted == result } else { predicted is none }

  compute = usage.computes.seconds(now, settings.half_life) else usage.compute_guess.float_seconds()
  update = usage.updates.seconds(now, settings.half_life) else compute
  horizon = settings.horizon.float_seconds()

  // A value has to be computed once before it can be kept fresh.
  first_compute = if mode == :on_demand { compute } else { 0.0 }
  Price {
    eager: to_micros(traffic.changes * horizon * update),
    on_demand: to_micros(
      computes_on_demand(traffic, settings) * horizon * compute * settings.wait_weight
    ),
    switching: to_micros(usage.switch_overhead.float_seconds() + first_compute),
  }
}

// How many times a second an on-demand value is computed. If it keeps its result, that's only on a
// read that comes straight after a change, and the two are taken to arrive independently.
fn computes_on_demand(traffic: Traffic, settings: Settings) -> F64 {
  if not settings.keeps_results { return traffic.reads }
  if traffic.changes == 0.0 { return 0.0 }
  traffic.reads * (traffic.changes / (traffic.reads + traffic.changes))
}

fn to_micros(seconds: F64) -> Micros fails TooCostly {
  (seconds * 1e6).round().to_int(0, max_micros) else fail TooCostly {}
}

// The value was added at `now` with these costs, and nothing has been reported about it.
pub spec fn Usage.is_new(
  self,
  now: MonotonicTime,
  compute_guess: Cost,
  switch_overhead: Cost,
) -> Bool {
  @added == now
    and @compute_guess == compute_guess
    and @switch_overhead == switch_overhead
    and @reads.is_new(now)
    and @writes.is_new(now)
    and @computes.is_new()
    and @updates.is_new()
}

// A value is needed by the reads of all that depend on it, and changed by the writes to all that it
// depends on.
pub spec fn predicted_traffic(
  graph: Graph,
  usages: [Usage],
  settings: Settings,
  now: MonotonicTime,
  value: Int,
) -> Traffic {
  reads = usages.map(usage => usage.reads.predicted(now, settings.half_life, settings.warm_up))
  writes = usages.map(usage => usage.writes.predicted(now, settings.half_life, settings.warm_up))
  Traffic {
    reads: total_reaching(graph, :to_inputs, reads, value),
    changes: total_reaching(graph, :to_dependents, writes, value),
  }
}

// The README's formulas. It's none if a Duration couldn't hold one of them.
pub spec fn predicted_price(
  usage: Usage,
  traffic: Traffic,
  mode: Mode,
  settings: Settings,
  now: MonotonicTime,
) -> Price? {
  compute =
    usage.computes.predicted(now, settings.half_life) else usage.compute_guess.float_seconds()
  update = usage.updates.predicted(now, settings.half_life) else compute
  horizon = settings.horizon.float_seconds()
  overhead = usage.switch_overhead.float_seconds()
  Price {
    eager: try rounded(traffic.changes * horizon * update),
    on_demand: try rounded(
      predicted_computations(traffic, settings) * horizon * compute * settings.wait_weight
    ),
    switching: try rounded(overhead + if mode.other == :eager { compute } else { 0.0 }),
  }
}

// A kept result is only computed for a read that follows a change.
spec fn predicted_computations(traffic: Traffic, settings: Settings) -> F64 {
  if not settings.keeps_results {
    traffic.reads
  } else if traffic.changes == 0.0 {
    0.0
  } else {
    traffic.reads * (traffic.changes / (traffic.reads + traffic.changes))
  }
}

spec fn rounded(seconds: F64) -> Micros? {
  claim if 0.0 <= seconds <= 1e12 {
    result is some(micros) and (F64(micros) - seconds * 1e6).abs() <= 0.5 + seconds * 1e-9
  }

  (seconds * 1e6).round().to_int(0, 1 << 60)
}
