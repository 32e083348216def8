// What has been reported and what that comes to, and the terms for claims about reports and
// estimates.

part of eagerness

fn Planner.prices(self, now: MonotonicTime) -> List<Price> fails Problem {
  claim if @has_every_price(now) {
    succeeds and result == @predicted_prices(now)
  } else {
    fails :too_costly
  }

  var prices = List<Price>()
  for value, traffic in pricing.traffic(@graph, @usages, @settings, now) {
    invariant prices.size == value
      and every done in 0..value { @predicted_price(done, now) == prices[done] }

    prices.push(@price(value, traffic, now))
  }

  prices
}

fn Planner.price(self, value: Size, traffic: Traffic, now: MonotonicTime) -> Price fails Problem {
  pricing.price(@usages[value], traffic, @graph.modes[value], @settings, now) catch _ {
    fail :too_costly
  }
}

spec fn Planner.usage(self, name: Str) -> Usage {
  require @numbers.has(name)

  @usages[@numbers[name]]
}

// The value with this name has this usage, and all else is as it was before.
spec fn Planner.only_changes_usage(self, before: Planner, name: Str, usage: Usage) -> Bool {
  value = before.numbers.get(name) else return false
  identical(@usages, before.usages.with_item_at(value, usage))
    and identical(self, Planner { ..before, usages: @usages })
}

spec fn Planner.predicted_traffic(self, value: Int, now: MonotonicTime) -> Traffic {
  pricing.predicted_traffic(@graph, @usages, @settings, now, value)
}

// It's none if a Duration couldn't hold it.
spec fn Planner.predicted_price(self, value: Int, now: MonotonicTime) -> Price? {
  if not (0 <= value < @names.size) { return none }
  pricing.predicted_price(
    @usages[value],
    @predicted_traffic(value, now),
    @graph.modes[value],
    @settings,
    now,
  )
}

spec fn Planner.has_every_price(self, now: MonotonicTime) -> Bool {
  every value in 0..@names.size { @predicted_price(value, now) is not none }
}

// This only means something if `has_every_price`.
spec fn Planner.predicted_prices(self, now: MonotonicTime) -> [Price] {
  range_list(0, @names.size)
    .map(value => @predicted_price(value, now) else Price { eager: 0, on_demand: 0, switching: 0 })
}

// The estimate has this value's rates, and the prices that a plan uses for it.
spec fn Planner.shows(self, estimate: Estimate, value: Int, now: MonotonicTime) -> Bool {
  price = @predicted_price(value, now) else return false
  traffic = @predicted_traffic(value, now)
  estimate.name == @names[value]
    and estimate.mode == @graph.modes[value]
    and identical(estimate.reads_per_second, traffic.reads)
    and identical(estimate.changes_per_second, traffic.changes)
    and estimate.eager_price.micros() == price.eager
    and estimate.on_demand_price.micros() == price.on_demand
    and estimate.switching_cost.micros() == price.switching
}
