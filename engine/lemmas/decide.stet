// Why the boundary with the greatest gain is the cheapest one.

part of decide

// What `gain` works out, with no limit on its size.
spec fn exact_gain(price: Price, mode: Mode, scale: Int) -> Int {
  barrier = price.switching * scale + 1
  (price.on_demand - price.eager) * scale + if mode == :eager { barrier } else { -barrier }
}

proof fn more_gain_is_no_worse(
  prices: [Price],
  from: [Mode],
  gains: [i128],
  modes: [Mode],
  rival: [Mode],
) {
  require from.size == prices.size,
    gains.size == prices.size,
    modes.size == prices.size,
    rival.size == prices.size
  require every value, price in prices {
    gains[value] == exact_gain(price, from[value], prices.size + 1)
  }

  require gained(gains, rival) <= gained(gains, modes)
  claim is_no_worse(prices, from, modes, rival)

  gain_is_cost_saved(prices, from, gains, modes, rival, prices.size + 1, prices.size)
}

// Among the first `count` values, what one boundary gains over another is what it saves.
proof fn gain_is_cost_saved(
  prices: [Price],
  from: [Mode],
  gains: [i128],
  modes: [Mode],
  rival: [Mode],
  scale: Int,
  count: Int,
) {
  require from.size == prices.size,
    gains.size == prices.size,
    modes.size == prices.size,
    rival.size == prices.size
  require every value, price in prices { gains[value] == exact_gain(price, from[value], scale) }
  require 0 <= count <= prices.size
  claim range_list(0, count).sum(value => share(gains, modes, value))
      - range_list(0, count).sum(value => share(gains, rival, value))
    == scale * (
      running_cost(prices[..count], rival) + switching_cost(prices[..count], from, rival)
        - running_cost(prices[..count], modes) - switching_cost(prices[..count], from, modes)
    )
      + switch_count(from[..count], rival)
      - switch_count(from[..count], modes)

  if count > 0 {
    gain_is_cost_saved(prices, from, gains, modes, rival, scale, count - 1)
  }
}

proof fn staying_is_free(prices: [Price], modes: [Mode]) {
  claim switching_cost(prices, modes, modes) == 0
  claim every count in 0..=modes.size { switch_count(modes[..count], modes) == 0 }
}
