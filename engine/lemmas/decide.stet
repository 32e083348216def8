// Why the boundary with the greatest worth is the cheapest one, and what a switch adds to its cost.

part of decide

// What `worth` works out, with no limit on its size.
spec fn exact_worth(price: Price, mode: Mode, scale: Int) -> Int {
  barrier = price.switching * scale + 1
  (price.on_demand - price.eager) * scale + if mode == :eager { barrier } else { -barrier }
}

proof fn more_worth_is_no_worse(
  prices: [Price],
  from: [Mode],
  worths: [i128],
  modes: [Mode],
  rival: [Mode],
) {
  require from.size == prices.size,
    worths.size == prices.size,
    modes.size == prices.size,
    rival.size == prices.size
  require every value, price in prices {
    worths[value] == exact_worth(price, from[value], prices.size + 1)
  }

  require total_worth(worths, rival) <= total_worth(worths, modes)
  claim is_no_worse(prices, from, modes, rival)

  worth_is_cost_saved(prices, from, worths, modes, rival, prices.size + 1, prices.size)
}

// Among the first `count` values, what one boundary is worth beyond another is what it saves.
proof fn worth_is_cost_saved(
  prices: [Price],
  from: [Mode],
  worths: [i128],
  modes: [Mode],
  rival: [Mode],
  scale: Int,
  count: Int,
) {
  require from.size == prices.size,
    worths.size == prices.size,
    modes.size == prices.size,
    rival.size == prices.size
  require every value, price in prices { worths[value] == exact_worth(price, from[value], scale) }
  require 0 <= count <= prices.size
  claim range_list(0, count).sum(value => share(worths, modes, value))
      - range_list(0, count).sum(value => share(worths, rival, value))
    == scale * (
      running_cost(prices[..count], rival) + switching_cost(prices[..count], from, rival)
        - running_cost(prices[..count], modes) - switching_cost(prices[..count], from, modes)
    )
      + switch_count(from[..count], rival)
      - switch_count(from[..count], modes)

  if count > 0 {
    worth_is_cost_saved(prices, from, worths, modes, rival, scale, count - 1)
  }
}

proof fn staying_is_free(prices: [Price], modes: [Mode]) {
  claim switching_cost(prices, modes, modes) == 0
  claim every count in 0..=modes.size { switch_count(modes[..count], modes) == 0 }
}

proof fn next_switch_adds_its_own(prices: [Price], modes: [Mode], switches: [Switch], at: Int) {
  require prices.size == modes.size, is_direct(modes, switches), 0 <= at < switches.size

  spec switch = switches[at]
  spec price = prices[switch.value]
  claim saved_by(prices, modes, switches[..at + 1])
    == saved_by(prices, modes, switches[..at]) + price.of(modes[switch.value]) - price.of(switch.to)
  claim spent_on(prices, modes, switches[..at + 1])
    == spent_on(prices, modes, switches[..at]) + price.switching

  one_switch_changes_one_term(prices, modes, after(modes, switches[..at]), switch, prices.size)
}

proof fn one_switch_changes_one_term(
  prices: [Price],
  from: [Mode],
  modes: [Mode],
  switch: Switch,
  count: Int,
) {
  require from.size == prices.size, modes.size == prices.size, 0 <= count <= prices.size
  require from.get(switch.value) == switch.to.other, modes[switch.value] == switch.to.other

  spec price = prices[switch.value]
  spec next = modes.with_item_at(switch.value, switch.to)
  claim running_cost(prices[..count], next) - running_cost(prices[..count], modes)
    == if switch.value < count { price.of(switch.to) - price.of(switch.to.other) } else { 0 }
  claim switching_cost(prices[..count], from, next) - switching_cost(prices[..count], from, modes)
    == if switch.value < count { price.switching } else { 0 }

  if count > 0 {
    one_switch_changes_one_term(prices, from, modes, switch, count - 1)
  }
}

// Stopping early is one of the rivals, and costs no more to switch to.
proof fn stopping_early_saves_no_more(
  graph: Graph,
  is_held: [Bool],
  prices: [Price],
  switches: [Switch],
) {
  require prices.size == graph.size(), is_allowed_order(graph, switches)
  require is_direct(graph.modes, switches)
  require every switch in switches { is_held.get(switch.value) == false }
  require is_cheapest(graph, is_held, prices, after(graph.modes, switches))
  claim no_start_saves_more(prices, graph.modes, switches)

  prove every count in 0..=switches.size {
    saved_by(prices, graph.modes, switches[..count]) <= saved_by(prices, graph.modes, switches)
  } by {
    spec early = after(graph.modes, switches[..count])
    prove every value in 0..graph.size() {
      early[value] == graph.modes[value] or (graph.pins[value] is none and not is_held[value])
    } by {
      only_switches_change_modes(graph.modes, switches[..count], value)
    }

    prove is_option(graph, is_held, early)

    // After switching costs, going all the way is at least as good.
    prove is_no_worse(prices, graph.modes, after(graph.modes, switches), early)
    stopping_early_spends_no_more(prices, graph.modes, switches, count)
  }
}

proof fn stopping_early_spends_no_more(
  prices: [Price],
  modes: [Mode],
  switches: [Switch],
  count: Int,
) {
  require prices.size == modes.size, is_direct(modes, switches), 0 <= count <= switches.size
  claim spent_on(prices, modes, switches[..count]) <= spent_on(prices, modes, switches)

  if count < switches.size {
    stopping_early_spends_no_more(prices, modes, switches, count + 1)
  }
}
