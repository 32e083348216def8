// Decides which values to switch, given what each mode would cost them.

part lemmas/decide

import ./agenda { Priority, best_first, goes_by_priority }
import ./cut { minimum_cut }
import ./graph { Graph, Mode, Switch }
import ./switches { after, flipped, is_allowed_order, is_direct, only_switches_change_modes }
import ./verify { total_worth, is_best, is_candidate, share }

// The longest Duration, which is about 36,000 years. Arithmetic on Durations would silently stop
// there, so amounts are plain microseconds until they're known to fit.
pub const max_micros = 1 << 60

pub type Micros = Int where 0 <= it <= max_micros

pub type Limit = Int where it >= 0

// What a value would cost in each mode, and what it would cost to leave the one that it's in.
pub data Price { eager: Micros, on_demand: Micros, switching: Micros }

// The saving is before the switching cost is taken off.
pub data Decision { switches: List<Switch>, saving: Micros, switching_cost: Micros }

// A price or a saving is more than a Duration can hold.
pub data TooCostly {}

// Returns the switches to the cheapest boundary, counting the cost of getting there. Pinned values
// and those that are held stay as they are. The switches go by gain, and then by serial, as far as
// that's safe.
pub fn decide(graph: Graph, is_held: [Bool], prices: [Price], serials: [Int]) -> Decision
    fails TooCostly {
  require is_held.size == graph.size(), prices.size == graph.size(), serials.size == graph.size()
  claim if fails { saves_too_much(graph, is_held, prices) }
  claim if succeeds {
    every switch in result.switches { is_held.get(switch.value) == false }
  }

  claim if succeeds { is_allowed_order(graph, result.switches) }
  claim if succeeds { is_direct(graph.modes, result.switches) }
  claim if succeeds {
    result.switches.is_empty() or result.saving > result.switching_cost
  }

  claim if succeeds {
    is_cheapest(graph, is_held, prices, after(graph.modes, result.switches))
  }

  claim if succeeds {
    result.saving
        == running_cost(prices, graph.modes)
          - running_cost(prices, after(graph.modes, result.switches))
      and result.switching_cost
        == switching_cost(prices, graph.modes, after(graph.modes, result.switches))
  }

  claim if succeeds { is_in_order(graph, prices, serials, result.switches) }
  claim if succeeds { no_start_saves_more(prices, graph.modes, result.switches) } by {
    stopping_early_saves_no_more(graph, is_held, prices, result.switches)
  }

  target = cheapest_modes(graph, is_held, prices)
  var values = List<Size>(), saving: i128 = 0, switching: i128 = 0
  for value, price in prices {
    invariant every other: Size {
      values.has(other) == (other < value and target[other] != graph.modes[other])
    }

    invariant values.size == switch_count(graph.modes[..value], target)
    invariant saving
      == running_cost(prices[..value], graph.modes) - running_cost(prices[..value], target)
    invariant switching == switching_cost(prices[..value], graph.modes, target)

    if target[value] == graph.modes[value] { continue }
    values.push(value)
    saving += price.of(graph.modes[value]) - price.of(target[value])
    switching += price.switching
  }

  prove flipped(graph.modes, values) == target

  // Staying put is one of the rivals.
  prove is_option(graph, is_held, graph.modes)

  // It takes fewer switches than any change, so it has to cost more.
  prove is_no_worse(prices, graph.modes, target, graph.modes)
  proof staying_is_free(prices, graph.modes)
  if saving > max_micros { fail TooCostly {} }
  Decision {
    switches: best_first(graph, values, priorities(graph.modes, prices, serials)),
    saving: Int(saving),
    switching_cost: Int(switching),
  }
}

fn priorities(modes: [Mode], prices: [Price], serials: [Int]) -> List<Priority> {
  require modes.size == prices.size, serials.size == prices.size
  claim result == by_gain(modes, prices, serials)

  List.filled_by(prices.size, value => Priority {
    gain: prices[value].gain(modes[value]),
    serial: serials[value],
  })
}

// Returns as many of a decision's first switches as are within the limit and pay for themselves
// together. That may be fewer than the limit, since a switch can lose so that a later one can gain.
pub fn limited(full: Decision, modes: [Mode], prices: [Price], limit: Limit) -> Decision {
  proved require prices.size == modes.size and is_direct(modes, full.switches)
  proved require full.adds_up(prices, modes)
  proved require full.switches.is_empty() or full.saving > full.switching_cost
  proved require no_start_saves_more(prices, modes, full.switches)
  claim never panics
  claim result.adds_up(prices, modes)
  claim result.switches.is_empty() or result.saving > result.switching_cost
  claim is_longest_paying_start(prices, modes, full.switches, limit, result.switches)
  claim if full.switches.size <= limit { result == full }

  if full.switches.size <= limit { return full }
  var saving: i128 = 0, switching: i128 = 0
  var kept = Decision { switches: [], saving: 0, switching_cost: 0 }
  proof staying_is_free(prices, modes)
  for at, switch in full.switches[..limit] {
    invariant saving == saved_by(prices, modes, full.switches[..at])
    invariant switching == spent_on(prices, modes, full.switches[..at])
    invariant is_longest_paying_start(prices, modes, full.switches, at, kept.switches)

    proof next_switch_adds_its_own(prices, modes, full.switches, at)
    price = prices[switch.value]
    saving += price.of(modes[switch.value]) - price.of(switch.to)
    switching += price.switching
    if saving > switching {
      kept.switches.extend(full.switches[kept.switches.size..at + 1])
      prove kept.switches == full.switches[..at + 1]
      kept.saving = Int(saving)
      kept.switching_cost = Int(switching)
    }
  }

  kept
}

fn cheapest_modes(graph: Graph, is_held: [Bool], prices: [Price]) -> List<Mode> {
  require is_held.size == graph.size(), prices.size == graph.size()
  claim is_cheapest(graph, is_held, prices, result)

  is_fixed = List.filled_by(graph.size(), value => is_held[value] or graph.pins[value] is not none)
  worths =
    List.filled_by(graph.size(), value => worth(prices[value], graph.modes[value], prices.size + 1))
  cut = minimum_cut(graph, with_anchors(worths, graph.modes, is_fixed))
  if not is_best(graph, is_fixed, worths, cut) { panic("the search didn't find a minimum cut") }
  prove every rival: List<Mode> {
    if is_option(graph, is_held, rival) { is_no_worse(prices, graph.modes, cut.modes, rival) }
  } by {
    more_worth_is_no_worse(prices, graph.modes, worths, cut.modes, rival)
  }

  cut.modes
}

// How much better off a value is when it's eager, in the cut's units. A switch counts one extra
// unit against itself, so a tie leaves things alone. A microsecond is `scale` units, which is more
// than all those add up to.
fn worth(price: Price, mode: Mode, scale: Int) -> i128 {
  barrier = i128(price.switching) * scale + 1
  (i128(price.on_demand) - price.eager) * scale + if mode == :eager { barrier } else { -barrier }
}

// Gives each fixed value more to lose by switching than all the values together are worth.
fn with_anchors(worths: [i128], modes: [Mode], is_fixed: [Bool]) -> List<i128> {
  anchor = worths.sum(each => each.abs()) + 1
  List.filled_by(worths.size, value => {
    if not is_fixed[value] {
      worths[value]
    } else if modes[value] == :eager {
      anchor
    } else {
      -anchor
    }
  })
}

fn Price.of(self, mode: Mode) -> Micros {
  match mode {
    :eager => @eager
    :on_demand => @on_demand
  }
}

// What leaving this mode would save, less what that would cost.
fn Price.gain(self, mode: Mode) -> Int { @of(mode) - @of(mode.other) - @switching }

// A Duration couldn't hold what the cheapest boundary saves, so there's no way to state the answer.
pub spec fn saves_too_much(graph: Graph, is_held: [Bool], prices: [Price]) -> Bool {
  any modes: List<Mode> {
    is_cheapest(graph, is_held, prices, modes)
      and running_cost(prices, graph.modes) - running_cost(prices, modes) > 1 << 60
  }
}

// The modes are sound, keep every pin, and leave the held values as they are.
pub spec fn is_option(graph: Graph, is_held: [Bool], modes: [Mode]) -> Bool {
  graph.allows(modes)
    and is_held.size == modes.size
    and every value in 0..modes.size { not is_held[value] or modes[value] == graph.modes[value] }
}

pub spec fn is_cheapest(graph: Graph, is_held: [Bool], prices: [Price], modes: [Mode]) -> Bool {
  is_option(graph, is_held, modes) and every rival: List<Mode> {
    if is_option(graph, is_held, rival) { is_no_worse(prices, graph.modes, modes, rival) }
  }
}

// Switching to `modes` and staying there costs less than doing so with `rival`, or else costs the
// same and takes no more switches.
pub spec fn is_no_worse(prices: [Price], from: [Mode], modes: [Mode], rival: [Mode]) -> Bool {
  ours = running_cost(prices, modes) + switching_cost(prices, from, modes)
  theirs = running_cost(prices, rival) + switching_cost(prices, from, rival)
  ours < theirs or (ours == theirs and switch_count(from, modes) <= switch_count(from, rival))
}

// The switches go by gain, each just after those that it waits for.
pub spec fn is_in_order(graph: Graph, prices: [Price], serials: [Int], switches: [Switch]) -> Bool {
  goes_by_priority(
    graph,
    by_gain(graph.modes, prices, serials),
    after(graph.modes, switches),
    switches,
  )
}

spec fn by_gain(modes: [Mode], prices: [Price], serials: [Int]) -> [Priority] {
  range_list(0, prices.size).map(value => {
    price = prices[value]
    eager_saves = price.on_demand - price.eager
    saving = if modes.get(value) == :on_demand { eager_saves } else { -eager_saves }
    Priority { gain: saving - price.switching, serial: serials.get(value) else 0 }
  })
}

// It says what its own switches save and cost.
spec fn Decision.adds_up(self, prices: [Price], modes: [Mode]) -> Bool {
  @saving == saved_by(prices, modes, @switches)
    and @switching_cost == spent_on(prices, modes, @switches)
}

// `start` is the first switches of `full`. It's within the limit, it pays unless it's empty, and no
// longer start that's within the limit would pay.
pub spec fn is_longest_paying_start(
  prices: [Price],
  modes: [Mode],
  full: [Switch],
  limit: Int,
  start: [Switch],
) -> Bool {
  start.is_prefix_of(full)
    and start.size <= limit
    and (start.is_empty() or pays(prices, modes, start))
    and every count in start.size + 1..=min(limit, full.size) {
      not pays(prices, modes, full[..count])
    }
}

// So if a Duration holds what all the switches save, it holds what any first few do that pay.
pub spec fn no_start_saves_more(prices: [Price], modes: [Mode], switches: [Switch]) -> Bool {
  every count in 0..=switches.size {
    saved_by(prices, modes, switches[..count]) <= saved_by(prices, modes, switches)
  }
}

spec fn pays(prices: [Price], modes: [Mode], switches: [Switch]) -> Bool {
  saved_by(prices, modes, switches) > spent_on(prices, modes, switches)
}

pub spec fn saved_by(prices: [Price], modes: [Mode], switches: [Switch]) -> Int {
  running_cost(prices, modes) - running_cost(prices, after(modes, switches))
}

pub spec fn spent_on(prices: [Price], modes: [Mode], switches: [Switch]) -> Int {
  switching_cost(prices, modes, after(modes, switches))
}

pub spec fn running_cost(prices: [Price], modes: [Mode]) -> Int {
  price = prices.last() else return 0
  value = prices.size - 1
  running_cost(prices[..value], modes)
    + if modes.get(value) == :eager { price.eager } else { price.on_demand }
}

pub spec fn switching_cost(prices: [Price], from: [Mode], to: [Mode]) -> Int {
  price = prices.last() else return 0
  value = prices.size - 1
  switching_cost(prices[..value], from, to)
    + if from.get(value) == to.get(value) { 0 } else { price.switching }
}

pub spec fn switch_count(from: [Mode], to: [Mode]) -> Int {
  claim 0 <= result <= from.size

  mode = from.last() else return 0
  value = from.size - 1
  switch_count(from[..value], to) + if to.get(value) == mode { 0 } else { 1 }
}
