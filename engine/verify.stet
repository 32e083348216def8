// Checks that a cut is the best one, in linear time, so that the search needs no proof.

import ./cut { Cut }
import ./graph { Graph, Mode, is_sound }

// A payment to an input never lowers the total of a sound eager set, since a set that has the payer
// has the input too. So if the payments leave this set's total as it was, and leave it with every
// surplus and no debt, then no other set can do better.
pub fn is_best(graph: Graph, is_fixed: [Bool], gains: [i128], cut: Cut) -> Bool {
  require is_fixed.size == graph.size(), gains.size == graph.size()
  claim if result { is_candidate(graph, is_fixed, cut.modes) }
  claim if result {
    every rival: List<Mode> {
      if is_candidate(graph, is_fixed, rival) { gained(gains, rival) <= gained(gains, cut.modes) }
    }
  }

  modes = cut.modes
  if not check_candidate(graph, is_fixed, modes) { return false }
  var balances = copy gains
  for payment in cut.payments {
    invariant gained(balances, modes) == gained(gains, modes)
    invariant every rival: List<Mode> {
      if is_sound(graph.inputs, rival) { gained(gains, rival) <= gained(balances, rival) }
    }

    input = graph.inputs[payment.value][payment.place]
    if payment.amount == 0 { continue }
    if payment.amount < 0 or modes[payment.value] != modes[input] { return false }
    add(edit balances, payment.value, -payment.amount)
    add(edit balances, input, payment.amount)
  }

  for value, balance in balances {
    if not is_fixed[value] and not suits(balance, modes[value]) { return false }
  }

  prove every rival: List<Mode> {
    if is_candidate(graph, is_fixed, rival) { gained(balances, rival) <= gained(balances, modes) }
  }

  true
}

fn suits(balance: i128, mode: Mode) -> Bool {
  match mode {
    :eager => balance >= 0
    :on_demand => balance <= 0
  }
}

fn add(edit balances: List<i128>, value: Size, amount: i128) {
  require value < balances.size
  claim balances.size == old balances.size
  claim every modes: List<Mode> {
    gained(balances, modes)
      == gained(old balances, modes) + if modes.get(value) == :eager { amount } else { 0 }
  }

  balances[value] += amount
  prove every modes: List<Mode> {
    gained(balances, modes)
      == gained(old balances, modes) + if modes.get(value) == :eager { amount } else { 0 }
  } by {
    sum_differs_at(
      range_list(0, balances.size),
      value,
      at => share(balances, modes, at),
      at => share(old balances, modes, at),
    )
  }
}

fn check_candidate(graph: Graph, is_fixed: [Bool], modes: [Mode]) -> Bool {
  require is_fixed.size == graph.size()
  claim if result { is_candidate(graph, is_fixed, modes) }

  if modes.size != graph.size() { return false }
  for value, mode in modes {
    if is_fixed[value] and mode != graph.modes[value] { return false }
    if mode == :eager and graph.inputs[value].any(input => modes[input] != :eager) { return false }
  }

  true
}

// The modes are sound, and leave the fixed values as they are.
pub spec fn is_candidate(graph: Graph, is_fixed: [Bool], modes: [Mode]) -> Bool {
  is_sound(graph.inputs, modes)
    and is_fixed.size == modes.size
    and every value in 0..modes.size { not is_fixed[value] or modes[value] == graph.modes[value] }
}

// The sum of the eager values' gains.
pub spec fn gained(gains: [i128], modes: [Mode]) -> Int {
  range_list(0, gains.size).sum(value => share(gains, modes, value))
}

pub spec fn share(gains: [i128], modes: [Mode], value: Int) -> Int {
  if modes.get(value) == :eager and gains.get(value) is some(gain) { gain } else { 0 }
}
