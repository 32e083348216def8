// Checks that a cut is the best one, in linear time, so that the search needs no proof.

import ./cut { Cut }
import ./graph { Graph, Mode, is_sound }

// A payment to an input never lowers the total of a sound eager set, since a set that has the payer
// has the input too. So if the payments leave this set's total as it was, and leave it with every
// surplus and no debt, then no other set can do better.
pub fn is_best(graph: Graph, is_fixed: [Bool], worths: [i128], cut: Cut) -> Bool {
  require is_fixed.size == graph.size(), worths.size == graph.size()
  claim if result { is_candidate(graph, is_fixed, cut.modes) }
  claim if result {
    every rival: List<Mode> {
      if is_candidate(graph, is_fixed, rival) {
        total_worth(worths, rival) <= total_worth(worths, cut.modes)
      }
    }
  }

  modes = cut.modes
  if not check_candidate(graph, is_fixed, modes) { return false }
  var balances = copy worths
  for payment in cut.payments {
    invariant total_worth(balances, modes) == total_worth(worths, modes)
    invariant every rival: List<Mode> {
      if is_sound(graph.inputs, rival) {
        total_worth(worths, rival) <= total_worth(balances, rival)
      }
    }

    input = graph.inputs[payment.value][payment.place]
    if payment.amount == 0 { continue }
    if payment.amount < 0 or modes[payment.value] != modes[input] { return false }
    add(edit balances, payment.value, -payment.amount)
    add(edit balances, input, payment.amount)
  }

  for value, balance in balances {
    if not is_fixed[value] and not suits(balance, modes[value]) { return false }
  }

  prove every rival: List<Mode> {
    if is_candidate(graph, is_fixed, rival) {
      total_worth(balances, rival) <= total_worth(balances, modes)
    }
  }

  true
}

fn suits(balance: i128, mode: Mode) -> Bool {
  match mode {
    :eager => balance >= 0
    :on_demand => balance <= 0
  }
}

fn add(edit balances: List<i128>, value: Size, amount: i128) {
  require value < balances.size
  claim balances.size == old balances.size
  claim every modes: List<Mode> {
    total_worth(balances, modes)
      == total_worth(old balances, modes) + if modes.get(value) == :eager { amount } else { 0 }
  }

  balances[value] += amount
  prove every modes: List<Mode> {
    total_worth(balances, modes)
      == total_worth(old balances, modes) + if modes.get(value) == :eager { amount } else { 0 }
  } by {
    sum_differs_at(
      range_list(0, balances.size),
      value,
      at => share(balances, modes, at),
      at => share(old balances, modes, at),
    )
  }
}

fn check_candidate(graph: Graph, is_fixed: [Bool], modes: [Mode]) -> Bool {
  require is_fixed.size == graph.size()
  claim if result { is_candidate(graph, is_fixed, modes) }

  if modes.size != graph.size() { return false }
  for value, mode in modes {
    if is_fixed[value] and mode != graph.modes[value] { return false }
    if mode == :eager and graph.inputs[value].any(input => modes[input] != :eager) { return false }
  }

  true
}

// The modes are sound, and leave the fixed values as they are.
pub spec fn is_candidate(graph: Graph, is_fixed: [Bool], modes: [Mode]) -> Bool {
  is_sound(graph.inputs, modes)
    and is_fixed.size == modes.size
    and every value in 0..modes.size { not is_fixed[value] or modes[value] == graph.modes[value] }
}

// The sum of the eager values' worths.
pub spec fn total_worth(worths: [i128], modes: [Mode]) -> Int {
  range_list(0, worths.size).sum(value => share(worths, modes, value))
}

pub spec fn share(worths: [i128], modes: [Mode], value: Int) -> Int {
  if modes.get(value) == :eager and worths.get(value) is some(worth) { worth } else { 0 }
}
