// Finds the eager set with the greatest total gain, as a minimum cut.
//
// A value that gains from being eager can only be so if its inputs are, so it passes its surplus to
// them, to pay for those that lose by it. Once no surplus can reach a debt, the values that can't
// reach one are the best set. This is push-relabel in sweeps, without a source or a sink. The
// package `graph` has a maximum flow too, but its 32-bit capacities only hold 71 minutes of
// microseconds.

import ./graph { Graph, Mode }

// What a value pays toward its input number `place`.
pub data Payment { value: Size, place: Size, amount: i128 }

// The payments are the maximum flow, which is the evidence that no other modes gain more.
// `work` counts the values and arcs that were looked at, so that a test needs no clock.
pub data Cut { modes: List<Mode>, payments: List<Payment>, work: Int = 0 }

// `gains` says how much better off each value is when it's eager, and may be negative.
pub fn minimum_cut(graph: Graph, gains: [i128]) -> Cut {
  require gains.size == graph.size()

  var network = Network.new(graph.inputs, gains), round = 0, next_refund = 8
  loop {
    network.measure_distances()
    if network.active.is_empty() { break }
    round += 1
    if round == next_refund {
      // A refund undoes some work, so the search only ends because they get further apart.
      network.refund_surpluses(graph.in_order())
      next_refund *= 2
    } else {
      network.push_for_a_while()
    }
  }

  modes =
    network.distances.map(distance => if distance == gains.size { Mode.eager } else { :on_demand })
  Cut { modes, payments: take network.payments, work: network.work }
}

// One end of an edge. Any amount can move toward an input, and what was paid can move back.
type Arc { target: Size, payment: Size, is_to_input: Bool }

type Network {
  arcs: List<List<Arc>>,
  payments: List<Payment>,
  balances: List<i128>,
  // At most the number of arcs to the nearest debt. The number of values means that there's none.
  distances: List<Size>,
  // How many of each value's arcs are known not to lead closer to a debt.
  arcs_tried: List<Size>,
  // The values that have a surplus, and may still be able to pass it on.
  active: List<Size>,
  work: Int = 0,
}

fn Network.new(inputs: [List<Size>], gains: [i128]) -> Network {
  var arcs = List.filled(inputs.size, List<Arc>()), payments = List<Payment>()
  for value, its_inputs in inputs {
    for place, input in its_inputs {
      arcs[value].push(Arc { target: input, payment: payments.size, is_to_input: true })
      arcs[input].push(Arc { target: value, payment: payments.size, is_to_input: false })
      payments.push(Payment { value, place, amount: 0 })
    }
  }

  Network {
    arcs,
    payments,
    balances: copy gains,
    distances: List.filled(inputs.size, 0),
    arcs_tried: List.filled(inputs.size, 0),
    active: [],
  }
}

// Makes the distances exact, by a breadth-first search back from the debts.
fn Network.measure_distances(edit self) {
  unreachable = @arcs.size
  var found = List<Size>(), done: Size = 0
  for value, balance in @balances {
    @distances[value] = if balance < 0 { 0 } else { unreachable }
    if balance < 0 { found.push(value) }
  }

  @arcs_tried.fill(0)
  @active.clear()
  @work += @arcs.size
  while found.get(done) is some(value) {
    if @balances[value] > 0 { @active.push(value) }
    for arc in @arcs[value] {
      if @distances[arc.target] != unreachable { continue }
      if arc.is_to_input and @payments[arc.payment].amount == 0 { continue }
      @distances[arc.target] = @distances[value] + 1
      found.push(arc.target)
    }

    @work += @arcs[value].size
    done += 1
  }
}

// Stops after about as much work as measuring takes. Until the distances are measured again, a
// surplus that has been cut off from every debt only goes around in circles.
fn Network.push_for_a_while(edit self) {
  limit = @work + 2 * (@arcs.size + @payments.size)
  while @work < limit and not @active.is_empty() { @sweep() }
}

// A value's place in a sweep.
type Turn { distance: Size, value: Size }

fn is_farther(a: Turn, b: Turn) -> Bool { a.distance > b.distance }

// Passes on the farthest surplus first, so that it collects the nearer ones and they travel as one.
// A surplus that has to turn back waits for the next sweep, so that it can't hold up the others.
fn Network.sweep(edit self) {
  var turns = Heap.of(@active.map(value => Turn { distance: @distances[value], value }), is_farther)
  @active.clear()
  while turns.pop(is_farther) is some(turn) {
    while @next_arc(turn.value) is some(arc) {
      had_surplus = @balances[arc.target] > 0
      @push(turn.value, arc)
      if had_surplus or @balances[arc.target] <= 0 { continue }
      next = Turn { distance: @distances[arc.target], value: arc.target }
      if is_farther(turn, next) { turns.push(next, is_farther) } else { @active.push(next.value) }
    }
  }
}

// Finds an open arc toward a debt, unless the value has no surplus or is cut off from every debt.
fn Network.next_arc(edit self, value: Size) -> Arc? {
  while @balances[value] > 0 and @distances[value] < @arcs.size {
    @work += 1
    if @arcs[value].get(@arcs_tried[value]) is some(arc) {
      if @is_open(arc) and @distances[arc.target] < @distances[value] { return arc }
      @arcs_tried[value] += 1
    } else {
      @relabel(value)
    }
  }

  none
}

// Hands each surplus back to those who paid it, starting with the nearest to a debt. One that was
// collected from many values can only go back in as many small parts, each of which would otherwise
// take a round. `order` has inputs before their dependents, so one pass takes it all the way.
fn Network.refund_surpluses(edit self, order: [Size]) {
  for value in order {
    if @balances[value] <= 0 or @distances[value] == @arcs.size { continue }
    to_payers = @arcs[value].filter(arc => not arc.is_to_input)
    for arc in to_payers.sorted_by(each => @distances[each.target]) { @push(value, arc) }
    @work += @arcs[value].size
  }
}

fn Network.is_open(self, arc: Arc) -> Bool { arc.is_to_input or @payments[arc.payment].amount > 0 }

fn Network.push(edit self, value: Size, arc: Arc) {
  edit paid = @payments[arc.payment].amount
  amount = if arc.is_to_input { @balances[value] } else { min(@balances[value], paid) }
  paid += if arc.is_to_input { amount } else { -amount }
  @balances[value] -= amount
  @balances[arc.target] += amount
}

// Raises the distance of a value that has no open arc to a nearer one.
fn Network.relabel(edit self, value: Size) {
  var distance = @arcs.size
  for arc in @arcs[value] {
    if @is_open(arc) { distance = min(distance, @distances[arc.target] + 1) }
  }

  @distances[value] = distance
  @arcs_tried[value] = 0
  @work += @arcs[value].size

  // If a tie always went to the same arc, a surplus could take the same dead end in every round.
  @arcs[value].reverse()
}
