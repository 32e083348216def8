// Finds the eager set with the greatest total gain, as a minimum cut.
//
// A value that gains from being eager can only be so if its inputs are, so it passes its surplus to
// them, to pay for those that lose by it. Once no surplus can reach a debt, the values that can't
// reach one are the best set. This is FIFO push-relabel, without a source or a sink. The package
// `graph` has a maximum flow too, but its 32-bit capacities only hold 71 minutes of microseconds.

import ./graph { Mode }

// What a value pays toward its input number `place`.
pub data Payment { value: Size, place: Size, amount: i128 }

// The payments are the maximum flow, which is the evidence that no other modes gain more.
// `work` counts the values and arcs that were looked at, so that a test needs no clock.
pub data Cut { modes: List<Mode>, payments: List<Payment>, work: Int = 0 }

// `gains` says how much better off each value is when it's eager, and may be negative.
pub fn minimum_cut(inputs: [List<Size>], gains: [i128]) -> Cut {
  require gains.size == inputs.size

  var network = Network.new(inputs, gains)
  loop {
    network.measure_distances()
    if network.active.is_empty() { break }
    network.push_for_a_while()
  }

  modes =
    network.distances.map(distance => if distance == inputs.size { Mode.eager } else { :on_demand })
  Cut { modes, payments: take network.payments, work: network.work }
}

// One end of an edge. Any amount can move toward an input, and what was paid can move back.
type Arc { target: Size, payment: Size, is_to_input: Bool }

type Network {
  arcs: List<List<Arc>>,
  payments: List<Payment>,
  balances: List<i128>,
  // At most the number of arcs to the nearest debt. The number of values means that there's none.
  distances: List<Size>,
  // How many of each value's arcs are known not to lead closer to a debt.
  arcs_tried: List<Size>,
  // The values that have a surplus, and may still be able to pass it on.
  active: Deque<Size>,
  work: Int = 0,
}

fn Network.new(inputs: [List<Size>], gains: [i128]) -> Network {
  var arcs = List.filled(inputs.size, List<Arc>()), payments = List<Payment>()
  for value, its_inputs in inputs {
    for place, input in its_inputs {
      arcs[value].push(Arc { target: input, payment: payments.size, is_to_input: true })
      arcs[input].push(Arc { target: value, payment: payments.size, is_to_input: false })
      payments.push(Payment { value, place, amount: 0 })
    }
  }

  Network {
    arcs,
    payments,
    balances: copy gains,
    distances: List.filled(inputs.size, 0),
    arcs_tried: List.filled(inputs.size, 0),
    active: Deque(),
  }
}

// Makes the distances exact, by a breadth-first search back from the debts. The farthest surplus is
// queued first, so that it collects the nearer ones on its way.
fn Network.measure_distances(edit self) {
  unreachable = @arcs.size
  var found = List<Size>(), done: Size = 0
  for value, balance in @balances {
    @distances[value] = if balance < 0 { 0 } else { unreachable }
    if balance < 0 { found.push(value) }
  }

  @arcs_tried.fill(0)
  @active.clear()
  @work += @arcs.size
  while found.get(done) is some(value) {
    if @balances[value] > 0 { @active.push_front(value) }
    for arc in @arcs[value] {
      if @distances[arc.target] != unreachable { continue }
      if arc.is_to_input and @payments[arc.payment].amount == 0 { continue }
      @distances[arc.target] = @distances[value] + 1
      found.push(arc.target)
    }

    @work += @arcs[value].size
    done += 1
  }
}

// Stops after about as much work as measuring takes. Until the distances are measured again, a
// surplus that has been cut off from every debt only goes around in circles.
fn Network.push_for_a_while(edit self) {
  var work_left: Int = @arcs.size + @payments.size
  while work_left > 0 and @active.pop_front() is some(value) {
    while @balances[value] > 0 and @distances[value] < @arcs.size {
      @work += 1
      if @arcs[value].get(@arcs_tried[value]) is some(arc) {
        if @is_open(arc) and @distances[arc.target] < @distances[value] {
          @push(value, arc)
        } else {
          @arcs_tried[value] += 1
        }
      } else {
        @relabel(value)
        work_left -= @arcs[value].size + 1
      }
    }
  }
}

fn Network.is_open(self, arc: Arc) -> Bool { arc.is_to_input or @payments[arc.payment].amount > 0 }

fn Network.push(edit self, value: Size, arc: Arc) {
  edit paid = @payments[arc.payment].amount
  amount = if arc.is_to_input { @balances[value] } else { min(@balances[value], paid) }
  paid += if arc.is_to_input { amount } else { -amount }
  @balances[value] -= amount
  had_surplus = @balances[arc.target] > 0
  @balances[arc.target] += amount
  if not had_surplus and @balances[arc.target] > 0 { @active.push_back(arc.target) }
}

// Raises the distance of a value that has no open arc to a nearer one.
fn Network.relabel(edit self, value: Size) {
  var distance = @arcs.size
  for arc in @arcs[value] {
    if @is_open(arc) { distance = min(distance, @distances[arc.target] + 1) }
  }

  @distances[value] = distance
  @arcs_tried[value] = 0
  @work += @arcs[value].size
}
