// Finds the eager set with the greatest total worth, as a minimum cut.
//
// A value that's better off eager can only be so if its inputs are, so it passes its surplus to
// them, to pay for those that are worse off. Once no surplus can reach a debt, the values that
// can't reach one are the best set.
//
// This is push-relabel, without a source or a sink. Each round gives the values heights, and lets
// the surpluses run down them for a while. Most rounds take their heights from the shortest ways to
// a debt. Those are slow through a narrow shortcut, so every few rounds the widest ways are used
// instead. The network is then mirrored, so that the debts travel toward the surpluses until the
// next such round.
//
// The package `graph` has a maximum flow too, but its 32-bit capacities only hold 71 minutes of
// microseconds.

import ./graph { Graph, Mode }

// A cycle's last round takes the widest ways, and then mirrors the network. That costs more than
// the others, so two cheap rounds come first, which is all that many graphs need. With only one,
// the typical long graph in cut.tests took 5 passes and not 3, and more than two made little
// difference.
const rounds_per_cycle = 3

// What a value pays toward its input number `place`.
pub data Payment { value: Size, place: Size, amount: i128 }

// The payments are the maximum flow, which is the evidence that no other modes are worth more.
// `work` counts the values and arcs that were looked at, so that a test needs no clock.
pub data Cut { modes: List<Mode>, payments: List<Payment>, work: Int = 0 }

// A value's worth is how much better off it is when it's eager, and may be negative.
pub fn minimum_cut(graph: Graph, worths: [i128]) -> Cut {
  require worths.size == graph.size()

  // The search ends because a round by the shortest ways always pays some debt, and no round adds
  // to one.
  var network = Network.new(graph.inputs, worths), round = 0
  loop {
    round += 1
    ends_cycle = round % rounds_per_cycle == 0
    if ends_cycle { network.find_widest_ways() } else { network.find_shortest_ways() }
    if network.active.is_empty() { break }
    network.push_for_a_while()
    if ends_cycle { network.mirror() }
  }

  if network.is_mirrored {
    network.mirror()
    network.find_shortest_ways()
  }

  modes = network.heights.map(height => if height == worths.size { Mode.eager } else { :on_demand })
  Cut { modes, payments: take network.payments, work: network.work }
}

// One end of an edge. Any amount can move one way, and what was paid can move back. Until the
// network is mirrored, the unlimited way is toward the input.
type Arc { target: Size, payment: Size, is_unlimited: Bool }

type Network {
  arcs: List<List<Arc>>,
  payments: List<Payment>,
  balances: List<i128>,
  // A surplus only moves down. A height of the number of values means that no debt is in reach.
  heights: List<Size>,
  // How many of each value's arcs are known not to lead down.
  arcs_tried: List<Size>,
  // The values that have a surplus, and may still be able to pass it on.
  active: List<Size>,
  is_mirrored: Bool = false,
  work: Int = 0,
  // The work at which this round stops.
  work_limit: Int = 0,
}

fn Network.new(inputs: [List<Size>], worths: [i128]) -> Network {
  var arcs = List.filled(inputs.size, List<Arc>()), payments = List<Payment>()
  for value, its_inputs in inputs {
    for place, input in its_inputs {
      arcs[value].push(Arc { target: input, payment: payments.size, is_unlimited: true })
      arcs[input].push(Arc { target: value, payment: payments.size, is_unlimited: false })
      payments.push(Payment { value, place, amount: 0 })
    }
  }

  Network {
    arcs,
    payments,
    balances: copy worths,
    heights: List.filled(inputs.size, 0),
    arcs_tried: List.filled(inputs.size, 0),
    active: [],
  }
}

// Makes each height the number of arcs to the nearest debt, by a breadth-first search.
fn Network.find_shortest_ways(edit self) {
  unreachable = @arcs.size
  var found = List<Size>(), done: Size = 0
  for value, balance in @balances {
    @heights[value] = if balance < 0 { 0 } else { unreachable }
    if balance < 0 { found.push(value) }
  }

  @arcs_tried.fill(0)
  @active.clear()
  @work += @arcs.size
  while found.get(done) is some(value) {
    if @balances[value] > 0 { @active.push(value) }
    for arc in @arcs[value] {
      if @heights[arc.target] != unreachable { continue }
      if arc.is_unlimited and @payments[arc.payment].amount == 0 { continue }
      @heights[arc.target] = @heights[value] + 1
      found.push(arc.target)
    }

    @work += @arcs[value].size
    done += 1
  }
}

// A way for a value to pay a debt, and how much its first arc can carry.
type Way { width: i128, value: Size, found: Int }

fn is_wider(a: Way, b: Way) -> Bool { (a.width, b.found) > (b.width, a.found) }

// Numbers the values outward from the debts, always by the widest arc, and takes those numbers as
// the heights. A value that many others share is a shortcut between them, but a narrow one, and a
// large surplus that took the shortest ways would have to pass through it a little at a time.
fn Network.find_widest_ways(edit self) {
  unreachable = @arcs.size
  var widths = @balances.map(balance => max(-balance, 0))
  var ways = Heap<Way>()
  var found = 0
  var done: Size = 0
  for value, width in widths {
    if width > 0 {
      ways.push(Way { width, value, found }, is_wider)
      found += 1
    }
  }

  @heights.fill(unreachable)
  @active.clear()
  while ways.pop(is_wider) is some(way) {
    if @heights[way.value] != unreachable { continue }
    @heights[way.value] = done
    done += 1
    if @balances[way.value] > 0 { @active.push(way.value) }
    for arc in @arcs[way.value] {
      width = if arc.is_unlimited { @payments[arc.payment].amount } else { i128.max_value() }
      if width <= widths[arc.target] or @heights[arc.target] != unreachable { continue }
      widths[arc.target] = width
      ways.push(Way { width, value: arc.target, found }, is_wider)
      found += 1
    }
  }

  for edit arcs in @arcs { arcs.sort_by_int(arc => @heights[arc.target]) }
  @arcs_tried.fill(0)
  @work += 2 * (@arcs.size + 2 * @payments.size)
}

// Swaps surpluses with debts, and turns each arc around. The payments mean what they did, but now
// it's the debts that travel. One surplus is slow to be shared out among many far debts, while
// those debts can gather on their way to it.
fn Network.mirror(edit self) {
  @is_mirrored = not @is_mirrored
  for edit balance in @balances { balance = -balance }
  for edit arcs in @arcs {
    for edit arc in arcs { arc.is_unlimited = not arc.is_unlimited }
  }
}

// Stops after about as much work as finding the ways takes. Until they're found again, a surplus
// that has been cut off from every debt only goes around in circles.
fn Network.push_for_a_while(edit self) {
  @work_limit = @work + 2 * (@arcs.size + @payments.size)
  while @work < @work_limit and not @active.is_empty() { @sweep() }
}

// A value whose surplus is waiting in a sweep.
type Surplus { height: Size, value: Size }

fn is_higher(a: Surplus, b: Surplus) -> Bool { a.height > b.height }

// Passes on the highest surplus first, so that it collects the lower ones and they travel as one.
// A surplus that has to turn back waits for the next sweep, so that it can't hold up the others.
fn Network.sweep(edit self) {
  var surpluses =
    Heap.of(@active.map(value => Surplus { height: @heights[value], value }), is_higher)
  @active.clear()
  while surpluses.pop(is_higher) is some(surplus) {
    while @next_arc(surplus.value) is some(arc) {
      had_surplus = @balances[arc.target] > 0
      @push(surplus.value, arc)
      if had_surplus or @balances[arc.target] <= 0 { continue }
      next = Surplus { height: @heights[arc.target], value: arc.target }
      if is_higher(surplus, next) {
        surpluses.push(next, is_higher)
      } else {
        @active.push(next.value)
      }
    }
  }
}

// Finds an open arc that leads down, unless the value has no surplus, is cut off from every debt,
// or would have to be relabeled after the round's limit.
fn Network.next_arc(edit self, value: Size) -> Arc? {
  while @balances[value] > 0 and @heights[value] < @arcs.size {
    @work += 1
    if @arcs[value].get(@arcs_tried[value]) is some(arc) {
      if @is_open(arc) and @heights[arc.target] < @heights[value] { return arc }
      @arcs_tried[value] += 1
    } else if @work < @work_limit {
      @relabel(value)
    } else {
      // A value with many arcs could otherwise look at them all again for each one that it fills.
      break
    }
  }

  none
}

fn Network.is_open(self, arc: Arc) -> Bool { arc.is_unlimited or @payments[arc.payment].amount > 0 }

fn Network.push(edit self, value: Size, arc: Arc) {
  edit paid = @payments[arc.payment].amount
  amount = if arc.is_unlimited { @balances[value] } else { min(@balances[value], paid) }
  paid += if arc.is_unlimited { amount } else { -amount }
  @balances[value] -= amount
  @balances[arc.target] += amount
}

// Raises the height of a value that has no open arc to a lower one.
fn Network.relabel(edit self, value: Size) {
  var height = @arcs.size
  for arc in @arcs[value] {
    if @is_open(arc) { height = min(height, @heights[arc.target] + 1) }
  }

  @heights[value] = height
  @arcs_tried[value] = 0
  @work += @arcs[value].size

  // If a tie always went to the same arc, a surplus could take the same dead end in every round.
  @arcs[value].reverse()
}
