// Finds which of a batch of origins reach each value, with a bit for each origin.

part lemmas/wave

import bitset { BitSet }
import ./graph { Graph, depends_on }

pub type Direction = to_dependents | to_inputs

// Says when a value is visited, and is its own inverse. Each edge leads to a later turn, so all of
// a value's bits have arrived by then.
inline fn Direction.turn(self, graph: Graph, value: Size) -> Size {
  require value < graph.size()

  match self {
    :to_dependents => value
    :to_inputs => graph.size() - 1 - value
  }
}

inline fn Direction.targets(self, graph: Graph, value: Size) -> [Size] {
  require value < graph.size()

  match self {
    :to_dependents => graph.dependents[value]
    :to_inputs => graph.inputs[value]
  }
}

pub type Wave {
  // The bits that have arrived at each value, and haven't been passed on.
  bits: List<u64>,
  // The turns of the values that have some. None is before `next_turn`.
  waiting: BitSet,
  next_turn: Size,
}

pub fn Wave.new(graph: Graph) -> Wave {
  claim result.is_still(graph)

  Wave { bits: List.filled(graph.size(), u64(0)), waiting: BitSet.new(), next_turn: 0 }
}

// Gives each origin the bit whose number is its place in the batch.
pub inline fn Wave.start(edit self, graph: Graph, direction: Direction, batch: [Size]) {
  proved require @is_still(graph) and batch.size <= 64
  proved require every origin in batch { origin < graph.size() }
  claim @is_tidy(graph, direction)
  claim every value in 0..graph.size() {
    every bit in 0..64 {
      @will_bring(graph, direction, bit, value)
        == (bit < batch.size and reaches(graph, direction, batch[bit], value))
    }
  }

  @next_turn = 0
  for at, origin in batch {
    invariant every value in 0..graph.size() {
      every bit in 0..64 {
        has_bit(@bits[value], bit) == (bit < at and batch[bit] == value)
      }
    }

    @send(graph, direction, origin, u64(1) << at)
  }
}

// Returns the next value that the wave reaches, with all of its bits, and passes those on.
pub inline fn Wave.advance(edit self, graph: Graph, direction: Direction) -> (Size, u64)? {
  proved require @is_tidy(graph, direction)
  claim if result is some((value, bits)) {
    @is_tidy(graph, direction) and @has_delivered(old self, graph, direction, value, bits)
  } else {
    @is_still(graph) and (old self).is_still(graph)
  }

  spec before = self
  turn = @waiting.first_from(@next_turn) else return none

  value = direction.turn(graph, turn)
  bits = replace(edit @bits[value], 0)
  @waiting.remove(turn)
  @next_turn = turn + 1
  targets = direction.targets(graph, value)
  prove every target in targets {
    target < graph.size() and direction.turn(graph, target) > turn
  }

  for at, target in targets {
    invariant every other in 0..graph.size() {
      @bits[other]
        == if other == value {
          0
        } else if targets[..at].has(other) {
          before.bits[other] | bits
        } else {
          before.bits[other]
        }
    }

    // A target may be listed twice, and the second time changes nothing.
    prove (before.bits[target] | bits) | bits == before.bits[target] | bits by bits

    @send(graph, direction, target, bits)
  }

  proof first_in_turn_is_delivered(before, self, graph, direction, value)
  (value, bits)
}

inline fn Wave.send(edit self, graph: Graph, direction: Direction, target: Size, bits: u64) {
  proved require @is_tidy(graph, direction) and bits != 0
  proved require target < graph.size() and direction.turn(graph, target) >= @next_turn
  claim @is_tidy(graph, direction) and @next_turn == old @next_turn
  claim @bits == (old @bits).with_item_at(target, (old @bits)[target] | bits)

  if @bits[target] == 0 { @waiting.add(direction.turn(graph, target)) }
  @bits[target] |= bits
}

// A write reaches all that depends on its source, and a read reaches all that its value depends on.
pub spec fn reaches(graph: Graph, direction: Direction, origin: Int, value: Int) -> Bool {
  match direction {
    :to_dependents => depends_on(graph.inputs, value, origin)
    :to_inputs => depends_on(graph.inputs, origin, value)
  }
}

// This bit is on its way to this value.
pub spec fn Wave.will_bring(
  self,
  graph: Graph,
  direction: Direction,
  bit: Int,
  value: Int,
) -> Bool {
  any holder in 0..@bits.size {
    has_bit(@bits[holder], bit) and reaches(graph, direction, holder, value)
  }
}

// These are all the bits that were on their way to this value. The others' are still coming.
pub spec fn Wave.has_delivered(
  self,
  before: Wave,
  graph: Graph,
  direction: Direction,
  value: Size,
  bits: u64,
) -> Bool {
  value < graph.size()
    and bits != 0
    and (every bit in 0..64 {
      has_bit(bits, bit) == before.will_bring(graph, direction, bit, value)
    })
    and every other in 0..graph.size() {
      every bit in 0..64 {
        @will_bring(graph, direction, bit, other)
          == (other != value and before.will_bring(graph, direction, bit, other))
      }
    }
}

pub spec fn Wave.is_still(self, graph: Graph) -> Bool {
  @bits.size == graph.size()
    and (every bits in @bits { bits == 0 })
    and every turn: Int { not @waiting.has(turn) }
}

// The values that are waiting are just those that have bits.
pub spec fn Wave.is_tidy(self, graph: Graph, direction: Direction) -> Bool {
  @bits.size == graph.size()
    and (every turn: Int { not @waiting.has(turn) or @next_turn <= turn < graph.size() })
    and every value in 0..graph.size() {
      @waiting.has(direction.turn(graph, value)) == (@bits[value] != 0)
    }
}
