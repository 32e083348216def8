// Finds which of a batch of origins reach each value, with a bit for each origin.

part lemmas/wave

import bitset { BitSet }
import ./graph { Direction, Graph, depends_by_a_dependent, reaches }
import ./turns { Turns }

pub type Wave {
  turns: Turns,
  // The bits that have arrived for each turn, and haven't been passed on.
  bits: List<u64>,
  // The turns that have some. None is before `next_turn`.
  waiting: BitSet,
  next_turn: Size,
}

pub fn Wave.new(graph: Graph, direction: Direction, take layout: List<Size>) -> Wave {
  proved require graph.is_heading(direction, layout)
  claim result.is_still(graph, direction)

  Wave {
    turns: Turns.new(graph, direction, layout),
    bits: List.filled(graph.size(), u64(0)),
    waiting: BitSet.new(),
    next_turn: 0,
  }
}

// Gives each origin the bit whose number is its place in the batch.
pub inline fn Wave.start(edit self, graph: Graph, direction: Direction, batch: [Size]) {
  proved require @is_still(graph, direction) and batch.size <= 64
  proved require every origin in batch { origin < graph.size() }
  claim @is_tidy(graph, direction)
  claim every value in 0..graph.size() {
    every bit in 0..64 {
      @will_bring(graph, direction, bit, value)
        == (bit < batch.size and reaches(graph, direction, batch[bit], value))
    }
  }

  @next_turn = 0
  for at, origin in batch {
    invariant every value in 0..graph.size() {
      every bit in 0..64 {
        has_bit(@bits_at(value), bit) == (bit < at and batch[bit] == value)
      }
    }

    turn = @turns.of[origin]
    send(edit @bits[turn], edit @waiting, turn, u64(1) << at)
  }
}

// Returns the next value that the wave reaches, with all of its bits, and passes those on.
pub inline fn Wave.advance(edit self, graph: Graph, direction: Direction) -> (Size, u64)? {
  proved require @is_tidy(graph, direction)
  claim if result is some((value, bits)) {
    @is_tidy(graph, direction) and @has_delivered(old self, graph, direction, value, bits)
  } else {
    @is_still(graph, direction) and (old self).is_still(graph, direction)
  }

  spec before = self
  turn = @waiting.first_from(@next_turn) else return none

  value = @turns.values[turn]
  bits = replace(edit @bits[turn], 0)
  @waiting.remove(turn)
  @next_turn = turn + 1
  targets = @turns.targets_of(turn)
  prove every target in targets { turn < target < graph.size() }

  for at, target in targets {
    invariant every other in 0..graph.size() {
      @bits[other]
        == if other == turn {
          0
        } else if targets[..at].has(other) {
          before.bits[other] | bits
        } else {
          before.bits[other]
        }
    }

    // A target may be listed twice, and the second time changes nothing.
    prove (before.bits[target] | bits) | bits == before.bits[target] | bits by bits

    send(edit @bits[target], edit @waiting, target, bits)
  }

  proof first_in_turn_is_delivered(before, self, graph, direction, value)
  (value, bits)
}

inline fn send(edit arrived: u64, edit waiting: BitSet, turn: Size, bits: u64) {
  if arrived == 0 { waiting.add(turn) }
  arrived |= bits
}

// This bit is on its way to this value.
pub spec fn Wave.will_bring(
  self,
  graph: Graph,
  direction: Direction,
  bit: Int,
  value: Int,
) -> Bool {
  any carrier in 0..@bits.size {
    has_bit(@bits_at(carrier), bit) and reaches(graph, direction, carrier, value)
  }
}

// These are all the bits that were on their way to this value. The others' are still coming.
pub spec fn Wave.has_delivered(
  self,
  before: Wave,
  graph: Graph,
  direction: Direction,
  value: Size,
  bits: u64,
) -> Bool {
  value < graph.size()
    and bits != 0
    and (every bit in 0..64 {
      has_bit(bits, bit) == before.will_bring(graph, direction, bit, value)
    })
    and every other in 0..graph.size() {
      every bit in 0..64 {
        @will_bring(graph, direction, bit, other)
          == (other != value and before.will_bring(graph, direction, bit, other))
      }
    }
}

// The bits that have arrived at a value.
pub spec fn Wave.bits_at(self, value: Int) -> u64 { @bits.get(@turns.of.get(value) else -1) else 0 }

pub spec fn Wave.is_still(self, graph: Graph, direction: Direction) -> Bool {
  @turns.suit(graph, direction)
    and @bits.size == graph.size()
    and (every bits in @bits { bits == 0 })
    and every turn: Int { not @waiting.has(turn) }
}

// The values that are waiting are just those that have bits.
pub spec fn Wave.is_tidy(self, graph: Graph, direction: Direction) -> Bool {
  @turns.suit(graph, direction)
    and @bits.size == graph.size()
    and (every turn: Int { not @waiting.has(turn) or @next_turn <= turn < graph.size() })
    and every turn in 0..graph.size() { @waiting.has(turn) == (@bits[turn] != 0) }
}
