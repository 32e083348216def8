// Takes a cheap sample of what each value reaches. Every value has some scrambled numbers, and the
// lowest of each in its reach is carried back to it.

import ./graph { Direction, Graph }

// How many scrambled numbers each value has. With these, an estimate of its reach is off by about a
// third.
pub const draws = 8

pub type Draws = [u32; draws]

// For each value and each draw, the lowest number of any value that it reaches, itself included.
pub fn lowest_in_reach(graph: Graph, direction: Direction, heading: [Size]) -> List<Draws> {
  proved require graph.is_heading(direction, heading)
  claim never panics
  claim is_carried_back(graph, direction, result)

  var lowest = List.filled_by(graph.size(), value => scrambled(value))
  for at, value in reverse heading {
    invariant lowest.size == graph.size() and every done in at..heading.size {
      every neighbor in graph.neighbors(direction, heading[done]) {
        is_no_higher(lowest[heading[done]], lowest[neighbor])
      }
    }

    neighbors = graph.neighbors(direction, value)
    var least = lowest[value]
    for place, neighbor in neighbors {
      invariant every each in neighbors[..place] { is_no_higher(least, lowest[each]) }

      for draw in 0..draws { least[draw] = min(least[draw], lowest[neighbor][draw]) }
    }

    lowest[value] = least
  }

  lowest
}

// A hash of the value's number and the draw's, so the same graph always gives the same sample. The
// first factor is 2^32 over the golden ratio, which spreads out numbers that are close. The rest is
// MurmurHash3's finalizer without its last shift. Any good hash would have done, but another would
// now change the order of batches, and so the last digits of rates.
fn scrambled(value: Size) -> Draws {
  var numbers = [u32(0); draws]
  for at in 0..draws {
    var number = (u32.wrap(value) *% draws +% u32(at)) *% 0x9e37_79b9
    number = (number ^ (number >> 16)) *% 0x85eb_ca6b
    numbers[at] = (number ^ (number >> 13)) *% 0xc2b2_ae35
  }

  numbers
}

// A value reaches all that its neighbors do, so none of its numbers is above theirs.
pub spec fn is_carried_back(graph: Graph, direction: Direction, lowest: [Draws]) -> Bool {
  lowest.size == graph.size() and every value in 0..graph.size() {
    every neighbor in graph.neighbors(direction, value) {
      neighbor < lowest.size and is_no_higher(lowest[value], lowest[neighbor])
    }
  }
}

spec fn is_no_higher(numbers: Draws, others: Draws) -> Bool {
  every draw in 0..draws { numbers[draw] <= others[draw] }
}
