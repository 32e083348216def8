// Pins a value to a mode that it may not be in yet, by the switches that drag.stet finds.

part lemmas/pins

import ./drag { followers_share_the_mode, follows, switches_to_all }
import ./graph { Graph, Mode, Pinned, Switch, is_sound }
import ./switches { after, is_allowed_order, is_safe_order, make, only_switches_change_modes }

// Returns the switches that put a value in a mode, or fails with a pinned value that's in the way.
pub fn switches_to(graph: Graph, value: Size, mode: Mode) -> List<Switch> fails Pinned {
  require value < graph.size()
  claim if fails {
    every modes: List<Mode> { not graph.allows(modes) or modes[value] != mode }
  }

  claim if succeeds {
    is_allowed_order(graph, result) and after(graph.modes, result)[value] == mode
  }

  claim if succeeds { takes_at_least(graph, value, mode, result.size) }

  prove every other in 0..graph.size() {
    if follows(graph, [value], mode, other) { must_follow(graph, value, mode, other) }
  } by {
    follower_has_no_choice(graph, value, mode, other)
  }

  switches = switches_to_all(graph, [value], mode)
  proof dragged_values_must_switch(graph, value, mode, switches)
  switches
}

// Puts a value in a mode and pins it there. Returns the switches that it made.
pub fn pin(edit graph: Graph, value: Size, mode: Mode) -> List<Switch> fails Pinned {
  require value < graph.size()
  claim graph.inputs == old graph.inputs
  claim if fails {
    graph == old graph
      and every modes: List<Mode> { not graph.allows(modes) or modes[value] != mode }
  }

  claim if succeeds {
    graph.pins == (old graph.pins).with_item_at(value, some(mode))
      and is_allowed_order(old graph, result)
      and graph.modes == after(old graph.modes, result)
  }

  claim succeeds == switches_to(old graph, value, mode) succeeds
  claim if succeeds { result == switches_to(old graph, value, mode) }

  switches = switches_to(graph, value, mode)
  make(edit graph, switches)
  graph.pin_in_place(value)
  switches
}

// Any safe way to put this value in this mode has at least `count` switches.
pub spec fn takes_at_least(graph: Graph, value: Int, mode: Mode, count: Int) -> Bool {
  every rival: List<Switch> {
    if is_safe_order(graph.inputs, graph.modes, rival)
        and after(graph.modes, rival).get(value) == mode {
      count <= rival.size
    }
  }
}
