// Why a pin can't take fewer switches than it does.

part of pins

// Whether `other` isn't in this mode, but has to be whenever `value` is.
spec fn is_dragged(graph: Graph, value: Size, mode: Mode, other: Size) -> Bool {
  other < graph.size() and graph.modes[other] != mode and must_follow(graph, value, mode, other)
}

spec fn must_follow(graph: Graph, value: Size, mode: Mode, other: Size) -> Bool {
  every modes: List<Mode> {
    not is_sound(graph.inputs, modes) or modes.get(value) != mode or modes.get(other) == mode
  }
}

proof fn follower_has_no_choice(graph: Graph, value: Size, mode: Mode, other: Size) {
  require value < graph.size(), other < graph.size(), follows(graph, [value], mode, other)
  claim must_follow(graph, value, mode, other)

  prove every modes: List<Mode> {
    if is_sound(graph.inputs, modes) and modes.get(value) == mode { modes.get(other) == mode }
  } by {
    followers_share_the_mode(graph, modes, [value], mode, other)
  }
}

// Any rival has to switch each of these values too, so it can't be shorter.
proof fn dragged_values_must_switch(graph: Graph, value: Size, mode: Mode, switches: [Switch]) {
  require value < graph.size() and switches.all_distinct(switch => switch.value)
  require every switch in switches { is_dragged(graph, value, mode, switch.value) }
  claim takes_at_least(graph, value, mode, switches.size)

  prove every rival: List<Switch> {
    if is_safe_order(graph.inputs, graph.modes, rival)
        and after(graph.modes, rival).get(value) == mode {
      switches.size <= rival.size
    }
  } by {
    prove every switch in switches { rival.map(each => each.value).has(switch.value) } by {
      only_switches_change_modes(graph.modes, rival, switch.value)
    }

    pigeonhole(switches, switch => switch.value, rival.map(each => each.value))
  }
}
