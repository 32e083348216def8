// Decides which derived values in a dependency graph to keep fresh, and which to compute when
// asked.

pub module

import ./engine/graph { Graph, Pinned, Switch, Unsound }
import ./engine/order { after }
import ./engine/pins { is_allowed_order }

// An `:eager` value is updated whenever an input changes, and an `:on_demand` one when it's read.
pub type Mode = graph.Mode

// Puts one value in a mode.
pub data Step { name: Text, to: Mode }

// A call that fails has changed nothing.
pub type Problem =
  | unknown_name(Text)
  | name_in_use(Text)
  | not_derived(Text)
  | pinned(Text, Mode)
  | needs_eager_input(Text, Text)

Problem is Shown {
  fn text(self) -> Text {
    match self {
      :unknown_name(name) => "no value named {name} has been added"
      :name_in_use(name) => "there's already a value named {name}"
      :not_derived(name) => "{name} is a source, and not a derived value"
      :pinned(name, mode) => "{name} is pinned to {mode.name}"
      :needs_eager_input(name, input) =>
        "{name} can't be eager while its input {input} is on demand"
    }
  }
}

// The graph's claims say that every input of an eager value is eager, and that pins are kept.
pub type Planner {
  graph: Graph,
  names: List<Text>,
  numbers: Map<Text, Size>,
  is_source: List<Bool>,
}
  claim @names.size == @graph.size() and @is_source.size == @graph.size()
  claim every value, name in @names { @numbers.get(name) == value }
  claim every name, value in @numbers { value < @names.size and @names[value] == name }

  // A source is always fresh, so it counts as a value that's pinned to eager.
  claim every value, is_source in @is_source { not is_source or @graph.pins[value] == :eager }

pub fn Planner.new() -> Planner {
  Planner { graph: Graph.new(), names: [], numbers: Map(), is_source: [] }
}

// Adds a value that's written and not computed, such as a table or a source file.
pub fn Planner.add_source(edit self, name: Str) fails Problem {
  claim @keeps_modes_and_pins_of(old self)
  claim if fails { identical(self, old self) }

  value = @add(name, [])
  @graph.apply(Switch { value, to: :eager }) catch _ {
    panic("a new value with no inputs can be eager")
  }

  @graph.pin_in_place(value)
  @is_source[value] = true
}

// Adds a value that's computed from others, which have to be added first. It starts on demand.
pub fn Planner.add_derived(edit self, name: Str, inputs: [Str]) fails Problem {
  claim @keeps_modes_and_pins_of(old self)
  claim if fails { identical(self, old self) }

  var numbers = List<Size>()
  for input in inputs { numbers.push(@number(input)) }
  _ = @add(name, numbers)
}

fn Planner.add(edit self, name: Str, take inputs: List<Size>) -> Size fails Problem {
  if @numbers.has(name) { fail :name_in_use(name) }
  value = @graph.size()
  @graph.add(inputs)
  @names.push(name)
  @numbers[name] = value
  @is_source.push(false)
  value
}

// Returns none if there's no such value. A source is always eager.
pub fn Planner.mode(self, name: Str) -> Mode? { @graph.modes[try @numbers.get(name)] }

// Records that a step is taken. It's refused if it would break a pin or leave an eager value with
// an on-demand input, as a step of an outdated plan might. So call this before you switch the real
// value.
pub fn Planner.apply(edit self, step: Step) fails Problem {
  claim succeeds
    == (@is_derived(step.name) and (old @graph).allows(after(old @graph.modes, @switches([step]))))
  claim if succeeds {
    @graph.modes == after(old @graph.modes, @switches([step]))
  } else {
    identical(self, old self)
  }

  claim @graph.pins == old @graph.pins

  value = @derived_number(step.name)
  @graph.apply(Switch { value, to: step.to }) catch e {
    match e {
      Pinned(_) => fail :pinned(step.name, step.to.other)
      Unsound(pair) => fail :needs_eager_input(@names[pair.eager], @names[pair.on_demand])
    }
  }
}

// Returns the steps that would put a value in a mode, whatever they cost, without taking them.
pub fn Planner.steps_to(self, name: Str, mode: Mode) -> List<Step> fails Problem {
  claim if succeeds { @can_take(result) } else { not @can_be(name, mode) }

  value = @derived_number(name)
  switches = pins.switches_to(@graph, value, mode) catch e {
    fail :pinned(@names[e.value], mode.other)
  }

  @steps(switches)
}

// Puts a value in a mode, and keeps it there until it's unpinned. Returns the steps that this took,
// which are recorded already, for you to carry out in order. It's refused if it contradicts a pin.
pub fn Planner.pin(edit self, name: Str, mode: Mode) -> List<Step> fails Problem {
  claim if fails {
    not (old self).can_be(name, mode) and identical(self, old self)
  }

  claim if succeeds {
    @graph.pins == (old @graph.pins).with_item_at(@numbers[name], some(mode))
      and (old self).can_take(result)
      and @graph.modes == after(old @graph.modes, @switches(result))
  }

  value = @derived_number(name)
  switches = pins.pin(edit @graph, value, mode) catch e {
    fail :pinned(@names[e.value], mode.other)
  }

  @steps(switches)
}

// Lets a value switch again. It stays in its mode for now.
pub fn Planner.unpin(edit self, name: Str) fails Problem {
  claim succeeds == @is_derived(name)
  claim if succeeds {
    @graph.pins == (old @graph.pins).with_item_at(@numbers[name], none)
  } else {
    identical(self, old self)
  }

  claim @graph.modes == old @graph.modes

  @graph.unpin(@derived_number(name))
}

fn Planner.number(self, name: Str) -> Size fails Problem {
  @numbers.get(name) else fail :unknown_name(name)
}

fn Planner.derived_number(self, name: Str) -> Size fails Problem {
  value = @number(name)
  if @is_source[value] { fail :not_derived(name) }
  value
}

fn Planner.steps(self, switches: [Switch]) -> List<Step> {
  require every switch in switches { switch.value < @names.size }
  claim @switches(result) == switches and every step in result { @numbers.has(step.name) }

  switches.map(switch => Step { name: @names[switch.value], to: switch.to })
}

// The claims above are written in terms of these definitions.

// The steps, with numbers in place of names.
spec fn Planner.switches(self, steps: [Step]) -> List<Switch> {
  steps.map(step => Switch { value: @numbers.get(step.name) else 0, to: step.to })
}

// No step is of a pinned value, and after each one, every input of an eager value is eager too.
spec fn Planner.can_take(self, steps: [Step]) -> Bool {
  (every step in steps { @numbers.has(step.name) }) and is_allowed_order(@graph, @switches(steps))
}

spec fn Planner.is_derived(self, name: Str) -> Bool {
  @numbers.get(name) is some(value) and @is_source.get(value) == false
}

// There's a boundary that keeps every pin and has this derived value in this mode.
spec fn Planner.can_be(self, name: Str, mode: Mode) -> Bool {
  @is_derived(name)
    and any modes: List<Mode> { @graph.allows(modes) and modes.get(@numbers[name]) == mode }
}

spec fn Planner.keeps_modes_and_pins_of(self, before: Planner) -> Bool {
  before.names.is_prefix_of(@names)
    and before.graph.modes.is_prefix_of(@graph.modes)
    and before.graph.pins.is_prefix_of(@graph.pins)
}
