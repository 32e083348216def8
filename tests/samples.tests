// Random planners, with a history of edits and removals behind them.

import eagerness { Mode, Planner, Problem }
import random

// Its values were added during the `span` after `start`, and its traffic is reported at the end of
// that. There are few different costs and counts, so ties are common.
pub fn any_planner(
  edit rng: random.Rng,
  size: Size,
  start: MonotonicTime,
  span: Duration,
) -> Planner fails Problem {
  var planner = Planner.new()
  for source in 0..3 {
    planner.add_source("source {source}", start)
    planner.record_write("source {source}", start + span, 20 * rng.below(4))
  }

  var names = List.filled_by(3, source => "source {source}")
  for at in 0..size {
    inputs = List.filled_by(rng.below(4), _ => names[rng.below(names.size)])
    added = start + span * rng.below(3) / 2
    planner.add_derived("{at}", inputs, added, (1 + rng.below(3)) * 10ms, rng.below(2) * 1s)
    planner.record_read("{at}", start + span, 30 * rng.below(2))
    names.push("{at}")

    // Any of these may be refused.
    name = names[3 + rng.below(names.size - 3)]
    {
      match rng.below(12) {
        0..=3 => for step in planner.steps_to(name, :eager) { planner.apply(step) }
        4..=5 => _ = planner.set_inputs(name, inputs + ["{at}"])
        6 => _ = planner.pin(name, Mode.all[rng.below(2)])
        7..=8 => {
          planner.remove(name)
          names.retain(other => other != name)
        }
        else => {}
      }
    } catch _ {}
  }

  planner
}
