// Short ways to write the steps, plans and rates that tests expect.

import eagerness { Plan, Planner, Problem, Step }

pub const nothing = Plan { steps: [], saving: 0s, switching_cost: 0s }

pub fn eager(name: Str) -> Step { Step { name, to: :eager } }

pub fn on_demand(name: Str) -> Step { Step { name, to: :on_demand } }

// The steps, the saving to the nearest millisecond, and the switching cost.
pub fn summary(plan: Plan) -> (Text, Duration, Duration) {
  steps = plan.steps.map(step => "{step.name} {step.to.name}").join(", ")
  (steps, (plan.saving + 500us).ms() * 1ms, plan.switching_cost)
}

// Each derived value, with how often it's needed and how often it changes.
pub fn rates(planner: Planner, now: MonotonicTime) -> List<Text> fails Problem {
  planner.estimates(now).map(
    each => "{each.name} {each.reads_per_second.to_fixed(3)} {each.changes_per_second.to_fixed(3)}"
  )
}
