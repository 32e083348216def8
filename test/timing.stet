// How the scripts beside this one time a job and check its answer. A check that fails panics.

import eagerness { Plan }

pub data Timed<T> { answer: T, took: Duration }

// Does a job, prints how long it took, and checks that against the limit if there is one.
pub fn timed<T, E>(title: Str, job: fn() -> T fails E, time_limit: Duration? = none) -> Timed<T>
    fails E {
  start = Clock.monotonic()
  answer = job()
  took = Clock.monotonic() - start
  Console.print("{title}: {took}")
  if time_limit is some(most) { check(took <= most, "{title} took more than {most}") }
  Timed { answer, took }
}

pub fn check(is_right: Bool, problem: Str) {
  if not is_right { panic("{problem}") }
}

// What a plan should come to. Its saving is compared to the nearest `precision`.
pub data Totals {
  steps: Size,
  saving: Duration,
  switching_cost: Duration,
  precision: Duration = 1s,
}

pub fn check_totals(plan: Plan, expected: Totals) {
  found = Totals {
    ..expected,
    steps: plan.steps.size,
    saving: (plan.saving + expected.precision / 2).round_down(expected.precision),
    switching_cost: plan.switching_cost,
  }

  check(found == expected, "the plan came to {found}, and not {expected}")
}
