// Plans for a hundred ledgers, with a balance for each day. Added day by day, they may take at most
// three times as long as account by account.

import eagerness { Planner }
import ./timing { Totals, check, check_totals, timed }

const accounts = 100

data Ledgers { days: Size, has_shared_input: Bool, expected: Totals }

data Times { plan: Duration, estimates: Duration }

fn add_balance(
  edit planner: Planner,
  ledgers: Ledgers,
  account: Int,
  day: Int,
  start: MonotonicTime,
) {
  entries = "entries {account} {day}"
  balance = "balance {account} {day}"
  var inputs: List<Text> = [entries]
  if day > 0 { inputs.push("balance {account} {day - 1}") }
  if ledgers.has_shared_input { inputs.push("shared") }
  planner.add_source(entries, start)
  planner.add_derived(balance, inputs, start, compute_time: 1ms)
  planner.record_write(entries, start + 1m)
  planner.record_read(balance, start + 1m, 2)
}

fn measure(ledgers: Ledgers, is_day_by_day: Bool, time_limits: Times? = none) -> Times {
  start = Clock.monotonic()
  now = start + 1m
  var planner = Planner.new()
  if ledgers.has_shared_input {
    planner.add_source("shared", start)
    planner.record_write("shared", now)
  }

  for at in 0..accounts * ledgers.days {
    (account, day) = if is_day_by_day {
      (at % accounts, at / accounts)
    } else {
      (at / ledgers.days, at % ledgers.days)
    }

    add_balance(edit planner, ledgers, account, day, start)
  }

  title = "{ledgers.days} days, by {if is_day_by_day { "day" } else { "account" }}"
  plan = timed("{title}, the plan", () => planner.plan(now), time_limits?.plan)
  check_totals(plan.answer, ledgers.expected)
  estimates = timed("{title}, the estimates", () => planner.estimates(now), time_limits?.estimates)
  check(estimates.answer.size == accounts * ledgers.days, "an estimate is missing")
  Times { plan: plan.took, estimates: estimates.took }
}

fn main() {
  for ledgers in [
    Ledgers {
      days: 7_300,
      has_shared_input: false,
      expected: Totals { steps: 486_700, saving: 36_774_669s, switching_cost: 486.7s },
    },
    Ledgers {
      days: 3_650,
      has_shared_input: true,
      expected: Totals { steps: 243_300, saving: 9_191_778s, switching_cost: 243.3s },
    },
  ] {
    by_account = measure(ledgers, is_day_by_day: false)
    time_limits = Times { plan: by_account.plan * 3, estimates: by_account.estimates * 3 }
    _ = measure(ledgers, is_day_by_day: true, time_limits: time_limits)
  }
}
