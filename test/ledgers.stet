// Plans for a hundred ledgers, with a balance for each day. Added day by day, they may take at most
// three times as long as account by account.

import eagerness { Planner }

const accounts = 100

data Ledgers {
  days: Size,
  has_shared_input: Bool,
  steps: Size,
  saving: Duration,
  switching_cost: Duration,
}

data Times { plan: Duration, estimates: Duration }

fn add_balance(
  edit planner: Planner,
  ledgers: Ledgers,
  account: Int,
  day: Int,
  start: MonotonicTime,
) {
  entries = "entries {account} {day}"
  balance = "balance {account} {day}"
  var inputs: List<Text> = [entries]
  if day > 0 { inputs.push("balance {account} {day - 1}") }
  if ledgers.has_shared_input { inputs.push("shared") }
  planner.add_source(entries, start)
  planner.add_derived(balance, inputs, start, compute_time: 1ms)
  planner.record_write(entries, start + 1m)
  planner.record_read(balance, start + 1m, 2)
}

fn measure(ledgers: Ledgers, is_day_by_day: Bool) -> Times {
  start = Clock.monotonic()
  now = start + 1m
  var planner = Planner.new()
  if ledgers.has_shared_input {
    planner.add_source("shared", start)
    planner.record_write("shared", now)
  }

  for at in 0..accounts * ledgers.days {
    (account, day) = if is_day_by_day {
      (at % accounts, at / accounts)
    } else {
      (at / ledgers.days, at % ledgers.days)
    }

    add_balance(edit planner, ledgers, account, day, start)
  }

  built = Clock.monotonic()
  plan = planner.plan(now)
  planned = Clock.monotonic()
  if planner.estimates(now).size != accounts * ledgers.days { panic("an estimate is missing") }
  times = Times { plan: planned - built, estimates: Clock.monotonic() - planned }
  if plan.steps.size != ledgers.steps
      or (plan.saving + 500ms).seconds() != ledgers.saving.seconds()
      or plan.switching_cost != ledgers.switching_cost {
    panic("{plan.steps.size} steps save {plan.saving} for {plan.switching_cost}")
  }

  times
}

fn main() -> u8 {
  var status: u8 = 0
  for ledgers in [
    Ledgers {
      days: 7_300,
      has_shared_input: false,
      steps: 486_700,
      saving: 36_774_669s,
      switching_cost: 486.7s,
    },
    Ledgers {
      days: 3_650,
      has_shared_input: true,
      steps: 243_300,
      saving: 9_191_778s,
      switching_cost: 243.3s,
    },
  ] {
    by_account = measure(ledgers, is_day_by_day: false)
    by_day = measure(ledgers, is_day_by_day: true)
    Console.print("{ledgers.days} days: {by_account} by account, and {by_day} by day")
    if by_day.plan > by_account.plan * 3 or by_day.estimates > by_account.estimates * 3 {
      status = 1
    }
  }

  status
}
