# Reviews
Each describes the package as it was at its commit. README.md says what holds today.

## 2027-01-09, at f89e7ac
One bug, which is about time. No wrong answer and no panic was seen. Settings are the defaults unless
stated, and times are of optimized builds.

### Bug: a plan takes two minutes for a running total whose stages share an input
```stet
import eagerness { Planner }

fn main() {
  size = 100_000
  start = Clock.monotonic()
  now = start + 1m
  var planner = Planner.new()
  planner.add_source("sales", start)
  planner.add_derived("rates", ["sales"], start, compute_time: 1s)
  planner.add_derived("total 0", ["sales"], start, compute_time: 60s)
  for at in 1..=size {
    planner.add_derived("total {at}", ["total {at - 1}", "rates"], start, compute_time: 2ms)
    planner.record_update("total {at}", now, took: 100us)
  }

  planner.record_write("sales", now, 120)
  planner.record_read("total {size}", now, 60)
  asked = Clock.monotonic()
  plan = planner.plan(now)
  Console.print("{plan.steps.size} steps in {Clock.monotonic() - asked}")
}
```
**The right answer** is that all 100,002 derived values turn eager, within a few seconds. README.md
("Size") gives 0.1 to 1.4 s for 100,000 values, and 4 to 8 s for the slowest kind of graph, whose
savings and losses nearly cancel. These don't: the stages gain 111,500 s, and the other two lose
37,944 s. `estimates` takes 24 ms here. Without `"rates"` among the stages' inputs, the plan takes 35 ms.

**The program** gave the right steps after **123 s**. Once they were applied, the next plan was empty
and took 120 s, so a caller who asks each minute never catches up.

| `size` | Guess for `total 0` | Time for a plan |
|-|-|-|
| 25,000 | 15 s | 6.9 s |
| 50,000 | 30 s | 28 s |
| 100,000 | 60 s | 123 s |
| 100,000 | 10 s | 24 s |

### For the owner to decide
README.md or NOTES.md names each of these, so they aren't counted as bugs. Each could hurt a user.

1. **A limit in the thousands can give an empty plan, just because of the order of adding.** This is
   the open question in NOTES.md. Take 5,000 accounts, each with a source, a `ranked` from it (10 ms,
   and one update of 250 ms) and a `feed` from that (50 ms), with overheads of 1 s. At minute 1, report
   30 writes to each source and 600 reads of each feed. The full plan has 10,000 steps, and saves
   1,397,328 s for 10,300 s.
   - Added account by account, a limit of 100 gives 100 steps, which save 13,973 s for 103 s.
   - With every `ranked` added before any `feed`, limits of 2, 100, 5,000 and 5,200 all give an empty
     plan, which looks just like having nothing to gain. Any one account's two steps would pay.
2. **Many edits in a row can take time that grows with the square of the size.** Add a chain `a` of
   50,000 values, and then a chain `b`. Giving each `a` in turn its `b` as another input took 29 s
   (4.3 s for 20,000). Removing all 200,000 dependents of one source took 12 s (2.9 s for 100,000).
3. **These are settled already, and still behave as described.** The feed takes 10 ms, has an overhead
   of 1 s, and gets 600 reads and 30 writes a minute, so it should be eager.
   - One read dated a day ahead made an hour of those reads show as 0.001 a second, and not 10.
   - Two updates of 60 s after 14 of 1 ms still held it on demand 30 days later. So did a lone one.
   - With 300 writes a minute, and its reads reported hourly, it switched 47 times in a day.

### What else was tried
- 4,800 plans for graphs of 10,000 values in 12 shapes: chains, grids, trees, windows and follows, with
  and without a shared input or a summary of everything. Only 17 took over 150 ms, and each of those
  was a chain with a shared input, as in the bug.
- 3,000 random histories of adding, reporting out of order, editing, removing and pinning, with many
  ties and half-lives from 1 µs to hours. In 135,000 plans, each limited plan matched one worked out
  from `estimates` and the full plan. Its steps could be applied, and the next plan was just the rest.
- Empty and odd names, repeated inputs, a name that's added again, an empty planner, and refusals.
- README.md's three examples, in a new project after `stet add`. They print what it says.

## 2027-01-09, a second look, at 86f8180
One more bug, which is also about time. No wrong answer and no panic was seen. The bug above is still
open. Settings are the defaults, and times are of optimized builds.

### Bug: a plan is over 30 times slower if separate ledgers are added day by day
There are 100 accounts that share nothing. Each has a balance for each day, from that day's entries and
the balance before.
```stet
import eagerness { Planner }

fn main() {
  days = 7_300
  start = Clock.monotonic()
  now = start + 1m
  var planner = Planner.new()
  for day in 0..days {
    for account in 0..100 {  // Swap these two loops, and the plan is quick.
      name = "balance {account} {day}"
      var inputs: List<Text> = ["entries {account} {day}"]
      if day > 0 { inputs.push("balance {account} {day - 1}") }
      planner.add_source(inputs[0], start)
      planner.add_derived(name, inputs, start, compute_time: 1ms)
      planner.record_write(inputs[0], now)
      planner.record_read(name, now, 2)
    }
  }

  asked = Clock.monotonic()
  plan = planner.plan(now)
  Console.print("{plan.steps.size} steps in {Clock.monotonic() - asked}")
}
```
**The right answer** is 486,700 steps in a few seconds, since the same graph with the same reports takes
2.3 s when it's added account by account. README.md ("Size") says that the time goes by the pairs in
which one value depends on another, and those are the same. A user whose values arrive each day can't
choose the order.

**The program** gave as many steps, with the same saving, after **101 s** (80 s and 114 s in two other runs).

| `days` | Values | Account by account | Day by day |
|-|-|-|-|
| 1,825 | 365,000 | 0.3 s | 6.9 s |
| 3,650 | 730,000 | 0.8 s | 27 s |
| 7,300 | 1,460,000 | 2.3 s | 101 s |

This isn't the bug above: there's no shared input, and here `estimates` is as slow as `plan`. The traffic
needn't be recent, either. With 1,825 days, an empty plan six days after the last report took 6.3 s.

### For the owner to decide
Each of these follows a rule in README.md or NOTES.md, so they aren't counted as bugs. Each could hurt a
user, and gives no warning.

1. **Steady sign-ups can hold a summary on demand for good.** `top` (200 ms, an overhead of 1 s) gets 10
   reads a second, and changes once a minute. Every 30 s it takes a newly added derived value as another
   input, so one of those is always warming up. After a day it was still on demand, at 1,201 s a horizon
   against 1.9 s. With a sign-up every 61 s, it turned eager.
2. **Short-lived readers hide most of an input's reads,** since a removal forgets them. `ranked` (100 ms,
   an overhead of 1 s) changes once a second. Each second a page is added from it and read 10 times, and
   5 s later the page is removed. `ranked` showed 0.86 reads a second, and not 10, and stayed on demand
   for the whole hour, where it costs ten times as much.
3. **With a limit, small steps can keep a large one waiting for good.** 10,000 feeds (10 ms, the default
   overhead) each get 0 to 60 reads and 0 to 60 writes a minute, at random. A `report` (1 s) is added
   last, and gets 600 reads and one write a minute. Taking 100 steps each minute, it was still on demand
   after a day. Its step would save 6,200 s, and no plan that was taken saved over 197 s. With overheads
   of 1 s, it waited 22 minutes.
4. **Growing one value's inputs takes time that grows with the square of their number,** since each edit
   lists them all. Adding 40,000 one at a time, as README.md's follow does, took 73 s (17 s for 20,000).

### What else was tried
- 29,000 random repeating graphs of 10,000 or 40,000 values, with shared inputs and summaries, and some
  values pinned or warming up. Every step could be applied, and the next plan was empty. The slowest
  were chains with a shared input, as in the first review. One with two summaries and no shared derived
  input took 39 s at 200,000 values, so try those too when that bug is fixed.
- 40,000 shallow graphs of 4,000 accounts with shared inputs, added in either order. No plan took over
  60 ms. Three million independent feeds took 6 s, and 3.2 GB.
- Memory stayed at 13 MB through 40 million samples that were out of order, 5 million values that came
  and went, and 9,000 rounds each of very long names and of 3,000 inputs taken and dropped.
