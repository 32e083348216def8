# Reviews

## 2027-01-09, at f89e7ac
One bug, which is about time. No wrong answer and no panic was seen. Settings are the defaults unless
stated, and times are of optimized builds.

### Bug: a plan takes two minutes for a running total whose stages share an input
```stet
import eagerness { Planner }

fn main() {
  size = 100_000
  start = Clock.monotonic()
  now = start + 1m
  var planner = Planner.new()
  planner.add_source("sales", start)
  planner.add_derived("rates", ["sales"], start, compute_time: 1s)
  planner.add_derived("total 0", ["sales"], start, compute_time: 60s)
  for at in 1..=size {
    planner.add_derived("total {at}", ["total {at - 1}", "rates"], start, compute_time: 2ms)
    planner.record_update("total {at}", now, took: 100us)
  }

  planner.record_write("sales", now, 120)
  planner.record_read("total {size}", now, 60)
  asked = Clock.monotonic()
  plan = planner.plan(now)
  Console.print("{plan.steps.size} steps in {Clock.monotonic() - asked}")
}
```
**The right answer** is that all 100,002 derived values turn eager, within a few seconds. README.md
("Size") gives 0.1 to 1.4 s for 100,000 values, and 4 to 8 s for the slowest kind of graph, whose
savings and losses nearly cancel. These don't: the stages gain 111,500 s, and the other two lose
37,944 s. `estimates` takes 24 ms here. Without `"rates"` among the stages' inputs, the plan takes 35 ms.

**The program** gave the right steps after **123 s**. Once they were applied, the next plan was empty
and took 120 s, so a caller who asks each minute never catches up.

| `size` | Guess for `total 0` | Time for a plan |
|-|-|-|
| 25,000 | 15 s | 6.9 s |
| 50,000 | 30 s | 28 s |
| 100,000 | 60 s | 123 s |
| 100,000 | 10 s | 24 s |

### For the owner to decide
README.md or NOTES.md names each of these, so they aren't counted as bugs. Each could hurt a user.

1. **A limit in the thousands can give an empty plan, just because of the order of adding.** This is
   the open question in NOTES.md. Take 5,000 accounts, each with a source, a `ranked` from it (10 ms,
   and one update of 250 ms) and a `feed` from that (50 ms), with overheads of 1 s. At minute 1, report
   30 writes to each source and 600 reads of each feed. The full plan has 10,000 steps, and saves
   1,397,328 s for 10,300 s.
   - Added account by account, a limit of 100 gives 100 steps, which save 13,973 s for 103 s.
   - With every `ranked` added before any `feed`, limits of 2, 100, 5,000 and 5,200 all give an empty
     plan, which looks just like having nothing to gain. Any one account's two steps would pay.
2. **Many edits in a row can take time that grows with the square of the size.** Add a chain `a` of
   50,000 values, and then a chain `b`. Giving each `a` in turn its `b` as another input took 29 s
   (4.3 s for 20,000). Removing all 200,000 dependents of one source took 12 s (2.9 s for 100,000).
3. **These are settled already, and still behave as described.** The feed takes 10 ms, has an overhead
   of 1 s, and gets 600 reads and 30 writes a minute, so it should be eager.
   - One read dated a day ahead made an hour of those reads show as 0.001 a second, and not 10.
   - Two updates of 60 s after 14 of 1 ms still held it on demand 30 days later. So did a lone one.
   - With 300 writes a minute, and its reads reported hourly, it switched 47 times in a day.

### What else was tried
- 4,800 plans for graphs of 10,000 values in 12 shapes: chains, grids, trees, windows and follows, with
  and without a shared input or a summary of everything. Only 17 took over 150 ms, and each of those
  was a chain with a shared input, as in the bug.
- 3,000 random histories of adding, reporting out of order, editing, removing and pinning, with many
  ties and half-lives from 1 µs to hours. In 135,000 plans, each limited plan matched one worked out
  from `estimates` and the full plan. Its steps could be applied, and the next plan was just the rest.
- Empty and odd names, repeated inputs, a name that's added again, an empty planner, and refusals.
- README.md's three examples, in a new project after `stet add`. They print what it says.
