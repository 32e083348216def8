# eagerness
Decides which derived values in a dependency graph to keep fresh (*eager*) and which to compute when
asked (*on demand*). You describe the graph, and report reads, writes and computing times. It prices
both modes of every value, finds the cheapest boundary by a minimum cut, and returns the steps to get
there if they pay for themselves. It only advises: it holds none of your data and reads no clock.

Add it to a Stet project with `stet add PATH/TO/THIS/FOLDER local/eagerness`.

```stet
import local/eagerness { Planner }

fn main() {
  start = Clock.monotonic()
  var planner = Planner.new()
  planner.add_source("posts", start)
  planner.add_derived("ranked", ["posts"], start, compute_time: 10ms, switch_overhead: 1s)
  planner.add_derived("feed", ["ranked"], start, compute_time: 2ms, switch_overhead: 1s)

  // Report things as they happen, or in batches. Here we pretend that a minute has passed.
  now = start + 1m
  planner.record_write("posts", now, count: 30)
  planner.record_read("feed", now, count: 600)
  planner.record_compute("ranked", now, took: 12ms)

  // Ask for a plan every so often. It's usually empty.
  for step in planner.plan(now).steps {
    planner.apply(step)  // This comes first, since it refuses a step that's no longer safe.
    Console.print("make {step.name} {step.to.name}")  // Switch the real value here.
  }
}
```
That prints `make ranked eager` and then `make feed eager`. You can stop after any step. If the real
switch fails, apply the same step with `step.to.other` and stop. demo/main.stet follows a dashboard
through three hours of changing traffic.

| Call | What it does |
|-|-|
| `add_source(name, now)` | Adds a value that you write. It counts as eager. |
| `add_derived(name, inputs, now, compute_time, switch_overhead)` | Adds a computed value, on demand. Add its inputs first. The time is a first guess. |
| `record_read(name, when, count)` | Reports reads from outside, and not those that values make of their inputs. |
| `record_write(name, when, count)` | Reports writes to a source. |
| `record_compute(name, when, took)` | Reports one computation, without the time that its inputs took. |
| `record_update(name, when, took)` | Reports one eager update, if those take a different time from computing. |
| `plan(now, limit)` | Returns the steps, their predicted saving and their switching cost. The limit on steps is optional. |
| `apply(step)`, `mode(name)` | Record a step, and look up a mode. |
| `pin(name, mode)`, `unpin(name)` | Fix a mode, or free it. `pin` returns steps that it has already recorded, for you to carry out. |
| `steps_to(name, mode)` | Returns the steps that `pin` would take, so that you can apply them one at a time first. |
| `estimates(now)` | Returns each derived value's rates and prices, which explain a plan. |
| `set_inputs(name, inputs)` | Gives a derived value a whole new list of inputs. Returns steps that it has already recorded, for you to carry out. |
| `steps_to_set_inputs(name, inputs)` | Returns the same steps or refusal, and changes nothing. |
| `remove(name)` | Forgets a source or a derived value. |
| `inputs(name)`, `dependents(name)` | Return a value's inputs as first listed, or the values that have it as an input, as added. Neither has repeats. |

## The order of a plan's steps
The steps that gain the most come first, with or without a limit.
- A step's *gain* is its own saving less its own switching cost.
- A step to eager *waits for* the plan's steps for that value's inputs. A step to on demand waits for
  those for the values that have it as an input.
- The steps are listed by gain, greatest first. But just before each come any unlisted steps that it
  waits for, listed in the same way.
- Equal gains go in the order that their values were added.

The steps of a pin or an edit are in a safe order too, but prices play no part in it.

## Taking a few steps at a time
Give `plan` a limit, which is for that one request. In place of the loop above:

```stet
  plan = planner.plan(now, limit: 1)
  for step in plan.steps {
    planner.apply(step)
    Console.print("make {step.name} {step.to.name}")  // Switch the real value here.
  }
  Console.print("saves {plan.saving.ms()} ms for {plan.switching_cost.ms()} ms")
```
That prints `make ranked eager` and then `saves 70797 ms for 1012 ms`. If the full plan fits, you get
it. Otherwise you get its first steps, with the saving and the cost of just those. Ask again later for
more, and that plan is worked out afresh. A limit of 0 gives an empty plan. A plan with a limit fails
just when the full plan would, and takes about as long. Pins and edits have no limit.

**A plan that's cut short still has to pay for itself.** An input may turn eager at a loss so that a
later step can gain more. If the steps up to the limit don't save more than they cost, the last are
left off until the rest do, or none is left. So **a limited plan can be empty each time, if the best
step waits for too many that lose**, though the full plan would save a lot. When you get an empty plan,
ask with no limit to see whether that's why. If it is, raise the limit for one request. Or keep that
full plan, and `apply` a few of its steps at a time: each is safe, but you lose until the one that pays.

## Editing the graph
Carrying on from the first example, the feed follows Ann, and later she closes her account.

```stet
  planner.add_source("ann", now)
  planner.add_derived("ann's best", ["ann"], now, compute_time: 5ms)
  for step in planner.set_inputs("feed", planner.inputs("feed") + ["ann's best"]) {
    Console.print("make {step.name} {step.to.name}")  // Switch the real value here.
  }
  // Now change the real feed's inputs.

  // A value can only be removed once nothing has it as an input.
  for follower in planner.dependents("ann's best") {
    // An edit that only drops inputs never has steps.
    _ = planner.set_inputs(follower, planner.inputs(follower).filter(input => input != "ann's best"))
  }
  planner.remove("ann's best")
  planner.remove("ann")
```
That prints `make ann's best eager`, since the feed is eager. If a real switch might fail, get the steps
from `steps_to_set_inputs`, `apply` them one at a time, and then make the edit.

**An edit** is an order, as a pin is, so prices and warm-ups play no part. The value keeps its
measurements, costs, pin, warm-up and place in the estimates, and all rates, past reports included,
then travel by the new inputs alone. If it's eager, everything on demand that it will depend on turns
eager. If a pin forbids that, it goes on demand instead, with everything eager that depends on it.
Nothing else switches. It's refused for the first of these that applies:
1. `unknown_name`, for the value or an input.
2. `not_derived`, for a source.
3. `depends_on_itself`, with a loop that starts at this value. Each is an input of the one before.
4. `pinned`, if pins forbid both ways.

**A removal** switches nothing. It's refused with `unknown_name`, else with `still_an_input` and the
earliest value that has it as an input, else with `pinned`. Afterward the name is unknown, and adding
it again makes a wholly new value.

A removal also forgets the value's reads, so **short-lived readers hide their input's traffic**. If pages
are added, read and soon removed, the value that they're built from seems to be seldom needed, and may
stay on demand. Report such reads on that input instead.

## Prices
A value *changes* with each write to a source that it depends on, and is *needed* by each read of it
or of anything that depends on it. Each counts once, however many paths there are. A rate is
the count of events over the time spent watching, both faded by `half_life`.

A batch counts as if it all happened at `when`, so **report much more often than `half_life`**. With
the default, a batch each minute overstates a rate by up to 4%, and one each hour by up to 4 times,
which can switch a value back and forth.

- **Eager** costs changes per second × update time × `horizon`.
- **On demand** costs needs per second × compute time × `wait_weight` × `horizon`.
- **A switch** costs the value's `switch_overhead`, plus one computation if it turns eager. The
  overhead is 0 by default. Set it, or a value whose modes cost about the same will switch often.

| In `Planner.new(Settings { … })` | Default | What it is |
|-|-|-|
| `half_life` | 10m | The age at which a report counts half as much as a new one. |
| `horizon` | 10m | The time within which a change has to pay for itself. |
| `warm_up` | 1m | How long a new value is watched before a plan may switch it, but see below. |
| `wait_weight` | 1.0 | How much worse computing is while a reader waits than in the background. |
| `keeps_results` | false | Whether an on-demand value keeps its result until an input changes, as in a build tool. |

The warm-up doesn't hold an on-demand value if one that has finished its own warm-up depends on it,
directly or not. A plan prices and switches it like any other, so a steady flow of new inputs can't keep
a summary on demand. Every other new value is held, including any that's eager.

With `keeps_results`, an on-demand value is computed needs × changes / (needs + changes) times a
second. That's never more often than an eager one, so raise `wait_weight` too. The formula takes reads
and writes to come independently. If each write is followed by one read, it gives half the true rate.

## Times
Nobody can know whether a slow sample will repeat, so computing times and update times follow one
simple rule:
- A sample weighs 1 when new, and half as much with each `half_life`.
- While a time's samples weigh 1 or more together, it's their weighted mean. When they weigh less,
  the rest of that 1 goes to the usual time.
- The *usual time* is the plain mean of the latest 16 samples (or all, if fewer), leaving out the
  single slowest. A lone sample is its own usual time.
- "Latest" goes by the times given with the samples. Among equal times, the one reported later is the
  later. Asking about a moment before the latest sample gives the time as of that sample.
- With no samples, the guess stands for computing, and the computing time for updates.

So one stall can switch a value, but once it has faded, it no longer stops the value from going back.
**Several slow samples among the last 16 can still hold a value in a mode, until a fresh one is
reported.** So can a slow sample that's the only one. You can report either time in either mode.

## Size
Reports take constant time. These plans were timed by the scripts in test/.

| Graph | Values | Plan |
|-|-|-|
| Independent feeds | 100,000 | 0.1 s |
| A running total whose stages share a derived input | 100,000 | 0.1 s |
| One chain, with reads of every value | 100,000 | 0.8 s |
| A hundred tangled layers | 100,000 | 1.6 s |
| 100 ledgers of 7,300 days, added account by account | 1,460,000 | 2.6 s |
| The same, added day by day | 1,460,000 | 3.4 s |

`estimates` takes a little less. The order of adding matters little, since values are grouped by their
edges. Ledgers of 15 kinds took at most about twice as long day by day. These shapes are still slow:
- **Deep graphs with traffic everywhere.** The time grows with the number of pairs in which one value
  depends on another, directly or not. So for 300,000 values, a chain that's read at every stage took
  8 s, and tangled layers took 15 to 20 s. `estimates` is as slow.
- **Large grids whose savings and losses nearly cancel.** The search for the cut usually adds little,
  but on a square grid it took 1 s for 100,000 values, and 12 s for 400,000. No simple search is quick
  on every graph, so there may be others. Of 2,000 long, narrow graphs of 100,000 values, half of them
  with shared inputs and summaries, the slowest took 1.4 s.

An edit or a removal only looks at values that it's connected to. In a graph of 100,000 values, 10,000
follows and 10,000 removals took 30 ms together (test/large_edits.stet). Beyond its own inputs and steps:
- Dropping an input, which a removal does too, takes time for each of that input's dependents. That was
  about 40 µs when it had 100,000.
- Taking a later value as an input may search all that the input depends on, or all that depends on the
  edited value, whichever is less. Finding a loop searches the second.

A removed value's room goes to the next one that's added. So memory and planning time follow the most
values and inputs held at once, and don't fall when the graph shrinks.

## What's proved
The proofs are about calls that return. They don't rule out a panic, such as a failed check's (below).
**Nor do they cover how long a call takes, or a planner's total memory.** The figures under "Size" are
only measured.

**Modes and pins**
- Every input of an eager value is eager too: always, and after each step that any call returns.
- A pinned value keeps its mode until it's unpinned, and no returned step switches one.
- `pin` and `steps_to` refuse a derived value exactly when no boundary could keep all the pins.
  `apply` refuses a derived value's step exactly when it would break one of the two rules above.
- `pin` takes the fewest steps that any safe way could, and just those that `steps_to` shows
  beforehand. If it's refused, `steps_to` is too, with the same problem.
- A call that fails changes nothing, and no call changes the settings.

**Edits and removals**
- No value ever depends on itself, or on one that's gone.
- Only `set_inputs` changes an existing value's inputs, and only `remove` removes one.
- An edit gives that one value the inputs that were listed. It keeps every pin and measurement, and
  switches just the values that the rule above names, each once. It does what `steps_to_set_inputs`
  shows beforehand, or fails with the same problem.
- An edit or a removal is refused exactly for the reasons above, and gives the first that applies. The
  loop, pin or dependent that it names really is in the way. Pins only stop an edit if no boundary of
  the edited graph could keep them all.
- A removal makes the name unknown, and leaves every other value's inputs, mode, pin and measurements
  as they were. A value that's added is new and comes last, even if its name was used before.
- `inputs` and `dependents` list the current graph, in the orders above and without repeats.
- The rules for prices below are about the current inputs, whatever edits led to them. That a planner
  built afresh gives the same prices, apart from rounding, is only tested.

**Reports**
- A value starts with the costs that it was given and no measurements, and only reports change those.
- A report is accepted exactly when it names a value of the right kind. It's added to that one
  measurement of that value, faded by its age, and changes nothing else.
- A usual time keeps the latest 16 samples that it's given and no more, in whatever order they come.

**Prices**
- A read or a write counts once for each value that it reaches, however many paths lead there, and
  for no other. The sum is of floats, so it rounds. For whole numbers that come to at most 2^52, it's
  the exact sum.
- Rates, times and prices are those of the formulas above, which the claims state apart from the
  code. But the proofs know nothing of what `exp2`, `expm1` and `ln` return. So it's only tested that
  a weight really halves with each half-life, and that steady traffic, reported as it happens,
  gives its true rate.
- `estimates` gives each derived value once, in order, with its mode, its rates and the very prices
  that `plan` uses. It fails only if one of those isn't a number that a Duration can hold.
- Among two or more samples, how long the slowest took has no effect on the usual time. It has none
  on a price once all their weight is gone, which takes about 1,075 half-lives **with no new sample**.
  That a stall fades sooner, or while new samples keep coming, is only tested.

**Plans**
- A plan switches a value that has been watched for less than `warm_up` only to eager, and only if one
  that has been watched for that long depends on it.
- Each step switches a different value, to the mode that it isn't in.
- The steps are in the order above: each is the one that you reach by starting from the best unlisted
  step, and going on to the best unlisted one that it waits for, until there's none.
- `plan` fails only if a Duration can't hold some value's price, or the saving of the best plan. The
  problem is then `too_costly`. A limit makes no difference to whether it fails.
- A plan never has more steps than its limit. They're the first steps of the full plan, and if that
  fits, it's the full plan. Otherwise it has as many as fit and pay for themselves together, which
  may be none.

**Checked on every call.** The search for the cut isn't proved. Each plan checks the cut against its
flow, and would panic if that failed. It's proved that a plan which passes the check:
- states the saving and switching cost of its own steps exactly, at the prices above
- is empty, unless its saving exceeds its switching cost
- leads to the cheapest boundary, switching included, unless a limit cuts it short. That's among all
  boundaries that switch no value which is pinned or held by the warm-up. A tie goes to the fewest steps.

A mean time and a usual time are also checked to be numbers, of at most 2e12 seconds.

**Only tested:**
- that the search ends, and that those checks always pass
- that a rate is always a finite number. One that was NaN would count as no traffic, without a warning.
- that the order of reports doesn't change a rate
- which problem and names a refusal gives, apart from those above
- that the formulas predict what a system would spend.

The tests compare plans with a toy system that replays the traffic under every possible boundary, times
with a plain model that keeps every sample, edits with a plain list of values, and the order of steps
with the rule above, word for word.
