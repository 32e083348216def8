# eagerness
A feed, a dashboard or a build tool can update a derived value whenever its inputs change, or wait
until somebody reads it. The first is called *eager*, and the second *on demand*. This package
decides which of the two *modes* is cheaper for each value in a dependency graph.

You describe the graph, and report reads, writes and computing times. The package prices both modes
of every value, and finds the cheapest *boundary* between the eager values and the rest, by a
minimum cut. If moving there would pay for itself, it returns the steps to take. It only advises, so
it holds none of your data and reads no clock.

## Making a plan
Add it to a Stet project with `stet add PATH/TO/THIS/FOLDER local/eagerness`. Each example on this
page is a whole program, which you can save as src/main.stet and run with `stet run src/main.stet`.

```stet
import local/eagerness { Planner }

fn main() {
  start = Clock.monotonic()
  var planner = Planner.new()
  planner.add_source("posts", start)
  planner.add_derived("ranked", ["posts"], start, compute_time: 10ms, switch_overhead: 1s)
  planner.add_derived("feed", ["ranked"], start, compute_time: 2ms, switch_overhead: 1s)

  // Report things as they happen, or in batches. Here we pretend that a minute has passed.
  now = start + 1m
  planner.record_write("posts", now, count: 30)
  planner.record_read("feed", now, count: 600)
  planner.record_compute("ranked", now, took: 12ms)

  // Ask for a plan every so often. It's usually empty.
  for step in planner.plan(now).steps {
    planner.apply(step)  // This comes first, since it refuses a step that's no longer safe.
    Console.print("make {step.name} {step.to.name}")  // Switch the real value here.
  }
}
```
That prints `make ranked eager` and then `make feed eager`. You can stop after any step. If the real
switch fails, apply the same step with `step.to.other` and stop. For a longer example, run
`stet run demo/main.stet` in this folder. It follows a dashboard through three hours of changing
traffic.

These are all of a planner's calls, and eagerness.stet has what each one promises.

| Call | What it does |
|-|-|
| `add_source(name, now)` | Adds a value that you write. It counts as eager. |
| `add_derived(name, inputs, now, compute_time, switch_overhead)` | Adds a computed value, on demand. You can do so at any time, once its inputs are added. The time is a first guess. |
| `record_read(name, when, count)` | Reports reads from outside, and not those that values make of their inputs. |
| `record_write(name, when, count)` | Reports writes to a source. |
| `record_compute(name, when, took)` | Reports one computation, without the time that its inputs took. |
| `record_update(name, when, took)` | Reports one eager update, if those take a different time from computing. |
| `plan(now, limit)` | Returns the steps, their predicted saving and their switching cost. The limit on steps is optional. |
| `apply(step)`, `mode(name)` | Record a step, and look up a mode. |
| `estimates(now)` | Returns each derived value's rates and prices, which explain a plan. |
| `pin(name, mode)`, `unpin(name)` | Fix a mode, or free it. `pin` returns steps that it has already recorded, for you to carry out. |
| `steps_to(name, mode)` | Returns the steps that `pin` would take, so that you can apply them one at a time first. |
| `set_inputs(name, inputs)` | Gives a derived value a whole new list of inputs. It returns steps that it has already recorded, for you to carry out. |
| `steps_to_set_inputs(name, inputs)` | Returns the same steps or refusal, and changes nothing. |
| `remove(name)` | Forgets a source or a derived value. |
| `inputs(name)`, `dependents(name)` | Return a value's inputs as first listed, or the values that have it as an input, as added. Neither has repeats. |

## What's proved, and what's only tested
`stet prove` checks the proofs, and `stet test --scripts` runs the tests. The proofs are about calls
that return, so they don't rule out a panic. **Nor do they cover how long a call takes, or a
planner's total memory.** Later sections give the rules and formulas that are mentioned here.

### Proved
**The graph is always safe.** Every input of an eager value is eager too, always and after each step
that any call returns. No value ever depends on itself, or on one that's gone. A call that fails
changes nothing, and no call changes the settings.

**Pins are kept.** A pinned value keeps its mode until it's unpinned, and no returned step switches
one. A pin on a derived value is refused exactly when no boundary could keep all the pins. Otherwise
it takes the fewest steps that any safe way could, and `steps_to` shows the same steps or refusal
beforehand. `apply` refuses a derived value's step exactly when it would break a pin, or leave an
eager value with an on-demand input.

**Plans follow their rules.** Each step switches a different value, and the steps go in order of
gain, each after those that it waits for. A plan only switches a value that's warming up to eager,
and only if one that has warmed up depends on it. With a limit, you get the full plan if that fits,
and otherwise as many of its first steps as fit and pay for themselves together. A plan only fails
with `too_costly`, when a Duration can't hold some price or the best plan's saving, and a limit
makes no difference to that.

**Edits and removals do just what they're asked.** Only `set_inputs` changes a value's inputs, and
only `remove` removes one. An edit switches just the values that its rule names, keeps every pin and
measurement, and does what `steps_to_set_inputs` showed. A removal leaves every other value as it
was, and a value that's added is wholly new and comes last. An edit or a removal is refused for the
first of its reasons that applies, and for no other. The loop, pin or dependent that it names really
is in the way, and pins only stop an edit if no boundary could keep them all. `inputs` and
`dependents` list the current graph.

**Reports go to the right place.** A value starts with the costs that you gave it, and only reports
change its measurements. A report is accepted exactly when it names a value of the right kind, and
it changes just that one measurement. A usual time keeps the latest 16 samples, in whatever order
they come.

**Prices follow the formulas,** for the inputs that values have now, and `estimates` shows each
derived value with the very prices that `plan` uses. A read or a write counts once for each value
that it reaches, however many paths lead there, and for no other. That sum is of floats, so it
rounds, though not for whole numbers that come to at most 2^52. Among two or more samples, how long
the slowest took has no effect on the usual time. It has none on a price once all their weight is
gone, which takes about 1,075 half-lives **with no new sample**.

### Checked on every call
The search for the cheapest boundary isn't proved. So each plan checks the search's answer, and
would panic if that were wrong. It's proved that a plan which passes the check states exactly the
saving and the switching cost of its own steps, and is empty unless the saving is greater. If no
limit cuts it short, it also leads to the cheapest boundary, switching included, among all that
switch no value which is pinned or held by the warm-up. A tie goes to the fewest steps.

A mean time and a usual time are also checked to be numbers, of at most 2e12 seconds.

### Only tested
- The search ends, and those checks always pass.
- The formulas predict what a system would spend.
- A weight really halves with each half-life, and steady traffic that's reported as it happens gives
  its true rate. The proofs know nothing of what `exp2`, `expm1` and `ln` return.
- A rate is always a finite number. One that was NaN would count as no traffic, without a warning.
- The order of reports doesn't change a rate.
- A stall fades in hours with the default settings, and also while new samples keep coming.
- After edits, a planner that's built afresh gives the same prices, apart from rounding.
- A refusal gives the right problem and names, where that isn't said above to be proved.

The tests compare plans with a toy system that replays the traffic under every possible boundary.
They also compare times, edits and the order of steps with slow, plain models of their rules.

## How values are priced
A value *changes* with each write to a source that it depends on. It's *needed* by each read of it,
or of anything that depends on it. A rate is the count of such events over the time spent watching,
both faded by `half_life`. The prices come from those rates:
- Being **eager** costs changes per second × update time × `horizon`.
- Being **on demand** costs needs per second × compute time × `wait_weight` × `horizon`.
- A **switch** costs the value's `switch_overhead`, plus one computation if it turns eager. The
  overhead is 0 by default. Set it, or a value whose modes cost about the same will switch often.

| In `Planner.new(Settings { … })` | Default | What it is |
|-|-|-|
| `half_life` | 10m | The age at which a report counts half as much as a new one. |
| `horizon` | 10m | The time within which a change has to pay for itself. |
| `warm_up` | 1m | How long a new value is watched before its rates are trusted. |
| `wait_weight` | 1.0 | How much worse computing is while a reader waits than in the background. |
| `keeps_results` | false | Whether an on-demand value keeps its result until an input changes, as in a build tool. |

A batch of reports counts as if it all happened at `when`, so **report much more often than
`half_life`**. With the default, a batch each minute overstates a rate by up to 4%, and one each
hour by up to 4 times, which can switch a value back and forth. The package has no clock to judge
`when` by, so **a report that's dated far ahead hides that rate's true reports until then**.

With `keeps_results`, an on-demand value is computed needs × changes / (needs + changes) times a
second. That's never more often than an eager one, so raise `wait_weight` too. The formula takes
reads and writes to come independently. If each write is followed by one read, it gives half the
true rate.

Prices are rounded to whole microseconds. If one is more than a Duration holds, which is about
36,000 years, plans and estimates fail with `too_costly`, even if that value is pinned. So for a
value that must never switch, use a pin and not an endless `switch_overhead`.

### New values
Until a value has been watched for `warm_up`, it's *held*, and no plan switches it. There's one
exception, so that a steady flow of new inputs can't keep a summary on demand. A new on-demand value
isn't held if one that has warmed up depends on it, directly or not, even if that one is pinned on
demand. A plan then prices and switches it like any other.

### Computing times and update times
You can report either time in either mode. With no samples, your guess stands for the computing
time, and the computing time for updates.

A sample weighs 1 when it's new, and half as much with each `half_life`. While a time's samples
weigh 1 or more together, it's their weighted mean. When they weigh less, the rest of that 1 goes to
the *usual time*. That's the plain mean of the latest 16 samples, or of all if there are fewer,
leaving out the single slowest. A lone sample is its own usual time.

"Latest" goes by the times given with the samples, and among equal times by the order of reporting.
Asking about a moment before the latest sample gives the time as of that sample.

So one stall can switch a value, but once it has faded, it no longer stops the value from going
back. **Several slow samples among the last 16 can still keep a value in a mode, until a fresh one
is reported.** So can a slow sample that's the only one.

## The order of a plan's steps
A step's *gain* is its own saving less its own switching cost. A step to eager *waits for* the
plan's steps for that value's inputs, and a step to on demand waits for those for its dependents.

The steps are listed by gain, greatest first, and equal gains go in the order that their values were
added. But just before each step come any unlisted ones that it waits for, listed in the same way.

## Taking a few steps at a time
You can give `plan` a limit on its steps, which is for that one request.

```stet
import local/eagerness { Planner }

fn main() {
  start = Clock.monotonic()
  var planner = Planner.new()
  planner.add_source("posts", start)
  planner.add_derived("ranked", ["posts"], start, compute_time: 12ms, switch_overhead: 1s)
  planner.add_derived("feed", ["ranked"], start, compute_time: 2ms, switch_overhead: 1s)

  now = start + 1m
  planner.record_write("posts", now, count: 30)
  planner.record_read("feed", now, count: 600)

  plan = planner.plan(now, limit: 1)
  for step in plan.steps {
    planner.apply(step)
    Console.print("make {step.name} {step.to.name}")  // Switch the real value here.
  }

  Console.print("saves {plan.saving.ms()} ms for {plan.switching_cost.ms()} ms")
}
```
That prints `make ranked eager` and then `saves 70797 ms for 1012 ms`. If the full plan fits, you
get it. Otherwise you get its first steps, with the saving and the cost of just those, and a limit
of 0 gives an empty plan. Ask again later for more, and that plan is worked out afresh. A plan takes
about as long with a limit as without.

A plan that's cut short still has to pay for itself. An input may turn eager at a loss so that a
later step can gain more. If the steps up to the limit don't save more than they cost, the last are
left off until the rest do, or none is left. So **a limited plan can be empty each time, if the best
step waits for too many that lose**, though the full plan would save a lot. When you get an empty
plan, ask with no limit to see whether that's why. If it is, raise the limit for one request. Or
keep that full plan, and `apply` a few of its steps at a time. Each is safe, but you lose until the
one that pays.

## Pinning, editing and removing
A pin or an edit is an order, and not a proposal. It switches all that it must, in a safe order and
with no limit, and prices and warm-ups play no part. A pin to eager also switches all that the
value depends on, and a pin to on demand all that depends on it.

In this example, a feed that's pinned eager follows Ann, and later she closes her account.

```stet
import local/eagerness { Planner }

fn main() {
  now = Clock.monotonic()
  var planner = Planner.new()
  planner.add_source("posts", now)
  planner.add_derived("feed", ["posts"], now, compute_time: 2ms)
  for step in planner.pin("feed", :eager) {
    Console.print("make {step.name} {step.to.name}")  // Switch the real value here.
  }

  planner.add_source("ann", now)
  planner.add_derived("ann's best", ["ann"], now, compute_time: 5ms)
  for step in planner.set_inputs("feed", planner.inputs("feed") + ["ann's best"]) {
    Console.print("make {step.name} {step.to.name}")  // Switch the real value here.
  }
  // Now change the real feed's inputs.

  // A value can only be removed once nothing has it as an input.
  for follower in planner.dependents("ann's best") {
    rest = planner.inputs(follower).filter(input => input != "ann's best")
    _ = planner.set_inputs(follower, rest)  // An edit that only drops inputs never has steps.
  }

  planner.remove("ann's best")
  planner.remove("ann")
}
```
That prints `make feed eager` and then `make ann's best eager`. If a real switch might fail, get the
steps from `steps_to` or `steps_to_set_inputs`, `apply` them one at a time, and then make the pin or
the edit.

An edited value keeps its measurements, costs, pin, warm-up and place in the estimates. All rates,
past reports included, then travel by the new inputs alone. If the value is eager, everything on
demand that it will depend on turns eager. If a pin forbids that, it goes on demand instead, with
everything eager that depends on it. Nothing else switches. An edit is refused for the first of
these reasons that applies:
1. The value or an input doesn't exist (`unknown_name`).
2. The value is a source (`not_derived`).
3. There would be a loop (`depends_on_itself`). The problem lists it from this value, and each is an
   input of the one before.
4. Pins forbid both ways (`pinned`).

A removal switches nothing. It's refused with `unknown_name`, or else with `still_an_input` and the
earliest value that has it as an input, or else with `pinned`. Afterward the name is unknown, and
adding it again makes a wholly new value.

A removal also forgets the value's reads, so **short-lived readers hide their input's traffic**. If
pages are added, read and soon removed, the value that they're built from seems to be seldom needed,
and may stay on demand. Report such reads on that input instead.

## Size and speed
Reports take constant time. These plans were timed by the scripts in test/, and `estimates` takes a
little less.

| Graph | Values | Plan |
|-|-|-|
| Independent feeds | 100,000 | 0.1 s |
| A running total whose stages share a derived input | 100,000 | 0.1 s |
| One chain, with reads of every value | 100,000 | 0.8 s |
| A hundred tangled layers | 100,000 | 1.6 s |
| 100 ledgers of 7,300 days, added account by account | 1,460,000 | 2.6 s |
| The same, added day by day | 1,460,000 | 3.4 s |

The order of adding matters little, since values are grouped by their edges. Ledgers of 15 kinds
took at most about twice as long day by day. But two shapes are slow:
- **Deep graphs with traffic everywhere** take time for each pair in which one value depends on
  another, directly or not. So for 300,000 values, a chain that's read at every stage took 8 s, and
  tangled layers took 15 to 20 s. `estimates` is as slow.
- **Large grids whose savings and losses nearly cancel** make the search for the boundary slow. It
  usually adds little, but on a square grid it took 1 s for 100,000 values, and 12 s for 400,000. No
  simple search is quick on every graph, so there may be other such shapes. Of 2,000 long, narrow
  graphs of 100,000 values, half of them with shared inputs and summaries, the slowest took 1.4 s.

An edit or a removal only looks at values that it's connected to. In a graph of 100,000 values,
10,000 follows and 10,000 removals took 30 ms together. But **a long run of edits in one place can
take time that grows with the square of their number**, in three ways:
- Each edit goes through all of the value's inputs. Giving one value 40,000, one at a time, took
  about 80 s.
- Dropping an input, which a removal does too, takes time for each of that input's dependents. That
  was about 40 µs when it had 100,000, and removing all 200,000 dependents of one source took about
  20 s.
- Taking a later value as an input may search all that the input depends on, or all that depends on
  the edited value, whichever is less. Finding a loop searches the second. Joining two chains of
  50,000 values at every stage took 30 to 50 s.

A removed value's room goes to the next one that's added. So memory and planning time follow the
most values and inputs held at once, and don't fall when the graph shrinks. Three million
independent feeds took 3.2 GB.
