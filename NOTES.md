# Notes

## Open questions about the spec
- **What is "a change"?** It's taken to be a whole plan, whose steps switch one value each. The
  saving has to exceed the switching cost for the plan, and not for each step, since an input may
  have to turn eager at a loss so that a value which needs it can.
- **What if a value is pinned to a mode that it isn't in?** A pin is an order and not a proposal, so
  it switches that value, and those that it drags along, whatever that costs.
- **A saving over how long?** Over a horizon that the user sets.
- **Does an on-demand value keep its result until an input changes?** Feeds often don't and build
  tools do, so it's a setting. By default it doesn't.
- **Should a stall hold if it's a time's only sample?** It does, since a lone sample is its own usual
  time. So if a value's first update stalls, and a plan puts it on demand before a second, it can stay.
- **When has a sample "faded" (rule 7)?** Its weight only halves, so there's no sharp moment. It's
  taken to mean that what's left is too small to show in a price.
- **Should a batch say what period it covers?** It doesn't, so all its events count as happening at
  `when`. With steady reads reported hourly and writes reported live, a feed switched 47 times a day.
- **Should a report with a stray time be refused?** It isn't, since the package has no clock to judge
  by. One dated far ahead hides that rate's true reports until then. One dated an hour before its
  value was added cut a minute-old rate 15-fold, since that hour then counts as watched.

## Rules that must always hold
1. Every input of an eager value is eager too, after each step of a change.
2. A value that I pinned keeps its mode until I unpin it.
3. Pins that can't all be kept are refused, no others are, and a refusal changes nothing.
4. I'm never asked to make a change unless its predicted saving exceeds its switching cost.
5. No other boundary that keeps these rules is cheaper than the one I'm given, switching included.
6. A read or a write counts once for each value that it reaches, however many paths lead there.
7. Once several samples have faded, how long the slowest took has no effect on a price.
8. A report takes constant time, and a value's memory doesn't grow with the number of reports.

## Other rules that a user would notice
- Values can be added at any time, but can't be removed or given other inputs. A new Planner starts
  its measurements over.
- A value that's pinned has to be unpinned before it's pinned to the other mode.
- A source can't be switched, pinned or unpinned. Reading one is allowed, and costs nothing.
- Writes to two sources are two changes, even if the user's system handles them in one batch.
- Reports may arrive out of order. Asking about a time before a rate's latest report gives the rate
  as of that report.
- A rate is measured from when its value was added, or from its earliest report if that's earlier. It's
  measured over at least the warm-up, so a value's first few events aren't blown up.
- A value that's warming up also holds the values that it would have to switch with.
- Applying a step to the mode that a value is already in does nothing.
- Prices are rounded to whole microseconds over the horizon. If one is more than a Duration holds
  (about 36,000 years), the whole plan fails with `too_costly`, even if that value is pinned. So use a
  pin, and not an endless `switch_overhead`, for a value that must never switch.
