# Notes

## Open questions about the spec
None.

## Rules that must always hold
1. Every input of an eager value is eager too, after each step of a change or an edit.
2. A value that I pinned keeps its mode until I unpin it. An edit keeps every pin.
3. Pins that can't all be kept are refused, no others are, and a refusal changes nothing.
4. A plan never asks me to make a change unless its predicted saving exceeds its switching cost,
   even if my limit cuts it short.
5. No other boundary that keeps these rules is cheaper than the one I'm given, switching included,
   unless my limit cuts the plan short.
6. A read or a write counts once for each value that it reaches, however many paths lead there.
7. Once several samples have faded, how long the slowest took has no effect on a price.
8. A report takes constant time, and a value's memory doesn't grow with the number of reports.
9. No value ever depends on itself, or on one that's gone.
10. After any edits, prices are those of the final graph built afresh with the same reports and
    modes, apart from rounding.
11. Only `set_inputs` gives a value other inputs, and only `remove` removes one. If either is refused,
    nothing changes.
12. On average, an edit or a removal isn't slowed by parts of the graph that it isn't connected to.
    Memory and planning time follow the most values and inputs held at once.
13. A plan never has more steps than the limit that I gave. They're the first steps of the full plan,
    and all of them if they fit. It fails just when the full plan would, with the same problem.
14. A plan's saving and switching cost are exactly those of its own steps.
15. Every plan's steps go by gain, greatest first, each just after any unlisted steps that it waits
    for, which go in the same way. Equal gains go in the order that their values were added.
16. A plan switches a value that's warming up only to eager, and only if one that has finished
    warming up depends on it. Such a value is priced and switched like any other.

## Other rules that a user would notice
- "A change" is a whole plan, as it's returned. Its saving has to exceed its switching cost, but one
  step's needn't, since an input may have to turn eager at a loss so that a value which needs it can.
  So a plan that's cut short may end with a step that loses, if its steps pay together.
- A pin and an edit are orders, and not proposals. They switch what they must, whatever that costs,
  even a value that's warming up.
- A sample has "faded" (rule 7) once what's left of it is too small to show in a price.
- A report with a stray time is accepted, since the package has no clock to judge by. One dated far
  ahead hides that rate's true reports until then.
- Values can be added at any time. A new Planner starts its measurements over.
- If an edit's inputs have several unknown names, the refusal gives the first. If pins forbid both
  ways, it gives an eager one: the value's own, or that of a value which depends on it.
- A source counts as eager but not as pinned, so it can be removed.
- A step only has a name. So once a removed name is added again, a step of an old plan applies to the
  new value, if it's safe.
- A value that's pinned has to be unpinned before it's pinned to the other mode.
- A source can't be switched, pinned or unpinned. Reading one is allowed, and costs nothing.
- Writes to two sources are two changes, even if the user's system handles them in one batch.
- Reports may arrive out of order. Asking about a time before a rate's latest report gives the rate
  as of that report.
- A rate is measured from when its value was added, or from its earliest report if that's earlier. It's
  measured over at least the warm-up, so a value's first few events aren't blown up.
- A value that the warm-up holds also holds the values that it would have to switch with. So a new
  eager value keeps all that it depends on eager.
- A value that has warmed up frees the new values that it depends on even if it's pinned on demand.
- Applying a step to the mode that a value is already in does nothing.
- Prices are rounded to whole microseconds over the horizon. If one is more than a Duration holds
  (about 36,000 years), the whole plan fails with `too_costly`, even if that value is pinned. So use a
  pin, and not an endless `switch_overhead`, for a value that must never switch.
