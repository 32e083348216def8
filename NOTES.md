# Notes

## Open questions about the spec
None.

## Rules that must always hold
1. Every input of an eager value is eager too, after each step of a plan, a pin or an edit.
2. A pinned value keeps its mode and its pin until it's unpinned. Pins that can't all be kept are
   refused, and no others are.
3. A call that's refused changes nothing.
4. No value ever depends on itself, or on one that's gone. Only `set_inputs` gives a value other
   inputs, and only `remove` removes one.
5. A plan states exactly the saving and the switching cost of its own steps. Unless it's empty, that
   saving exceeds that cost. This is about the whole plan, so any one step may lose, even the last.
6. The full plan leads to the cheapest boundary that keeps these rules, switching included. A limit
   only cuts it short, to as many of its first steps as fit and pay for themselves together. A plan
   with a limit fails just when the full plan would, with the same problem.
7. Every plan's steps go by gain, greatest first, each just after any unlisted steps that it waits
   for, which go in the same way. Equal gains go in the order that their values were added.
8. A plan switches a value that's warming up only to eager, and only if one that has finished
   warming up depends on it. Such a value is priced and switched like any other.
9. A read or a write counts once for each value that it reaches, however many paths lead there.
10. After any edits, prices are those of the final graph built afresh with the same reports and
    modes, apart from rounding.
11. Once several samples have faded, so that what's left of them is too small to show in a price, how
    long the slowest took has no effect on a price.
12. A report takes constant time, and a value's memory doesn't grow with the number of reports. On
    average, an edit or a removal isn't slowed by parts of the graph that it isn't connected to.
    Memory and planning time follow the most values and inputs held at once.

## Other rules that a user would notice
- A value that's pinned has to be unpinned before it's pinned to the other mode.
- A source can't be switched, pinned or unpinned. It doesn't count as pinned, so it can be removed.
  Reading one is allowed, and costs nothing.
- Applying a step to the mode that a value is already in does nothing.
- A step only has a name. So once a removed name is added again, a step of an old plan applies to the
  new value, if it's safe.
- If an edit's inputs have several unknown names, the refusal gives the first. If pins forbid both
  ways, it gives an eager one: the value's own, or that of a value which depends on it.
- Writes to two sources are two changes, even if the user's system handles them in one batch.
- Reports may arrive out of order. Asking about a time before a rate's latest report gives the rate
  as of that report.
- A rate is measured from when its value was added, or from its earliest report if that's earlier. It's
  measured over at least the warm-up, so a value's first few events aren't blown up.
- A value that the warm-up holds also holds the values that it would have to switch with. So a new
  eager value keeps all that it depends on eager.
