# Notes

## Open questions about the spec
- **What does an adjustment give when there's no number to add to?** The parent's field may be
  cleared, never set, or a text. Here the creature then has no value. Counting from 0 would invent
  a number, and refusing would let any descendant block a change to its template.
- **Are fractions needed?** Here numbers are whole. `0.5` is refused, so that it can't become a text
  that no comparison finds.
- **What happens to the creatures that are based on one that's removed?** Here the removal is
  refused until they've been moved or removed.

## Rules that must always hold
1. A search finds exactly the creatures that I'd find by working out each one by hand, with the same
   values, whichever plan it chooses.
2. A field that I cleared never shows its parent's value.
3. No creature is ever its own ancestor, and every parent exists.
4. A change, such as a new parent, takes effect whole or not at all, even across a kill or a power
   cut. One that was reported as done isn't lost, and one that was refused changes nothing.
5. What a result says about where its value came from is true, and adds up to that value.
6. Commands that run at the same time act as if one ran after the other.
7. A damaged file is reported, and never gives a wrong answer.

## Other rules
