# Notes

## Open questions about the spec
- **Can every answer shorten the next walk?** Not without extra trips to the panel. One answer can
  at best halve an outlet's candidates, so with 20 breakers an outlet takes four or five visits.
  The program puts the fewest trips first, and drops an outlet from the walk as soon as it's
  settled. So the early walks are as long as each other, and the last ones are shorter.
- **Is one fitting breaker enough to assign an outlet?** The spec says "only when", and the program
  asks for more: the lamp must have been both lit and dark there. Otherwise a broken outlet, or one
  on another panel, would be given a breaker that doesn't control it. For a few sizes of panel, such
  as 16 or 32, this costs one more round.
- **What becomes of contradictory answers after a retest?** If they still counted, no breaker could
  ever fit. So the owner, and only she, can set them aside. They stay in the record and on show.

## Rules that must always hold
1. An outlet is given a breaker only when that breaker, and no other, fits all my answers there.
2. If my answers contradict each other, I'm shown them and asked to retest. No answer is ever
   erased, and none stops counting unless I say so.
3. An answer is recorded against the breakers that I confirmed were off when I gave it.
4. No trip is wasted: every stop on a walk tells me something, and a house takes as few rounds as
   its panel allows.
5. My work survives quitting or a crash, and a file that the program can't read is left alone.
6. Nothing on the screen or on paper tells me that wiring is safe to touch.
