# Notes

## Open questions
SPEC.md is a brief, so these were decided here. Each could fairly go the other way.

- **Which submission counts?** The last one sent by the deadline, and not the best. Late ones are
  refused, and nobody has a deadline of their own.
- **Do points belong to a group or to a test?** To a group, which earns all of them or none. For
  partial credit, use smaller groups.
- **What if a prerequisite fails only on a hidden test?** Skipping the visible tests that follow it
  would give that away. So those still run, though their group earns nothing.
- **What if a submission breaks every runner?** It's retried for ever, ever less often, and has no
  mark until a runner reports on it. Instructors can see it, but can't enter a verdict by hand.

## Rules that must always hold
1. A runner's breakdown never counts as my failure.
2. My final mark is the exact sum of the points that I earned under the current version of every
   test.
3. Before release, I can't see a hidden test's result, or anything that reveals one.
4. When I fix a test, only the results that it affects are rerun, and I'm told whose marks changed.
5. I get my turn however much others submit, and my feedback goes ahead of regrading.
6. Work that was accepted is never lost, and only I, my instructors and their runners can see it.
