# Notes

## Open questions
- Should the diagram reorder without being asked? SPEC.md says that it "shrinks itself". Here it
  finds its own order, but only when `reorder` is run, since a pass can take far longer than a rule.
- What should a rule do that leaves nothing to build? It's refused, since no later rule could undo it.
- Does a saved reference take in options that are declared after it? It doesn't, so its count never
  changes. Once it's restored, those options are free.

## What must always hold
1. Reordering never changes which combinations are allowed, or their exact count.
2. A saved reference gives the same answers until it's dropped, whatever else is done.
3. A completed reordering pass keeps the smallest arrangement that it tried.
4. After any kill, no two nodes are duplicates and every reference count is right.
5. A change, or one swap of a pass, happens wholly or not at all. One that was reported is never lost.
6. Counts are exact, and a choice is listed as open only if a valid model has it each way.
