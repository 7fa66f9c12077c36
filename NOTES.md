# Notes

## Open questions about the spec
- **What does "becomes possible" mean?** Here a higher-priority branch interrupts when its condition
  goes from false to true. If it fails while its condition stays true, it doesn't interrupt again,
  or the lower branch would be canceled on every tick and never get anything done. A branch that
  would fail without waiting for anything isn't possible, and displaces nothing.
- **What if an action finishes in the tick that it's interrupted?** It has finished, so it gets no
  cancel. The interrupt still decides where the tree goes, and the action's result isn't used.
- **Can a robot run several actions at once?** The spec lists no parallel node, but speaks of
  "running actions" and of branches that can't be active together. So there are two such nodes.

## Rules that must always hold
1. Every started action ends exactly once, by finishing or by being canceled.
2. When a higher-priority branch becomes possible, the actions that it displaces are canceled before
   its own begin.
3. Sharing state bytes never changes a decision compared with walking the plain tree.
4. While a robot is mid-action, only the conditions that are allowed to interrupt are rechecked.
5. One robot's progress never affects another's.
6. A tick always ends, whatever the tree is.
