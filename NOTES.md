# Notes

## Open questions
SPEC.md leaves these open. Each has the answer that the package gives today.

- **Is a fall published again when the recovery before it was withheld?** No. Listeners were last told "down", which is true again, and repeating it would be the churn that the package is there to stop.
- **What is "together"?** `quorum` different keys of one parent change to the same state within `window`.
- **What does the parent pay?** One penalty for the whole wave, however many keys are in it. Otherwise one reboot of a large switch would count as heavy flapping.
- **Is a parent a key too?** No. It has a penalty but no state, and it withholds only its own keys. A switch can also be reported as a key, under its rack, and then has a separate penalty in each role.
- **Does the maximum holding time apply while the parent is still flapping?** Yes. It runs from the key's own last change, whatever its siblings do.

## Rules that must always hold
1. When my key goes down, listeners know at once. Only a recovery is ever withheld.
2. A key that stays quiet is released within the maximum holding time, in its latest state.
3. A change that's charged to a parent is never also charged to its child.
4. What I'm given to publish is true and is news: it's the key's latest state, and not what I last published for it.
5. If I sleep until the next release time, I miss no release, and I don't wake for nothing.
6. A key that's over the limit, or whose parent is, isn't published as recovered until that has cooled or rule 2 releases it.
