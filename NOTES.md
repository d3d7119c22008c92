# Notes

## Open questions about the spec
- **What does merging viewpoints mean when only some of their assumptions hold?** The literature has
  two answers. Here each viewpoint stays binding whenever its own assumption holds (conjunction). The
  other answer promises nothing unless all the assumptions hold, which would drop a safety promise
  just because a timing assumption failed.
- **Does a promise count where its assumption fails?** Here it doesn't. "Promises no less" compares
  what two contracts rule out, so two wordings that differ only outside the assumption are the same
  contract.

## Rules that must always hold
1. Composing the same parts gives the same contract, in any order and any grouping.
2. A replacement is accepted exactly when it assumes no more and promises no less, so swapping it in
   never breaks a system that worked.
3. A refusal shows a concrete case, and that case really has the fault that it's said to have.
4. The calculated missing part, composed with the others, meets the system's contract, and it asks
   for no more than that needs.
5. Merging viewpoints loses no viewpoint's promise, and invents none.
6. A contract means what its conditions say, for every combination of values. None is overlooked.
