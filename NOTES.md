# Notes

## Rules that must always hold
1. Composing the same parts gives the same contract, in any order and any grouping.
2. A replacement is accepted exactly when it assumes no more and promises no less, so swapping it in
   never breaks a system that worked.
3. A refusal shows a concrete case, and that case really has the fault that it's said to have.
   Each value in its text is the one that the whole case has, and every case that has those values
   has the fault that the text names.
4. The calculated missing part, composed with the others, meets the system's contract, and it asks
   for no more than that needs.
5. Merging viewpoints loses no viewpoint's promise, and invents none.
6. A contract means what its conditions say, for every combination of values. None is overlooked.
   Its arithmetic is exact, and a condition whose arithmetic could overflow is refused.
7. A contract that's limited to some variables mentions no others, can replace the original, and
   asks for no more than that needs.
8. An impossible case is found exactly when there is one, since "none" tells a user that the part
   has an allowed answer to every input.
9. A printed contract reads back as the same contract.
10. The memory that a condition takes, and its work in each case, are in proportion to its text.
11. Parts from different spaces give the answers that they'd give if all had been written in their
    joint space, so the rules above hold for them too.
12. A subsystem can always replace its summary. The summary can replace every contract over the
    remaining variables that the subsystem can.
13. Renaming changes names and nothing else, so renaming back gives an equal contract.

## Other rules that a user would notice
These are the ones that neither SPEC.md nor README.md gives.

**Variables and conditions**
- Names and words are ASCII letters, digits and underscores, don't start with a digit, and aren't
  keywords.
- A variable may be compared with a number that it can't have. Comparing two sides that have no word
  in common is refused, as a likely slip. `x in []` is false.
- Comparisons of flags or other conditions don't chain, and they can't come before `in`.
- A chain is checked for two neighboring plain numbers when it ends. So any other mistake in the chain
  is reported first, and a mistake after it isn't.
- A condition is refused if its parentheses nest 200 deep, if a number in it needs more than 64 bits,
  or if its arithmetic could overflow 128 bits, going by each variable's largest magnitude.

**Combining**
- Composing or merging an empty list fails with `NoContracts`. With no existing parts, the missing
  part is the system's own contract.
- A composition's assumption also holds wherever a part breaks its promise, since that isn't the
  fault of the surroundings. Its printed assumption shows those cases.
- Parts that assume each other's promises don't thereby promise anything outright.
- Each merged viewpoint binds wherever its own assumption holds, even if the others' don't.

**Different spaces**
- Each call joins only the contracts that it's given, so an accepted replacement's extra variables can
  clash with another part's when the two are composed.
- If spaces can't be joined for several reasons, a name that's declared differently is reported
  first, then a word that's also a variable, and then the size. The contracts' order doesn't matter.
- If a contract can't judge a case, it reports the first of its own variables that's missing or differs.
- Renaming never renames a word, and its failure gives the name at fault. Two equal pairs count as
  giving a name twice.
- Renaming and hiding never refuse a space for its size.

**Refusals and impossible cases**
- A case that has both faults counts only as assuming more. In choosing which variables the text
  leaves out, the other fault doesn't count as the same.
- Two refusals are equal when they have the same fault and case, and leave out the same variables.
  One that a caller builds from just a fault and a case leaves out none. If a caller leaves them all
  out, its text says "every case".
- `impossible_case` shows the first such case, counting with the first variable changing fastest.

**Printing**
- In a space with no variables, the case prints as "the case with no variables", in a refusal too.
- A printed condition lists values and ranges, so `x == y` comes back as one alternative for each
  value. It's usually short, but not always the shortest.
- No printed list holds five or more neighboring values of a number variable, whether it allows them
  or rules them out. Such a run is a range. Values are neighbors if the variable has none between them
  in size, whatever their declared order. Words never make a range.
