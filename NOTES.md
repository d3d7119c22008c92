# Notes

## Open questions about the spec
- **Should a part be called possible if it can only escape its own assumption?** Here it is. Say the
  system promises `out == 5`, a buffer promises `out == drive`, and `drive` only goes up to 3. No
  driver will do, yet `impossible_case(["drive"])` on the missing part gives none, since a `drive`
  that differs from `out` isn't assumed. It does find a case after `limited_to(["drive"])`. Allowing
  only answers that keep the promise would catch this, but would also reject README.md's regulator
  if it weren't limited. Telling the two apart takes contracts that say which variables they control.
- **What does merging viewpoints mean when only some of their assumptions hold?** The literature has
  two answers. Here each viewpoint stays binding whenever its own assumption holds (conjunction). The
  other answer promises nothing unless all the assumptions hold, which would drop a safety promise
  just because a timing assumption failed.
- **Does a promise count where its assumption fails?** Here it doesn't. "Promises no less" compares
  what two contracts rule out, so two wordings that differ only outside the assumption are the same
  contract.
- **How small is a small set of values?** Here only the number of cases is limited. Two variables of
  10,000 values are accepted, but printing `x == y` for them would take about a quarter of an hour.
  A limit on each variable would refuse such spaces, though every other call copes with them.

## Rules that must always hold
1. Composing the same parts gives the same contract, in any order and any grouping.
2. A replacement is accepted exactly when it assumes no more and promises no less, so swapping it in
   never breaks a system that worked.
3. A refusal shows a concrete case, and that case really has the fault that it's said to have.
4. The calculated missing part, composed with the others, meets the system's contract, and it asks
   for no more than that needs.
5. Merging viewpoints loses no viewpoint's promise, and invents none.
6. A contract means what its conditions say, for every combination of values. None is overlooked.
   Its arithmetic is exact, and a condition whose arithmetic could overflow is refused.
7. A contract that's limited to some variables mentions no others, can replace the original, and
   asks for no more than that needs.
8. An impossible case is found exactly when there is one, since "none" tells a user that the part
   has an allowed answer to every input.
9. A printed contract reads back as the same contract.
10. The memory that a condition takes, and its work in each case, are in proportion to its text.

## Other rules that a user would notice
- Contracts can only be used together if their spaces have the same variables, declared in the same
  way and order. Otherwise the call fails with `DifferentSpaces`.
- Composing or merging an empty list fails with `NoContracts`. With no existing parts, the missing
  part is the system's own contract.
- A composition's assumption also holds wherever a part breaks its promise, since that isn't the
  fault of the surroundings. Its printed assumption shows those cases.
- Parts that assume each other's promises don't thereby promise anything outright.
- A case is one moment. Contracts say nothing about time or sequences.
- A refusal shows the first faulty case, counting with the first variable changing fastest. A case
  that has both faults is reported as assuming more.
- Names and words are ASCII letters, digits and underscores, don't start with a digit, and aren't
  keywords. A word can't also be a variable's name. A variable needs a value, and lists none twice.
- A variable may be compared with a number that it can't have. Comparing two sides that have no word
  in common is refused, as a likely slip. `x in []` is false.
- Comparisons of flags or other conditions don't chain, and they can't come before `in`.
- A condition is refused if its parentheses nest 200 deep, if a number in it needs more than 64 bits,
  or if its arithmetic could overflow 128 bits, going by each variable's largest magnitude.
- A printed condition lists values and ranges, and never arithmetic, so `x == y` comes back as one
  alternative for each value. It's usually short, but not always the shortest.
