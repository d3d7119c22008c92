# Reviews

## 2027-01-09, at cdd0f17
**No bug found.** Four gaps are listed below for the owner to decide.

### What was tried
All of it went through a separate caller, which isn't committed.
- 3,000 drawn systems were compared with a model written from README.md and NOTES.md. They had mixed
  spaces, unsorted and single values, the extreme numbers, shared words and names like keywords.
  Composing, merging, the missing part, hiding, limiting, impossible cases and replacing all agreed,
  as did the text of about 13,800 refusals. Every contract read back from its printed conditions.
- About 65 odd conditions: stray operators, other languages' spellings, non-ASCII text, overflow,
  199 and 200 parentheses, and 100,000 terms. Each was read rightly, or refused at the right place.
- Bad declarations, clashing joins and renamings, a space with no variables, and both of README.md's
  examples in a new project.
- Printing 54 contracts of about a million cases took 14 s at worst. Composing, hiding, limiting and
  dividing at 100 million took seconds. A chain of 1,000 parts, hidden as it grew, came out right.

### For the owner to decide
Each of these follows the ticket or README.md, so none is counted as a bug. The worst is first.

1. **A system that can't be built can pass every check, even after `limited_to`.** `drive` and
   `level` are both 0..7, and everything assumes `true`. The system promises `level == 5`, and its
   existing part promises `level == 2 * drive`, so no `drive` will do.
   - `missing_part(…).limited_to(["drive"]).impossible_case(["drive"])` is none.
   - A part that promises `drive == 4` is accepted, and the composed system can replace the
     system's contract. It's `assume true; promise false`, since `level` can't be 8.
   - README.md warns of this kind of miss, but gives limiting first as the remedy, and this case gets
     past that. `impossible_case` does find it on the existing part, or on the composed system.
   - The miss that README.md names is real too. With `drive` 0..3, `level == drive` and a system that
     promises `level == 7`, it finds no case until the missing part is limited.

   Should a missing part be allowed to "work" by leaving an existing part with no possible answer?

2. **A refusal's text can leave out all the variables that are to blame.** Take `supply` 0..15 and
   the flags `left` and `right`. The original assumes `9 <= supply <= 12` and promises
   `left and right`. The candidate assumes the same and promises `true`.
   - The text is "it promises less: only the original rules out supply = 9". But the original
     doesn't rule out a supply of 9, and the two treat `supply` alike. The fault is in the two flags,
     each of which is left out because the other is false too.
   - The same happens if a candidate adds `and cooled and grounded` to that assumption. The text is
     "it assumes more: only the original covers supply = 9".

   This is the ticket's rule of one variable at a time, and `refusal.case` is right. But it takes
   only two dropped promises, or two added assumptions. Should the text keep enough variables to
   make the fault certain?

3. **Hiding a requirement without limiting it accepts a part that doesn't complete the system.**
   `supply` is 0..15, `rail` is 0..7, and `clock` is `stopped`, `drifting` or `steady`. The board
   assumes `9 <= supply <= 12` and promises `clock == steady`. The oscillator assumes `rail == 5`
   and promises `clock != stopped`. A regulator that assumes `true` and promises `rail == 5` can
   replace `missing_part(board, [oscillator]).hiding(["clock"])`, though composed with the oscillator
   it can't replace the board. Only README.md and the call's comment warn of it. Is that enough?

4. **Printing a contract that relates two wide variables takes minutes.** With the promise `x == y`,
   it took 3 s for 1,000 values each, 20 s for 2,048, and 3 minutes for 4,096 (two 12-bit values).
   For 10,000 each, which the default limit allows, it was stopped after 8 minutes. README.md gives
   this growth, starting from one second, and SPEC.md speaks of small sets of values. Do such sizes
   matter?
