# Reviews
The owner has settled all six gaps below. Gaps 2, 4, 5 and 6 are fixed. Gaps 1 and 3 stay as they are,
and README.md warns of both.

## 2027-01-09, at cdd0f17
**No bug found.** Four gaps are listed below for the owner to decide.

### What was tried
All of it went through a separate caller, which isn't committed.
- 3,000 drawn systems were compared with a model written from README.md and NOTES.md. They had mixed
  spaces, unsorted and single values, the extreme numbers, shared words and names like keywords.
  Composing, merging, the missing part, hiding, limiting, impossible cases and replacing all agreed,
  as did the text of about 13,800 refusals. Every contract read back from its printed conditions.
- About 65 odd conditions: stray operators, other languages' spellings, non-ASCII text, overflow,
  199 and 200 parentheses, and 100,000 terms. Each was read rightly, or refused at the right place.
- Bad declarations, clashing joins and renamings, a space with no variables, and both of README.md's
  examples in a new project.
- Printing 54 contracts of about a million cases took 14 s at worst. Composing, hiding, limiting and
  dividing at 100 million took seconds. A chain of 1,000 parts, hidden as it grew, came out right.

### For the owner to decide
Each of these follows the ticket or README.md, so none is counted as a bug. The worst is first.

1. **A system that can't be built can pass every check, even after `limited_to`.** `drive` and
   `level` are both 0..7, and everything assumes `true`. The system promises `level == 5`, and its
   existing part promises `level == 2 * drive`, so no `drive` will do.
   - `missing_part(…).limited_to(["drive"]).impossible_case(["drive"])` is none.
   - A part that promises `drive == 4` is accepted, and the composed system can replace the
     system's contract. It's `assume true; promise false`, since `level` can't be 8.
   - README.md warns of this kind of miss, but gives limiting first as the remedy, and this case gets
     past that. `impossible_case` does find it on the existing part, or on the composed system.
   - The miss that README.md names is real too. With `drive` 0..3, `level == drive` and a system that
     promises `level == 7`, it finds no case until the missing part is limited.

   Should a missing part be allowed to "work" by leaving an existing part with no possible answer?

2. **A refusal's text can leave out all the variables that are to blame.** Take `supply` 0..15 and
   the flags `left` and `right`. The original assumes `9 <= supply <= 12` and promises
   `left and right`. The candidate assumes the same and promises `true`.
   - The text is "it promises less: only the original rules out supply = 9". But the original
     doesn't rule out a supply of 9, and the two treat `supply` alike. The fault is in the two flags,
     each of which is left out because the other is false too.
   - The same happens if a candidate adds `and cooled and grounded` to that assumption. The text is
     "it assumes more: only the original covers supply = 9".

   This is the ticket's rule of one variable at a time, and `refusal.case` is right. But it takes
   only two dropped promises, or two added assumptions. Should the text keep enough variables to
   make the fault certain?

3. **Hiding a requirement without limiting it accepts a part that doesn't complete the system.**
   `supply` is 0..15, `rail` is 0..7, and `clock` is `stopped`, `drifting` or `steady`. The board
   assumes `9 <= supply <= 12` and promises `clock == steady`. The oscillator assumes `rail == 5`
   and promises `clock != stopped`. A regulator that assumes `true` and promises `rail == 5` can
   replace `missing_part(board, [oscillator]).hiding(["clock"])`, though composed with the oscillator
   it can't replace the board. Only README.md and the call's comment warn of it. Is that enough?

4. **Printing a contract that relates two wide variables takes minutes.** With the promise `x == y`,
   it took 3 s for 1,000 values each, 20 s for 2,048, and 3 minutes for 4,096 (two 12-bit values).
   For 10,000 each, which the default limit allows, it was stopped after 8 minutes. README.md gives
   this growth, starting from one second, and SPEC.md speaks of small sets of values. Do such sizes
   matter?

## 2027-01-09, second review, at 6d10c3d
**No bug found.** Two more gaps are listed for the owner. The four above weren't tried again.

### What was tried
This looked where the first review didn't, through callers that aren't committed.
- Printing, since it isn't proved. All 531,441 contracts of each of two 12-case spaces read back from
  their printed conditions. So did 1,000 drawn ones of up to 20,000 cases, of which 269 reached the
  point where a cover's blocks stop overlapping.
- Printing times. 400 drawn contracts of up to a million cases, many with one wide variable, took 2 s
  at worst. An 8-bit adder, a 16-bit converter and rules on 24 flags took 5 s or less. At 100 million
  cases, `x <= y` took 17 s, and two bounds on a single variable took 8 s and 3 GB.
- Known answers: taking each part out of a chain of three and calculating it again, two parts that
  assume each other, hiding a wire that's sometimes overdriven, and viewpoints that contradict.
- Other places to run: a released program, concurrent tasks and a web page. The deepest allowed
  parentheses worked in the tasks and the page, and so did numbers past 2^53 in the page.
- Misuse by a caller. Changing a contract's space or a case's number, or calling the unchecked
  helpers, doesn't compile. Judging a million cases one by one took about a second, with 1,000 words.
- 27 ways that someone might write a range, a tolerance or a list. See gap 5.

### For the owner to decide
Both follow README.md and NOTES.md, so neither is counted as a bug. The worse is first.

5. **A range written with a dash is read as a subtraction, and can get a bad part accepted.** Take
   `supply` 0..15 and `rail` 0..7. The regulator assumes `9 <= supply <= 12` and promises `rail == 5`.
   - A candidate with the same assumption that promises `rail in [0-3]` can replace it. That means
     `rail == -3`, so it promises `false`. Written as `0 <= rail <= 3`, it's refused.
   - If the regulator's assumption is written `supply in [9-12]`, it assumes `false`, and a candidate
     that promises `rail == 0` can replace it.
   - `supply >= 9 <= 12` is accepted too, and means just `supply >= 9`. `[9..12]` is refused.

   NOTES.md lets a variable be compared with a number that it can't have, though the same slip with a
   word is refused. Should a list refuse such a number, or a comparison refuse two plain numbers?

6. **Two ranges of one variable are printed value by value.** No arithmetic is needed for this.
   - With `volts` 0..300, merge viewpoints that assume `100 <= volts <= 127` and
     `220 <= volts <= 240`. The printed assumption lists 49 numbers: `volts in [100, 101, 102, …]`.
   - With `x` 0..65535, `1000 <= x <= 20000 or 30000 <= x <= 50000` prints as 184 KB.
   - With `khz` 0..999999, `100000 <= khz <= 300000 or 600000 <= khz <= 800000` takes 0.05 s to read.
     It prints as 3.2 MB, and making the contract again from that took 5 minutes.

   The text is right. README.md warns of long text, but puts it down to arithmetic, and says to keep
   a contract's own conditions, which a calculated contract doesn't have. Should each run of values
   be printed as a range?
