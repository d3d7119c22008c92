# contracts
This Stet package checks that the parts of a design fit together. You describe each part by a
*contract*, which says what the part assumes and what it promises in return. A voltage regulator, for
example, promises a steady output so long as its supply stays in range.

The package can then compose parts into a system, merge several viewpoints on one part, test whether
one part can replace another, and calculate what a missing part must do. It works by trying every
combination of values, so it suits a few variables that each have a small set of values.

## The basic ideas
- A *variable* is a flag, a range of whole numbers, a list of numbers or a list of words.
- A *space* is the list of variables that a contract speaks of.
- A *case* gives each of those variables one value, as `supply = 9, rail = 5` does. A case is one
  moment, so contracts say nothing about time or sequences.
- A contract has two conditions, its *assumption* and its *promise*. It *forbids* each case in which
  the assumption holds and the promise doesn't. Where the assumption fails, it asks for nothing, so
  two wordings of a promise that differ only there make the same contract.
- One contract *can replace* another if it assumes no more and promises no less. If it can't, you get
  a *refusal*, which shows a case where it falls short.

## A first example
A clock board has to give a steady signal from a supply of 9 to 12 volts. It already has an
oscillator, which is steady if its power rail is at 5 volts. This program works out what the regulator
between the supply and the rail must do, and then judges a cheaper regulator that's on offer.

To run it, make a project and add this package, where DIR is this folder:

    stet new board tool empty
    cd board
    stet add DIR local/contracts

Save the program as example.stet in that project, and run `stet run example.stet`.

```stet
import local/contracts { Contract, Space, Variable, compose, missing_part }

fn main() {
  space = Space([
    Variable.range("supply", 0, 15),
    Variable.range("rail", 0, 7),
    Variable.flag("steady"),
  ])

  board = Contract(space, assume: "9 <= supply <= 12", promise: "steady")
  oscillator = Contract(space, assume: "rail == 5", promise: "steady")

  // The regulator is only wired to the supply and the rail, so its contract mentions just those.
  regulator = missing_part(board, [oscillator]).limited_to(["supply", "rail"])

  // It sets the rail, so it needs some allowed rail for every supply.
  if regulator.impossible_case(outputs: ["rail"]) is some(case) {
    Console.print("no regulator can cope with {case}")
    return
  }

  Console.print("{regulator}")
  Console.print("{compose([regulator, oscillator]).can_replace(board)}")

  cheaper = Contract(space, assume: "supply >= 10", promise: "rail == 5")
  if cheaper.why_not_replace(regulator) is some(refusal) { Console.print("{refusal}") }
}
```

It prints:

    assume 9 <= supply <= 12; promise rail == 5
    true
    it assumes more: only the original covers supply = 9

The first line is the missing regulator's contract. It has to hold the rail at 5 volts whenever the
supply is from 9 to 12. The second line confirms that such a regulator and the oscillator together
meet the board's contract. The third refuses the cheaper regulator, which needs 10 volts and so
doesn't cover a supply of 9. It doesn't mention the other variables, since they make no difference.

demo/main.stet is a longer example, which also merges a safety rule. In this folder,
`stet run demo/main.stet` runs it.

## Conditions
An assumption or a promise is written with these operators, from the loosest binding to the tightest.

| Write | For |
|-|-|
| `a implies b` | If a, then b. It groups to the right. |
| `a or b` | Either or both. |
| `a and b` | Both. |
| `not a` | The opposite. |
| `==` `!=` `<` `<=` `>` `>=`, `mode in [idle, run]` | Comparisons. They chain, as in `1 <= x < y`. Words and flags have no order. |
| `x + y`, `x - y` | Exact arithmetic on whole numbers. |
| `x * y` | The same. |
| `-x`, `(…)`, `12`, `true`, `false`, a name | A flag is a condition by itself, and a word needs no quotes. |

A mistake, such as a misspelled name, fails with an `InvalidCondition` that gives its line and column.

Write a range as `9 <= supply <= 12`. Two slips that look like one are refused:
- A list's member that adds, subtracts or multiplies, and names no variable, as in `supply in [9-12]`.
  A negative number is fine.
- A chain of two or more comparisons in which two neighboring sides are numbers that name no variable,
  as in `supply >= 9 <= 12`.

A dash is otherwise always a minus, so `supply == 9-12` means `supply == -3`.

## Calls
In this table, `a` and `b` are contracts.

| Call | What it gives |
|-|-|
| `Space(variables)` | A part's or a system's variables. Each is a `Variable.flag`, `.range`, `.numbers` or `.words`. |
| `space.variables()` | Those variables, in order. A contract's space is `a.space`. |
| `Contract(space, assume, promise)` | A contract. Two are `==` when their spaces are equal and they mean the same. |
| `compose(parts)` | The contract of the system that the parts make. |
| `merge(viewpoints)` | One contract for a part that has to meet them all. |
| `a.can_replace(b)` | Whether `a` assumes no more than `b`, and promises no less. |
| `a.why_not_replace(b)` | A `Refusal` with a `fault`, a `case` and the names that are `left_out` of its text, or none if it can. |
| `missing_part(system, existing)` | The least demanding contract that completes the system. |
| `a.limited_to(names)` | The least demanding replacement for `a` that mentions only those variables. |
| `a.hiding(names)` | A summary of `a`, in a space without those variables. |
| `a.renamed([(old, new), …])` | The same contract under new names. The pairs apply all at once. It fails with `UnknownVariable`, `RenamedTwice` or a `SpaceError`. |
| `a.impossible_case(outputs)` | A case that's forbidden whatever the outputs are set to, or none. |
| `a.assumption()`, `a.promise()` | Conditions that make the same contract again. `"{a}"` prints both. |
| `space.case_of(values)` | The case with those values, or none. `case.get(name)` and `case.values()` read one. |
| `a.verdict(case)` | `:not_assumed`, `:kept`, or `:broken` if `a` forbids the case. The case needs all of `a`'s variables. |

## Building a system from parts
Each part can declare just its own variables, and parts are then wired together by name. This program
joins two parts into a clock, uses that clock twice, and then calculates one of its parts again.

```stet
import local/contracts { Contract, Space, Variable, compose, missing_part }

fn main() {
  supply = Variable.range("supply", 0, 15)
  rail = Variable.range("rail", 0, 7)
  steady = Variable.flag("steady")

  regulator = Contract(Space([supply, rail]), assume: "9 <= supply <= 12", promise: "rail == 5")
  oscillator = Contract(Space([steady, rail]), assume: "rail == 5", promise: "steady")

  // The two share `rail`. Once they're wired together, nothing else needs it.
  clock = compose([regulator, oscillator]).hiding(["rail"])
  Console.print("{clock}")

  // The same subsystem is used twice, on one supply.
  pair = compose([clock.renamed([("steady", "left")]), clock.renamed([("steady", "right")])])
  Console.print("{pair}")

  // A requirement is limited first, and only then sheds what it no longer mentions.
  wanted = missing_part(clock, [oscillator]).limited_to(["supply", "rail"]).hiding(["steady"])
  Console.print("{wanted}")
}
```

It prints:

    assume 9 <= supply <= 12; promise steady
    assume 9 <= supply <= 12; promise left and right
    assume 9 <= supply <= 12; promise rail == 5

The first line is the clock that the regulator and the oscillator make, with their inner rail hidden.
The second is two such clocks on one supply. The third works backward from the clock and the
oscillator, and arrives at the regulator's contract again.

### When to hide, and when to limit
Both calls ignore some of a contract's variables. Hiding may weaken the contract, and limiting may make
it stricter.

| | `a.hiding(names)` | `a.limited_to(names)` |
|-|-|-|
| Use it on | What you have: a finished subsystem | What you need: a missing part, or another requirement |
| You name | The variables that go | The variables that stay |
| The space | Lacks the hidden variables, whose names and words are free again | Is the same |
| It assumes or forbids a case if `a` does | For all values of the hidden variables | For some values of the other variables |
| So | `a` can replace the result | The result can replace `a` |

Hide a variable only when every part that uses it has been composed, since a later variable of that
name has nothing to do with it. Hiding as you go keeps a long chain of parts small.

Hiding alone weakens a requirement, so a part that meets the summary may not complete the system.
Limit it first. Hiding the variables that it no longer mentions then loses nothing.

## Finer points
### A missing part may be impossible to build
Contracts don't say which variables a part controls. So a missing part, a merge or an accepted
replacement may ask for something that no real part can do, such as raising the supply voltage.
`impossible_case` looks for that. It takes every variable but the outputs for an input, and allows
an answer that makes the assumption fail. So first use `limited_to` to leave out the variables that
depend on the part's outputs, as the first example does. With those left in, it may find no case for
a part that can't be built.

Even after limiting, `impossible_case` accepts an answer that an existing part can't follow, such as
`drive == 4` where that part promises `level == 2 * drive` and `level` stops at 7. So try it on the
composed system too, with the outputs of all its parts.

### Reading a refusal
A refusal says either that the candidate *assumes more*, because only the original's assumption holds
in a case, or that it *promises less*, because only the original forbids the case. `refusal.case` is
the whole case, which in the first example prints as `supply = 9, rail = 0, steady = false`.

The refusal's text may be shorter, but every case with the values that it lists has the fault that it
names. The variables are taken in order, and one is left out if the fault stays the same whatever
values it and those already left out have together. So of two dropped promises, the text may name
only the later. If no variable would stay, it lists them all.

### Contracts from different spaces
Composing, merging, testing a replacement and finding the missing part all accept contracts from
different spaces. Variables with the same name are one variable, and a contract says the same
whatever the values of those that it lacks. The result, or a refusal's case, is in the *joint space*.
If the spaces are all equal, it's that space. Otherwise it has all their variables, in ASCII order of
name. A call fails with `DifferentSpaces` if:

| Reason | When |
|-|-|
| `:declared_differently(name)` | A shared name differs in its kind, its values or their order. A range isn't a list of numbers. |
| `:word_and_variable(name)` | One space's word is another's variable. |
| `:too_many_cases(limit)` | The joint space would have more than 100 million cases, and more than each space given. |
| `:missing(name)` | `verdict` is given a case that lacks one of the contract's variables. |

`==` needs equal spaces, with the variables in the same order. To compare just the meanings, ask
whether each contract can replace the other.

## Size
A contract takes a byte for each case. `Space` refuses more than 100 million cases, unless you pass a
larger `max_cases`. One variable's values have no limit of their own. With a million cases:
- Most calls take some tens of milliseconds, or a few tenths of a second with twenty variables.
- Contracts from different spaces take several times as long as those in one, and the time grows with
  the number of variables that each has. Only the result takes a byte for each joint case. At 100
  million, composing seven parts of two variables takes about five seconds, and hiding about two.
- To shorten a refusal, `why_not_replace` tries the cases that its text would describe. At 100
  million, that can take a second or two in one space, and ten across spaces. `can_replace` doesn't.
- `Contract(…)` works out its conditions in every case, so its time also grows with their length.
  One of 30 KB takes about ten seconds.
- Putting a contract into words takes up to several seconds. The text has no arithmetic, so it can
  be very long: the parity of twenty flags comes to 100 MB, and takes 2 GB to write. Keep a
  contract's own conditions if you'll need to make it again.

A wire such as `x == y`, `x != y` or `y == x + 1` prints in a time that grows about as the number of
cases does. With 4,096 values each, that's two or three seconds, for 117 KB.

## What's proved
Stet's prover has checked the rules below for every input. They're about what contracts say of each
case. Reading a condition's text and printing a contract are mostly just tested, as the next section
says. The rules hold for contracts from different spaces too, whenever the calls can join them.

No rule says that a part can be built. A contract that assumes `true` and promises `false` can replace
any other, and parts that contradict each other can compose to just that.

**Replacing**
- A replacement is accepted exactly when it assumes no more and promises no less. Swapping it for a
  part gives a system that can replace the old system.
- Two contracts in one space are `==` exactly when each can replace the other.
- A refusal's case really has the fault that the refusal names, and both contracts can judge it. It's
  the first faulty case, counting with the first variable changing fastest.
- Every case that differs from a refusal's only in the variables in `left_out` has the same fault.
  That the text lists just the others is only tested.
- A variable is in `left_out` exactly when the fault stays, whatever values it and the earlier ones
  there have together. If every case has the fault, none is.

**Combining**
- Composing gives the same contract in any order, and in any grouping. But a group can be refused as
  too large by itself, if it takes a larger part outside it to raise the limit on cases.
- A contract can replace a merge exactly when it can replace each viewpoint.
- The missing part, composed with the existing ones, meets the system's contract. Any other part
  does so exactly when it can replace the missing part.
- Contracts can be used together exactly when their variables, declared alike, fit in one space
  within the limit on cases. The result is in the joint space.
- A contract can judge a case exactly when the case has all of its variables, declared alike. Other
  variables make no difference to it, there or in composing, merging, replacing or the missing part.

**Working on one contract**
- `hiding` gives a summary with the remaining variables, in order. It assumes or forbids a case
  exactly when the original does for all hidden values.
- A subsystem can replace its summary. A contract over the remaining variables can be replaced by
  the summary exactly when it can be replaced by the subsystem.
- `renamed` succeeds exactly when the old names are known and distinct, and `Space` would accept the
  result. Only the names change, and renaming back gives an equal contract.
- `limited_to` gives the least demanding contract, in the same space, that can replace the original
  and depends only on the named variables.
- `impossible_case` finds a case that's forbidden whatever the outputs are, exactly when there is one.

None of the calls in those three groups panics.

**Making spaces and contracts**
- `Space(…)` never hangs or panics. It accepts a declaration exactly when the names are allowed, the
  cases number at most `max_cases`, and the next rule holds. `variables()` gives the declaration back.
- No two variables have the same name, and no word is also a variable's name. Each variable has a
  value, and lists none twice.
- Each combination of a space's values is exactly one case.
- `Contract(…)` accepts or refuses any text, without a hang or a panic.
- A new contract applies its assumption and its promise to every case. Their arithmetic is exact, and
  never overflows. That their comparisons and logic come out rightly is only tested.
- Once a condition has been read, its size is in proportion to its text. The time that reading it
  takes isn't proved.

The proofs don't cover running out of memory or stack. That the limit on parentheses protects the
stack is only tested. The laws about several calls are in proved.stet, and tests/model.tests also
compares the operations with the textbook definitions. tests/wiring.tests compares drawn parts with
the same conditions written in one space.

## What's only tested
The following are tried on examples or on inputs drawn at random, and aren't proved.
- That a condition is read as the table above says, and that its comparisons and logic are worked
  out rightly. tests/conditions.tests compares drawn conditions with meanings that are worked out
  another way, and tests/reading.tests does so with many variables and long lists of values.
- That a good condition is accepted and a bad one refused, and the line and column of a mistake.
  The proof about overflow would allow refusing too much, so tests try both sides of that limit.
- That `Variable.words` and the like keep the values that they're given, and which names are allowed.
- Which of several impossible cases is the one that's shown.
- Which failure, and which name, is given when a join, a verdict or a renaming is refused.
- All printed text. `assumption()` and `promise()` are read back in drawn spaces of up to 1,500
  cases, and for one contract of ten million. The text of a limited contract is read without the
  other variables. Drawn contracts are checked for a list that holds five neighboring numbers.
  A refusal's text, with its values and their order, is compared for drawn parts with what changing
  the values by hand gives, and each case that it describes is tried.
- How long printing takes. test/wide_wires.stet times wires between wide variables.

Where a call isn't proved free of panics, as in printing, its indexes and arithmetic are checked at
run time. Printing isn't proved to end.

## Working on the package
`stet prove --thorough` checks the proofs, and `stet test --thorough --scripts` runs the tests.
AGENTS.md says where the code and the tests are. NOTES.md has the rules that must always hold, and the
smaller rules that this page leaves out.
