# contracts
A Stet package for assume-guarantee contracts. A contract says what a component assumes and what it
promises in return, as conditions on a few variables with small sets of values. You can compose
contracts, merge viewpoints, test a replacement, and calculate what a missing part must do.

Add it to a project with `stet add DIR local/contracts`, where DIR is this folder.

```stet
import local/contracts { Contract, Space, Variable, compose, missing_part }

fn main() {
  space = Space([
    Variable.range("supply", 0, 15),
    Variable.range("rail", 0, 7),
    Variable.flag("steady"),
  ])

  board = Contract(space, assume: "9 <= supply <= 12", promise: "steady")
  oscillator = Contract(space, assume: "rail == 5", promise: "steady")

  regulator = missing_part(board, [oscillator]).limited_to(["supply", "rail"])
  if regulator.impossible_case(outputs: ["rail"]) is some(case) {
    Console.print("no regulator can cope with {case}")
    return
  }

  Console.print("{regulator}")
  Console.print("{compose([regulator, oscillator]).can_replace(board)}")

  cheaper = Contract(space, assume: "supply >= 10", promise: "rail == 5")
  if cheaper.why_not_replace(regulator) is some(refusal) { Console.print("{refusal}") }
}
```

It prints:

    assume 9 <= supply <= 12; promise rail == 5
    true
    it assumes more: only the original covers supply = 9, rail = 0, steady = false

demo/main.stet is a longer example. `stet build demo/main.stet -o tmp/demo` builds it.

## Calls
| Call | What it gives |
|-|-|
| `Space(variables)` | All of a system's variables. Each is a `Variable.flag`, `.range`, `.numbers` or `.words`. |
| `Contract(space, assume, promise)` | A contract. Two are `==` when they mean the same. |
| `compose(parts)` | The contract of the system that the parts make. |
| `merge(viewpoints)` | One contract for a part that has to meet them all. |
| `a.can_replace(b)` | Whether `a` assumes no more than `b`, and promises no less. |
| `a.why_not_replace(b)` | A `Refusal` with a `fault` and a `case`, or none if it can. |
| `missing_part(system, existing)` | The least demanding contract that completes the system. |
| `a.limited_to(names)` | The least demanding replacement for `a` that mentions only those variables. |
| `a.impossible_case(outputs)` | A case that's forbidden whatever the outputs are set to, or none. |
| `a.assumption()`, `a.promise()` | Conditions that make the same contract again. `"{a}"` prints both. |
| `space.case_of(values)` | The case with those values, or none. `case.get(name)` and `case.values()` read one. |
| `a.verdict(case)` | `:not_assumed`, `:kept` or `:broken`. |

Contracts don't say which variables a part controls. So a missing part, a merge or an accepted
replacement may ask for something that no real part can do, such as raising the supply voltage.
`impossible_case` looks for that. It takes every variable but the outputs for an input, and allows
an answer that makes the assumption fail. So first use `limited_to`, as above, to leave out the
variables that depend on the part's outputs. With those left in, it may find no case for a part that
can't be built.

## Conditions
From the loosest binding to the tightest:

| Write | For |
|-|-|
| `a implies b` | If a, then b. It groups to the right. |
| `a or b` | Either or both. |
| `a and b` | Both. |
| `not a` | The opposite. |
| `==` `!=` `<` `<=` `>` `>=`, `mode in [idle, run]` | Comparisons. They chain, as in `1 <= x < y`. Words and flags have no order. |
| `x + y`, `x - y` | Exact arithmetic on whole numbers. |
| `x * y` | The same. |
| `-x`, `(…)`, `12`, `true`, `false`, a name | A flag is a condition by itself, and a word needs no quotes. |

A mistake, such as a misspelled name, fails with an `InvalidCondition` that gives its line and column.

## Size
A case is one value for each variable, and a contract takes a byte for each case. `Space` refuses
more than 100 million cases, unless you pass a larger `max_cases`. With a million:
- Most calls take some tens of milliseconds, or a few tenths of a second with twenty variables.
- `Contract(…)` works out its conditions in every case, so its time also grows with their length.
  One of 30 KB takes about ten seconds.
- Putting a contract into words takes up to several seconds. The text has no arithmetic, so it can
  be very long: the parity of twenty flags comes to 100 MB, and takes 2 GB to write. Keep a
  contract's own conditions if you'll need to make it again.

Printing also slows down as a variable gets more values. `x == y` takes a second with 1,000 values
each, and eight times as long whenever they double.

## What's proved
- Composing gives the same contract in any order, and in any grouping.
- Two contracts in one space are `==` exactly when each can replace the other.
- A replacement is accepted exactly when it assumes no more and promises no less. Swapping it for a
  part gives a system that can replace the old system.
- A refusal's case really has the fault that the refusal names, and no earlier case has a fault.
- The missing part, composed with the existing ones, meets the system's contract. Any other part
  does so exactly when it can replace the missing part.
- A contract can replace a merge exactly when it can replace each viewpoint.
- What `limited_to` returns can replace the original, mentions no other variable, and is the least
  demanding contract that does both.
- `impossible_case` finds a case exactly when there is one, and that case is forbidden whatever the
  outputs are.
- None of those calls panics.
- `Space(…)` never hangs or panics, and makes no space with more than `max_cases` cases.
- Each combination of a space's values is exactly one case. No two variables have the same name,
  none lists a value twice, and no word is also a variable's name.
- `Contract(…)` accepts or refuses any text, without a hang or a panic. That leaves out running out
  of stack, which the limit on parentheses is only tested to prevent.
- What's kept of a condition, and worked out in each case, has at most four parts for each byte of
  its text. The time that reading it takes isn't proved.
- Once its conditions have been read, a new contract follows them in every case, and their
  arithmetic is exact and never overflows.

The proofs don't cover running out of memory. The laws about several calls are in proved.stet, and
tests/model.tests also compares the operations with the textbook definitions.

## What's only tested
- That a condition is read as the table above says, and that its comparisons and logic are worked
  out rightly. tests/conditions.tests compares drawn conditions with meanings that are worked out
  another way, and tests/shapes.tests does so with many variables and long lists of values.
- That a good condition is accepted and a bad one refused, and the line and column of a mistake.
  The proof about overflow would allow refusing too much, so tests try both sides of that limit.
- That `Variable.words` and the like keep the values that they're given, that good declarations
  are accepted, up to the limit on cases, and which names are allowed.
- All printed text. `assumption()` and `promise()` are read back in drawn spaces of up to 1,500
  cases, and for one contract of ten million. The text of a limited contract is read without the
  other variables.

Where a call isn't proved free of panics, as in printing, its indexes and arithmetic are checked at
run time. Printing isn't proved to end.
