// Checks that a contract means what its conditions say. Each condition is drawn as a tree, which is
// both spelled out for the package to read and worked out here on plain values. This follows
// README.md's table of operators, and must share no code with the package.

import contracts { Case, Contract, InvalidCondition, Space, Variable, Verdict }
import random { Rng }

// The two variables share four words, each at a different place in the two lists.
const modes: List<Text> = ["idle", "run", "stop", "park", "hold"]
const next_modes: List<Text> = ["park", "hold", "run", "stop"]
const ys: List<Int> = [5, -1, 2]

fn plant() -> Space {
  Space([
    Variable.range("x", -2, 1),
    Variable.words("mode", modes.map(word => word[..])),
    Variable.flag("note"),
    Variable.numbers("y", ys),
    Variable.words("next", next_modes.map(word => word[..])),
    Variable.flag("Is_on2"),
  ])
}

data Row { x: Int, mode: Text, note: Bool, y: Int, next: Text, is_on: Bool }

fn rows() -> List<Row> {
  var all = List<Row>()
  for x in -2..=1 {
    for y in ys {
      for mode in modes {
        for next in next_modes {
          for (note, is_on) in [(false, false), (false, true), (true, false), (true, true)] {
            all.push(Row { x, mode, note, y, next, is_on })
          }
        }
      }
    }
  }

  all
}

fn Row.case_in(self, space: Space) -> Case {
  space.case_of([:number(@x), :word(@mode), :flag(@note), :number(@y), :word(@next), :flag(@is_on)])
    else panic("these values were declared")
}

type Amount =
  | literal(Int)
  | x
  | y
  | negative(Amount)
  | plus(Amount, Amount)
  | minus(Amount, Amount)
  | times(Amount, Amount)

type Word = mode | next | literal(Text)

// A chain is a first operand and some links. A link is an operator and the operand that follows it.
type Formula =
  | literal(Bool)
  | note
  | is_on
  | amount_chain(Amount, List<(Text, Amount)>)
  | word_chain(Word, List<(Text, Word)>)
  | amount_in(Amount, List<Amount>)
  | word_in(Word, List<Word>)
  | negated(Formula)
  | joined(Formula, Text, Formula)

fn Row.amount(self, amount: Amount) -> Int {
  match amount {
    :literal(number) => number
    :x => @x
    :y => @y
    :negative(inner) => -@amount(inner)
    :plus(a, b) => @amount(a) + @amount(b)
    :minus(a, b) => @amount(a) - @amount(b)
    :times(a, b) => @amount(a) * @amount(b)
  }
}

fn Row.word(self, word: Word) -> Text {
  match word {
    :mode => @mode
    :next => @next
    :literal(text) => text
  }
}

fn compares(left: Int, operator: Str, right: Int) -> Bool {
  if left < right { return operator is "<" | "<=" | "!=" }
  if left > right { return operator is ">" | ">=" | "!=" }
  operator is "==" | "<=" | ">="
}

fn Row.meets(self, formula: Formula) -> Bool {
  match formula {
    :literal(truth) => truth
    :note => @note
    :is_on => @is_on
    :amount_chain(first, links) => {
      var left = @amount(first)
      for (operator, amount) in links {
        if not compares(left, operator, @amount(amount)) { return false }
        left = @amount(amount)
      }

      true
    }
    :word_chain(first, links) => {
      var left = @word(first)
      for (operator, word) in links {
        if (left == @word(word)) != (operator == "==") { return false }
        left = @word(word)
      }

      true
    }
    :amount_in(subject, members) => members.map(member => @amount(member)).has(@amount(subject))
    :word_in(subject, members) => members.map(member => @word(member)).has(@word(subject))
    :negated(inner) => not @meets(inner)
    :joined(a, operator, b) => match operator {
      "implies" => not @meets(a) or @meets(b)
      "or" => @meets(a) or @meets(b)
      "and" => @meets(a) and @meets(b)
      "==" => @meets(a) == @meets(b)
      "!=" => @meets(a) != @meets(b)
      else => panic("no such operator")
    }
  }
}

// How tightly an operator binds, from the loosest to the tightest.
type Level = implication | either | both | negation | comparison | sum | product | sign | atom

// Parentheses are only written where they're needed, so that the package has to get the order of
// the operators right.
fn within_level(place: Level, level: Level, text: Str) -> Text {
  if Int(level) < Int(place) { "({text})" } else { text }
}

fn Amount.spelled(self, place: Level) -> Text {
  match self {
    :literal(number) => "{number}"
    :x => "x"
    :y => "y"
    :negative(inner) => within_level(place, :sign, "-{inner.spelled(:atom)}")
    :plus(a, b) => within_level(place, :sum, "{a.spelled(:sum)} + {b.spelled(:product)}")
    :minus(a, b) => within_level(place, :sum, "{a.spelled(:sum)} - {b.spelled(:product)}")
    :times(a, b) => within_level(place, :product, "{a.spelled(:product)} * {b.spelled(:sign)}")
  }
}

fn Word.spelled(self) -> Text {
  match self {
    :mode => "mode"
    :next => "next"
    :literal(text) => text
  }
}

fn Formula.spelled(self, place: Level = :implication) -> Text {
  (level, text): (Level, Text) = match self {
    :literal(truth) => (:atom, "{truth}")
    :note => (:atom, "note")
    :is_on => (:atom, "Is_on2")
    :amount_chain(first, links) => {
      rest = links.map(((operator, amount)) => " {operator} {amount.spelled(:sum)}")
      (:comparison, first.spelled(:sum) + rest.join(""))
    }
    :word_chain(first, links) => {
      rest = links.map(((operator, word)) => " {operator} {word.spelled()}")
      (:comparison, first.spelled() + rest.join(""))
    }
    :amount_in(subject, members) => {
      list = members.map(member => member.spelled(:sum)).join(", ")
      (:comparison, "{subject.spelled(:sum)} in [{list}]")
    }
    :word_in(subject, members) => {
      list = members.map(member => member.spelled()).join(", ")
      (:comparison, "{subject.spelled()} in [{list}]")
    }
    :negated(inner) => (:negation, "not {inner.spelled(:negation)}")
    :joined(a, operator, b) => match operator {
      "implies" => (:implication, "{a.spelled(:either)} implies {b.spelled(:implication)}")
      "or" => (:either, "{a.spelled(:either)} or {b.spelled(:either)}")
      "and" => (:both, "{a.spelled(:both)} and {b.spelled(:both)}")
      else => (:comparison, "{a.spelled(:atom)} {operator} {b.spelled(:atom)}")
    }
  }

  within_level(place, level, text)
}

// Returns the column at which a comparison has to be refused as a badly written range, if it does.
// This goes by how each number is spelled, since only x and y are letters there.
fn Formula.bad_range_column(self) -> Int? {
  match self {
    :amount_in(subject, members) => {
      var before = "{subject.spelled(:sum)} in ["
      for member in members {
        text = member.spelled(:sum)
        if is_plain(text) and [" + ", " - ", " * "].any(operator => text.contains(operator)) {
          return before.size + 1
        }

        before.add("{text}, ")
      }
    }
    :amount_chain(first, links) if links.size >= 2 => {
      var before = "", left = first.spelled(:sum)
      for (operator, amount) in links {
        right = amount.spelled(:sum)
        if is_plain(left) and is_plain(right) { return before.size + 1 }
        before.add("{left} {operator} ")
        left = right
      }
    }
    else => {}
  }

  none
}

fn is_plain(amount: Str) -> Bool { not amount.has('x') and not amount.has('y') }

fn one_of(edit rng: Rng, choices: [Str]) -> Text { choices[rng.below(choices.size)] }

// An operator is drawn as a run of up to five operands, since those would seldom come by chance.
// With a depth of two, that's at most 5 to the power of 25, which fits in an Int.
fn draw_amount(edit rng: Rng, depth: Int) -> Amount {
  match rng.below(if depth == 0 { 3 } else { 6 }) {
    0 => :literal(rng.below(4))
    1 => :x
    2 => :y
    3 => :negative(draw_amount(edit rng, depth - 1))
    else => {
      is_product = rng.chance(0.5)
      var run = draw_amount(edit rng, depth - 1)
      for _ in 0..rng.between(1, 4) {
        next = draw_amount(edit rng, depth - 1)
        run = if is_product {
          :times(run, next)
        } else if rng.chance(0.5) {
          :plus(run, next)
        } else {
          :minus(run, next)
        }
      }

      run
    }
  }
}

// Draws a word that can be compared with `other`, since sides with no word in common are refused.
fn draw_word(edit rng: Rng, other: Word) -> Word {
  match other {
    :literal(text) => if text == "idle" or rng.chance(0.5) { :mode } else { :next }
    :mode => if rng.chance(0.4) { :next } else { :literal(modes[rng.below(modes.size)]) }
    :next => if rng.chance(0.4) { :mode } else { :literal(next_modes[rng.below(next_modes.size)]) }
  }
}

fn draw_comparison(edit rng: Rng) -> Formula {
  amount = draw_amount(edit rng, rng.below(3))
  word = draw_word(edit rng, if rng.chance(0.2) { :mode } else { :literal("run") })
  match rng.below(5) {
    0 | 1 => :amount_chain(amount, List.filled_by(rng.between(1, 4), _ => {
      (one_of(edit rng, ["==", "!=", "<", "<=", ">", ">="]), draw_amount(edit rng, rng.below(2)))
    }))
    2 => {
      var last = copy word
      :word_chain(word, List.filled_by(rng.between(1, 3), _ => {
        last = draw_word(edit rng, last)
        (one_of(edit rng, ["==", "!="]), last)
      }))
    }
    3 => :amount_in(amount, List.filled_by(rng.below(6), _ => draw_amount(edit rng, rng.below(2))))
    else => :word_in(word, List.filled_by(rng.below(5), _ => draw_word(edit rng, word)))
  }
}

fn draw_valid_comparison(edit rng: Rng) -> Formula {
  loop {
    comparison = draw_comparison(edit rng)
    if comparison.bad_range_column() is none { return comparison }
  }
}

fn draw_formula(edit rng: Rng, depth: Int) -> Formula {
  match rng.below(if depth == 0 { 10 } else { 30 }) {
    0 => :literal(rng.chance(0.5))
    1 => :note
    2 => :is_on
    3..=9 => draw_valid_comparison(edit rng)
    10..=13 => :negated(draw_formula(edit rng, depth - 1))
    else => {
      operator = one_of(edit rng, ["implies", "implies", "or", "or", "and", "and", "==", "!="])
      var run = draw_formula(edit rng, depth - 1)
      for _ in 0..rng.between(1, 4) {
        run = :joined(draw_formula(edit rng, depth - 1), operator, run)
      }

      run
    }
  }
}

// Describes the first case on which the package and the trees disagree.
fn disagreement(assume: Formula, promise: Formula) -> Text? {
  space = plant()
  contract = Contract(space, assume.spelled(), promise.spelled())
  for row in rows() {
    expected: Verdict = if not row.meets(assume) {
      :not_assumed
    } else if row.meets(promise) {
      :kept
    } else {
      :broken
    }

    if contract.verdict(row.case_in(space)) != expected {
      return "assume {assume.spelled()}; promise {promise.spelled()} should be {expected} at {row}"
    }
  }

  none
}

test "a drawn comparison means what it says" (seed: u64) {
  var rng = random.new(seed)
  expect disagreement(:literal(true), draw_valid_comparison(edit rng)) == none
}

test "a drawn comparison is refused exactly when it's a badly written range" (seed: u64) {
  var rng = random.new(seed)
  comparison = draw_comparison(edit rng)
  (before, after) =
    [("", ""), ("note and\n", ""), ("true or\n", " or note"), ("not (\n", ")")][rng.below(4)]
  text = "{before}{comparison.spelled()}{after}"
  if comparison.bad_range_column() is some(column) {
    line = before.count("\n") + 1
    expect Contract(plant(), text, "true") fails InvalidCondition { line, column, .. }
  } else {
    expect Contract(plant(), text, "true") succeeds
  }
}

test "a contract of drawn conditions means what they say" (seed: u64) {
  var rng = random.new(seed)
  expect disagreement(draw_formula(edit rng, 1), draw_formula(edit rng, 3)) == none
}
