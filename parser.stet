// Reads a condition from text. From the loosest binding to the tightest, its operators are
// `implies`, `or`, `and`, `not`, the comparisons, `+` and `-`, `*`, and a minus sign.

import scan
import ./conditions { Condition, Quantity, Relation, Word }
import ./spaces { Axis, Space, name_bytes }

// Says what's wrong with the text of a condition, and where. Lines and columns count from 1.
pub data InvalidCondition { condition: Text, problem: Text, line: Int, column: Int }

InvalidCondition is Shown {
  fn text(self) -> Text {
    "{@problem}, at line {@line}, column {@column} of '{@condition}'"
  }
}

// However a condition is written, and whatever its variables are, it's in proportion to its text.
const max_parts_per_byte = 4

const range_hint = "write a range like '1 <= x <= 5'"

// A piece of the text, with the offset where it starts.
data Operand { start: Size, meaning: Meaning }
type Meaning = truth(Condition) | number(Quantity) | word(Word)

fn Operand.is_plain_number(self) -> Bool {
  @meaning is :number(quantity) and not quantity.has_variable()
}

// A quantity isn't checked for overflow until it's compared.
spec fn Meaning.is_safe(self, axes: [Axis]) -> Bool {
  match self {
    :truth(condition) => condition.is_safe(axes)
    :number(quantity) => quantity.has_only_numbers(axes)
    :word(word) => word.is_safe(axes)
  }
}

// Says whether this is in proportion to so many bytes of text. A number or a word gets half the
// allowance, since the middle of a chain is kept twice.
spec fn Meaning.fits_in(self, bytes: Int) -> Bool {
  (if self is :truth(_) { 1 } else { 2 }) * @size() <= max_parts_per_byte * bytes
}

spec fn Meaning.size(self) -> Int {
  match self {
    :truth(condition) => condition.size()
    :number(quantity) => quantity.size()
    :word(_) => 1
  }
}

type Parser { input: scan.Scanner, axes: [Axis] }

spec fn Parser.bytes_since(self, earlier: Parser) -> Int {
  earlier.input.remaining() - @input.remaining()
}

internal fn parse(space: Space, text: Str) -> Condition fails InvalidCondition {
  claim terminates
  claim never panics except ["deep recursion"]
  claim if succeeds { result.is_safe(space.axes) }
  claim if succeeds { result.size() <= max_parts_per_byte * text.size }

  var parser = Parser { input: scan.new(text), axes: space.axes }
  whole = parser.implication() catch TooDeep(_) {
    fail parser.error(parser.token_start(), "the parentheses are nested too deeply")
  }

  if parser.input.skip_to_token() is not none {
    fail parser.error(parser.token_start(), "expected an operator or the end")
  }

  parser.as_condition(whole)
}

// `a implies b implies c` means `a implies (b implies c)`, which is `not a or not b or c`.
fn Parser.implication(edit self) -> Operand {
  claim if succeeds { result.meaning.is_safe(@axes) }
  claim if succeeds { result.meaning.fits_in(@bytes_since(old self)) }
  claim @input.remaining() <= old @input.remaining()

  max_depth 200  // Without a limit, deep parentheses would overflow the stack.

  start = @token_start()
  var last = @disjunction(), parts = List<Condition>()
  while @eat_keyword("implies") {
    parts.push(:negation(@as_condition(last)))
    last = @disjunction()
  }

  if parts.is_empty() { return last }
  parts.push(@as_condition(last))
  Operand { start, meaning: :truth(:any_of(parts)) }
}

fn Parser.disjunction(edit self) -> Operand {
  claim if succeeds { result.meaning.is_safe(@axes) }
  claim if succeeds { result.meaning.fits_in(@bytes_since(old self)) }
  claim @input.remaining() <= old @input.remaining()

  first = @conjunction()
  if not @eat_keyword("or") { return first }
  var parts: List<Condition> = [@as_condition(first)]
  loop {
    next = @conjunction()
    parts.push(@as_condition(next))
    if not @eat_keyword("or") {
      return Operand { start: first.start, meaning: :truth(:any_of(parts)) }
    }
  }
}

fn Parser.conjunction(edit self) -> Operand {
  claim if succeeds { result.meaning.is_safe(@axes) }
  claim if succeeds { result.meaning.fits_in(@bytes_since(old self)) }
  claim @input.remaining() <= old @input.remaining()

  first = @negation()
  if not @eat_keyword("and") { return first }
  var parts: List<Condition> = [@as_condition(first)]
  loop {
    next = @negation()
    parts.push(@as_condition(next))
    if not @eat_keyword("and") {
      return Operand { start: first.start, meaning: :truth(:all_of(parts)) }
    }
  }
}

fn Parser.negation(edit self) -> Operand {
  claim if succeeds { result.meaning.is_safe(@axes) }
  claim if succeeds { result.meaning.fits_in(@bytes_since(old self)) }
  claim @input.remaining() <= old @input.remaining()

  start = @token_start()
  if not @eat_keyword("not") { return @comparison() }
  var is_negated = true
  while @eat_keyword("not") { is_negated = not is_negated }
  operand = @comparison()
  inner = @as_condition(operand)
  Operand { start, meaning: :truth(if is_negated { :negation(inner) } else { inner }) }
}

// Comparisons chain, so `a <= b < c` means `a <= b and b < c`.
fn Parser.comparison(edit self) -> Operand {
  claim if succeeds { result.meaning.is_safe(@axes) }
  claim if succeeds { result.meaning.fits_in(@bytes_since(old self)) }
  claim @input.remaining() <= old @input.remaining()

  var left = @sum(), links = List<Condition>()

  // A link between two plain numbers is fine by itself, as in `1 < 2`, and is only a mistake in a
  // longer chain. So it's held back until the chain ends, and any other mistake there comes first.
  var plain_link_start: Size? = none
  start = left.start
  if @eat_keyword("in") { return Operand { start, meaning: :truth(@membership(left)) } }
  while @eat_relation() is some(relation) {
    // A number or a word may yet go into one more link.
    invariant if links.is_empty() {
      left.meaning.fits_in(@bytes_since(old self))
    } else {
      spare = if left.meaning is :truth(_) { 0 } else { left.meaning.size() }
      1 + links.sum(link => link.size()) + spare <= max_parts_per_byte * @bytes_since(old self)
    }

    // Languages disagree on what `a == b == c` means for conditions.
    if not links.is_empty() and left.meaning is :truth(_) {
      fail @error(left.start, "comparisons of conditions don't chain")
    }

    right = @sum()
    links.push(@relate(left, relation, right))
    if plain_link_start is none and left.is_plain_number() and right.is_plain_number() {
      plain_link_start = left.start
    }

    left = right
  }

  // `x >= 9 <= 12` looks like a range, but would put no upper bound on x.
  if links.size >= 2 and plain_link_start is some(offset) {
    fail @error(offset, "a chain can't compare two plain numbers; {range_hint}")
  }

  if links.is_empty() { left } else { Operand { start, meaning: :truth(:all_of(links)) } }
}

fn Parser.eat_relation(edit self) -> Relation? {
  claim @bytes_since(old self) >= if result is none { 0 } else { 1 }

  for relation in Relation.all {
    if @input.eat_token(relation.symbol) { return relation }
  }

  none
}

// Reads the `[a, b]` of `x in [a, b]`.
fn Parser.membership(edit self, subject: Operand) -> Condition {
  proved require subject.meaning.is_safe(@axes)

  match subject.meaning {
    :truth(_) => fail @error(subject.start, "a condition can't come before 'in'")
    :number(_) => {
      quantity = @as_bounded_quantity(subject)
      var members = List<Quantity>()
      while @next_member(is_first: members.is_empty()) is some(member) {
        members.push(@as_bounded_quantity(member))
      }

      :among(quantity, members)
    }
    :word(_) => {
      var options = List<Condition>()
      while @next_member(is_first: options.is_empty()) is some(member) {
        options.push(@equality(subject, member))
      }

      :any_of(options)
    }
  }
}

// Reads a list's next member, and the `[` or `,` before it. Returns none after the closing `]`.
fn Parser.next_member(edit self, is_first: Bool) -> Operand? {
  if is_first { @expect_token("[") }
  if @input.eat_token("]") { return none }
  if not is_first and not @input.eat_token(",") {
    fail @error(@token_start(), "expected ',' or ']'")
  }

  // `[0-3]` looks like a range, but would list only -3.
  member = @sum()
  if member.is_plain_number()
      and member.meaning is :number(quantity)
      and quantity.has_arithmetic() {
    fail @error(member.start, "a list can't have arithmetic on plain numbers; {range_hint}")
  }

  member
}

fn Parser.relate(self, left: Operand, relation: Relation, right: Operand) -> Condition {
  proved require left.meaning.is_safe(@axes), right.meaning.is_safe(@axes)
  claim if succeeds {
    result.size() <= 2 + left.meaning.size() + right.meaning.size()
  }

  claim if succeeds { (left.meaning is :truth(_)) == (right.meaning is :truth(_)) }

  if left.meaning is not :number(_) {
    if relation == :equal { return @equality(left, right) }
    if relation == :unequal { return :negation(@equality(left, right)) }
  }

  :compare(@as_bounded_quantity(left), relation, @as_bounded_quantity(right))
}

fn Parser.equality(self, left: Operand, right: Operand) -> Condition {
  proved require left.meaning.is_safe(@axes), right.meaning.is_safe(@axes)

  match (left.meaning, right.meaning) {
    (:truth(a), :truth(b)) => :same(a, b)
    (:word(a), :word(b)) => {
      // A word of some other variable is almost surely a slip, and would silently never match.
      if not a.can_equal(b, @axes) {
        fail @error(right.start, "the two sides have no word in common")
      }

      :same_word(a, b)
    }
    else => fail @error(right.start, "the two sides are different kinds of value")
  }
}

fn Parser.sum(edit self) -> Operand {
  claim if succeeds { result.meaning.is_safe(@axes) }
  claim if succeeds { result.meaning.fits_in(@bytes_since(old self)) }
  claim @input.remaining() <= old @input.remaining()

  first = @product()
  var terms = List<Quantity>()
  loop {
    is_minus = @input.eat_token("-")
    if not is_minus and not @input.eat_token("+") { break }
    if terms.is_empty() { terms.push(@as_quantity(first)) }
    next = @product()
    term = @as_quantity(next)
    terms.push(if is_minus { :negative(term) } else { term })
  }

  if terms.is_empty() {
    first
  } else {
    Operand { start: first.start, meaning: :number(:sum(terms)) }
  }
}

fn Parser.product(edit self) -> Operand {
  claim if succeeds { result.meaning.is_safe(@axes) }
  claim if succeeds { result.meaning.fits_in(@bytes_since(old self)) }
  claim @input.remaining() <= old @input.remaining()

  first = @signed()
  if not @input.eat_token("*") { return first }
  var factors: List<Quantity> = [@as_quantity(first)]
  loop {
    next = @signed()
    factors.push(@as_quantity(next))
    if not @input.eat_token("*") {
      return Operand { start: first.start, meaning: :number(:product(factors)) }
    }
  }
}

fn Parser.signed(edit self) -> Operand {
  claim if succeeds { result.meaning.is_safe(@axes) }
  claim if succeeds { result.meaning.fits_in(@bytes_since(old self)) }
  claim @input.remaining() <= old @input.remaining()

  start = @token_start()
  if not @input.eat_token("-") { return @atom() }
  operand = @atom()
  Operand { start, meaning: :number(:negative(@as_quantity(operand))) }
}

fn Parser.atom(edit self) -> Operand {
  claim if succeeds { result.meaning.is_safe(@axes) }
  claim if succeeds { result.meaning.fits_in(@bytes_since(old self)) }
  claim @input.remaining() <= old @input.remaining()

  start = @token_start()
  if @input.eat_token("(") {
    inner = @implication()
    @expect_token(")")
    return Operand { start, meaning: inner.meaning }
  }

  name = @input.eat_word(name_bytes)
  if name.is_empty() { fail @error(start, "expected a variable or a value") }
  if name.bytes.all(byte => byte.is_digit()) {
    number = name.to_u64() else fail @error(start, "this number doesn't fit in 64 bits")
    return Operand { start, meaning: :number(:constant(number)) }
  }

  meaning = meaning_of(@axes, name) else fail @error(start, "'{name}' isn't a variable or a value")
  Operand { start, meaning }
}

fn meaning_of(axes: [Axis], name: Str) -> Meaning? {
  if name == "true" or name == "false" { return :truth(:constant(name == "true")) }
  if axes.any(axis => axis.domain is :words(words) and words.has(name)) {
    return :word(:constant(name))
  }

  variable = try axes.find_where(axis => axis.name == name)
  match axes[variable].domain {
    :flag => :truth(:flag(variable))
    :words(_) => :word(:variable(variable))
    :range(_, _) | :numbers(_) => :number(:variable(variable))
  }
}

fn Parser.as_condition(self, operand: Operand) -> Condition {
  :truth(condition) = operand.meaning else fail @error(operand.start, "expected a condition")
  condition
}

fn Parser.as_quantity(self, operand: Operand) -> Quantity {
  :number(quantity) = operand.meaning else fail @error(operand.start, "expected a number")
  quantity
}

fn Parser.as_bounded_quantity(self, operand: Operand) -> Quantity {
  proved require operand.meaning.is_safe(@axes)

  quantity = @as_quantity(operand)
  if quantity.bound(@axes) is none { fail @error(operand.start, "this could overflow 128 bits") }
  quantity
}

fn Parser.token_start(self) -> Size {
  var ahead = copy @input
  _ = ahead.skip_to_token()
  ahead.offset()
}

fn Parser.eat_keyword(edit self, keyword: Str) -> Bool { @input.eat_keyword(keyword, name_bytes) }

fn Parser.expect_token(edit self, token: Str) {
  if not @input.eat_token(token) { fail @error(@token_start(), "expected '{token}'") }
}

fn Parser.error(self, offset: Size, problem: Str) -> InvalidCondition {
  position = scan.position(@input.text, offset)
  InvalidCondition { condition: @input.text, problem, line: position.line, column: position.column }
}
