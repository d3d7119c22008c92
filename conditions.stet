// Conditions on a space's variables, and what they mean in each case.

import ./spaces { Axis }

// Variables are referred to by their place among a space's axes.
internal type Condition =
  | constant(Bool)
  | flag(Size)
  | negation(Condition)
  | all_of(List<Condition>)
  | any_of(List<Condition>)
  | same(Condition, Condition)
  | compare(Quantity, Relation, Quantity)
  | among(Quantity, List<Quantity>)
  | same_word(Word, Word)

internal type Quantity =
  | constant(u64)
  | variable(Size)
  | negative(Quantity)
  | sum(List<Quantity>)
  | product(List<Quantity>)

internal type Word = constant(Text) | variable(Size)

// A symbol comes before any other that it starts with, since the parser takes the first that fits.
internal table Relation | symbol: Str {
  equal                 | "=="
  unequal               | "!="
  at_most               | "<="
  at_least              | ">="
  below                 | "<"
  above                 | ">"
}

// Counts the parts of a condition. Each takes a little memory, and a little work in each case.
internal spec fn Condition.size(self) -> Int {
  claim result >= 1

  1 + match self {
    :constant(_) | :flag(_) | :same_word(_, _) => 0
    :negation(inner) => inner.size()
    :all_of(parts) | :any_of(parts) => parts.sum(part => part.size())
    :same(left, right) => left.size() + right.size()
    :compare(left, _, right) => left.size() + right.size()
    :among(subject, members) => subject.size() + members.sum(member => member.size())
  }
}

internal spec fn Quantity.size(self) -> Int {
  claim result >= 1

  1 + match self {
    :constant(_) | :variable(_) => 0
    :negative(inner) => inner.size()
    :sum(parts) | :product(parts) => parts.sum(part => part.size())
  }
}

// Says whether the condition can be worked out in every case, with no overflow.
internal spec fn Condition.is_safe(self, axes: [Axis]) -> Bool {
  match self {
    :constant(_) => true
    :flag(variable) => variable < axes.size and axes[variable].domain is :flag
    :negation(inner) => inner.is_safe(axes)
    :all_of(parts) | :any_of(parts) => every part in parts { part.is_safe(axes) }
    :same(left, right) => left.is_safe(axes) and right.is_safe(axes)
    :compare(left, _, right) => every case: Size {
      left.fits(axes, case) and right.fits(axes, case)
    }
    :among(subject, members) => every case: Size {
      subject.fits(axes, case) and every member in members { member.fits(axes, case) }
    }
    :same_word(left, right) => left.is_safe(axes) and right.is_safe(axes)
  }
}

internal fn Condition.holds(self, axes: [Axis], case: Size) -> Bool {
  proved require @is_safe(axes)
  claim never panics except ["deep recursion"]

  match self {
    :constant(truth) => truth
    :flag(variable) => axes[variable].position_in(case) == 1
    :negation(inner) => not inner.holds(axes, case)
    :all_of(parts) => parts.all(part => part.holds(axes, case))
    :any_of(parts) => parts.any(part => part.holds(axes, case))
    :same(left, right) => left.holds(axes, case) == right.holds(axes, case)
    :compare(left, relation, right) =>
      relation.holds(left.value(axes, case), right.value(axes, case))
    :among(subject, members) => {
      value = subject.value(axes, case)
      members.any(member => member.value(axes, case) == value)
    }
    :same_word(left, right) => left.spelling(axes, case) == right.spelling(axes, case)
  }
}

fn Relation.holds(self, left: i128, right: i128) -> Bool {
  match self {
    :equal => left == right
    :unequal => left != right
    :at_most => left <= right
    :at_least => left >= right
    :below => left < right
    :above => left > right
  }
}

internal spec fn Word.is_safe(self, axes: [Axis]) -> Bool {
  match self {
    :constant(_) => true
    :variable(variable) => variable < axes.size and axes[variable].domain is :words(_)
  }
}

fn Word.spelling(self, axes: [Axis], case: Size) -> Str {
  match self {
    :constant(word) => word
    :variable(variable) => words_of(axes[variable])[axes[variable].position_in(case)]
  }
}

// Says whether the two have a word in common.
internal fn Word.can_equal(self, other: Word, axes: [Axis]) -> Bool {
  match self {
    :constant(word) => other.can_be(word, axes)
    :variable(variable) => words_of(axes[variable]).any(word => other.can_be(word, axes))
  }
}

fn Word.can_be(self, word: Str, axes: [Axis]) -> Bool {
  match self {
    :constant(own) => own == word
    :variable(variable) => words_of(axes[variable]).has(word)
  }
}

fn words_of(axis: Axis) -> [Text] {
  :words(words) = axis.domain else panic("the parser checks kinds")
  words
}

// A quantity's value in the arithmetic of school, where numbers have no limit.
internal spec fn Quantity.exact(self, axes: [Axis], case: Size) -> Int {
  match self {
    :constant(number) => number
    :variable(variable) => number_in(axes, variable, case) else 0
    :negative(inner) => -inner.exact(axes, case)
    :sum(terms) => terms.map(term => term.exact(axes, case)).sum()
    :product(factors) => product_of(factors.map(factor => factor.exact(axes, case)))
  }
}

spec fn number_in(axes: [Axis], variable: Size, case: Size) -> Int? {
  axis = try axes.get(variable)
  match axis.domain {
    :range(low, _) => low + axis.position_in(case)
    :numbers(numbers) => numbers.get(axis.position_in(case))
    :flag | :words(_) => none
  }
}

spec fn product_of(numbers: [Int]) -> Int {
  last = numbers.last() else return 1
  product_of(numbers[..numbers.size - 1]) * last
}

spec fn is_within(number: Int, limit: Int) -> Bool { -limit <= number <= limit }

// Says whether each variable is a number, and each step in working out the quantity fits in an
// i128.
internal spec fn Quantity.fits(self, axes: [Axis], case: Size) -> Bool {
  match self {
    :constant(_) => true
    :variable(variable) => number_in(axes, variable, case) is not none
    :negative(inner) =>
      inner.fits(axes, case) and is_within(inner.exact(axes, case), i128.max_value())
    :sum(terms) => {
      values = terms.map(term => term.exact(axes, case))
      (every term in terms { term.fits(axes, case) })
        and every count in 0..=terms.size { is_within(values[..count].sum(), i128.max_value()) }
    }
    :product(factors) => {
      values = factors.map(factor => factor.exact(axes, case))
      (every factor in factors { factor.fits(axes, case) }) and every count in 0..=factors.size {
        is_within(product_of(values[..count]), i128.max_value())
      }
    }
  }
}

fn Quantity.value(self, axes: [Axis], case: Size) -> i128 {
  proved require @fits(axes, case)
  claim never panics except ["deep recursion"]
  claim result == @exact(axes, case)

  match self {
    :constant(number) => number
    :variable(variable) => {
      :number(number) = axes[variable].value_in(case) else panic("the parser checks kinds")
      number
    }
    :negative(inner) => -inner.value(axes, case)
    :sum(terms) => terms.sum(term => term.value(axes, case))
    :product(factors) => {
      var product: i128 = 1
      spec values = factors.map(factor => factor.exact(axes, case))
      for at, factor in factors {
        invariant product == product_of(values[..at])

        prove product_of(values[..at + 1]) == product * values[at]
        product *= factor.value(axes, case)
      }

      product
    }
  }
}

internal fn Quantity.has_variable(self) -> Bool {
  match self {
    :constant(_) => false
    :variable(_) => true
    :negative(inner) => inner.has_variable()
    :sum(parts) | :product(parts) => parts.any(part => part.has_variable())
  }
}

// Says whether the quantity adds, subtracts or multiplies. A minus sign alone doesn't count.
internal fn Quantity.has_arithmetic(self) -> Bool {
  match self {
    :constant(_) | :variable(_) => false
    :negative(inner) => inner.has_arithmetic()
    :sum(_) | :product(_) => true
  }
}

internal spec fn Quantity.has_only_numbers(self, axes: [Axis]) -> Bool {
  match self {
    :constant(_) => true
    :variable(variable) =>
      variable < axes.size and axes[variable].domain is :range(_, _) | :numbers(_)
    :negative(inner) => inner.has_only_numbers(axes)
    :sum(parts) | :product(parts) => every part in parts { part.has_only_numbers(axes) }
  }
}

// Returns a limit on the magnitude of a quantity and of each step in working it out, in any case.
// Returns none if that doesn't fit in an i128.
internal fn Quantity.bound(self, axes: [Axis]) -> i128? {
  proved require @has_only_numbers(axes)
  claim if result is some(limit) {
    limit >= 0 and every case: Size { @fits(axes, case) and is_within(@exact(axes, case), limit) }
  }

  match self {
    :constant(number) => i128(number)
    :variable(variable) => match axes[variable].domain {
      :range(low, high) => max(i128(low).abs(), i128(high).abs())
      :numbers(numbers) => numbers.map(number => i128(number).abs()).max()
      :flag | :words(_) => panic("the parser checks kinds")
    }
    :negative(inner) => inner.bound(axes)
    :sum(terms) => {
      var bound: i128 = 0
      for at, term in terms {
        invariant every case: Size {
          values = terms.map(each => each.exact(axes, case))
          (every done in 0..at { terms[done].fits(axes, case) })
            and every count in 0..=at { is_within(values[..count].sum(), bound) }
        }

        bound = try bound.checked_add(try term.bound(axes))
      }

      bound
    }
    :product(factors) => {
      var bound: i128 = 1
      for at, factor in factors {
        invariant every case: Size {
          values = factors.map(each => each.exact(axes, case))
          is_within(product_of(values[..at]), bound)
            and (every done in 0..at { factors[done].fits(axes, case) })
            and every count in 0..=at { is_within(product_of(values[..count]), i128.max_value()) }
        }

        bound = try bound.checked_mul(try factor.bound(axes))
      }

      bound
    }
  }
}
