// The variables that contracts speak of, and the cases that they give rise to. A case gives every
// variable one value. The cases are numbered, so that a contract can be a table with a row for
// each.

part proofs/spaces

// A contract takes a byte for each case, so without a limit one wide range could fill the memory.
pub const default_max_cases = 100_000_000

// These have a meaning in conditions, so nothing can be named after them.
const keywords: List<Text> = ["and", "or", "not", "implies", "in", "true", "false"]

internal const name_bytes = ascii_set_where(c => c is 'a'..='z' | 'A'..='Z' | '0'..='9' | '_')

pub type Value = flag(Bool) | number(Int) | word(Text)

Value is Shown {
  fn text(self) -> Text {
    match self {
      :flag(is_set) => "{is_set}"
      :number(number) => "{number}"
      :word(word) => word
    }
  }
}

// The values that a variable can have. A range includes both of its ends.
pub type Domain = flag | range(Int, Int) | numbers(List<Int>) | words(List<Text>)

pub data Variable { name: Text, domain: Domain }

pub fn Variable.flag(name: Str) -> Variable { Variable { name, domain: :flag } }

pub fn Variable.range(name: Str, low: Int, high: Int) -> Variable {
  Variable { name, domain: :range(low, high) }
}

pub fn Variable.numbers(name: Str, numbers: [Int]) -> Variable {
  Variable { name, domain: :numbers(copy numbers) }
}

pub fn Variable.words(name: Str, words: [Str]) -> Variable {
  Variable { name, domain: :words(words.map(word => copy word)) }
}

// This is an i128 because a range can have more values than an Int can count.
fn Domain.size(self) -> i128 {
  match self {
    :flag => 2
    :range(low, high) => max(i128(high) - low + 1, 0)
    :numbers(numbers) => numbers.size
    :words(words) => words.size
  }
}

internal fn Domain.value_at(self, position: Size) -> Value {
  require position < @size()

  match self {
    :flag => :flag(position == 1)
    :range(low, _) => :number(low + position)
    :numbers(numbers) => :number(numbers[position])
    :words(words) => :word(words[position])
  }
}

// Says whether a value is one of these. Only claims use it.
pub spec fn Domain.has(self, value: Value) -> Bool {
  match self {
    :flag => value is :flag(_)
    :range(low, high) => value is :number(number) and low <= number <= high
    :numbers(numbers) => value is :number(number) and numbers.has(number)
    :words(words) => value is :word(word) and words.has(word)
  }
}

// Says whether no value is listed twice.
pub spec fn Domain.has_no_repeats(self) -> Bool {
  match self {
    :flag | :range(_, _) => true
    :numbers(numbers) => numbers.all_distinct(number => number)
    :words(words) => words.all_distinct(word => word)
  }
}

// Says whether a variable has values, lists none twice, and can be written in a condition.
pub spec fn is_well_formed(name: Str, domain: Domain) -> Bool {
  is_name(name) and domain.size() >= 1 and domain.has_no_repeats() and match domain {
    :flag | :range(_, _) | :numbers(_) => true
    :words(words) => every word in words { is_name(word) }
  }
}

pub spec fn are_well_formed(variables: [Variable]) -> Bool {
  every variable in variables { is_well_formed(variable.name, variable.domain) }
}

// Says whether no variable's name is another's, or is a word.
pub spec fn have_clear_names(variables: [Variable]) -> Bool {
  variables.all_distinct(variable => variable.name) and every variable in variables {
    every other in variables { not other.domain.has(:word(variable.name)) }
  }
}

pub spec fn combinations(variables: [Variable]) -> Int {
  claim result >= 0

  last = variables.last() else return 1
  combinations(variables[..variables.size - 1]) * last.domain.size()
}

// A variable's part in the numbering of cases. Adding `stride` to a case's number moves this
// variable to its next value, as adding 100 does to a decimal number's third digit.
internal data Axis { name: Text, domain: Domain, size: Size, stride: Size }
  where size >= 1 and stride >= 1 and size == domain.size()

// Returns which of its values this variable has in a case.
internal fn Axis.position_in(self, case: Size) -> Size { case / @stride % @size }

// Returns the next case in which this variable moves to a position. It may be beyond the last case.
internal fn Axis.next_case_with(self, position: Size, after: Size) -> Int {
  proved require position < @size, position != @position_in(after)
  proved require @stride * @size <= Size.largest()
  claim never panics
  claim result > after and every case in after..result { case / @stride % @size != position }

  here = @position_in(after)
  steps = if here < position { position - here } else { position + @size - here }
  (after / @stride + steps) * @stride
}

fn Axis.position_of(self, value: Value) -> Size? {
  claim (result is not none) == @domain.has(value)
  claim if result is some(position) { position < @size and @domain.value_at(position) == value }

  match (@domain, value) {
    (:flag, :flag(is_set)) => if is_set { 1 } else { 0 }
    (:range(low, high), :number(number)) if low <= number <= high => number - low
    (:numbers(numbers), :number(number)) => numbers.find(number)
    (:words(words), :word(word)) => words.find(word)
    else => none
  }
}

pub type SpaceError =
  | bad_name(Text)
  | repeated_name(Text)
  | no_values(Text)
  | repeated_value(Text)
  | too_many_cases(Size)

SpaceError is Shown {
  fn text(self) -> Text {
    match self {
      :bad_name(name) => "'{name}' can't be written as a name in a condition"
      :repeated_name(name) => "'{name}' names a variable, and another variable or a word too"
      :no_values(name) => "'{name}' has no values"
      :repeated_value(name) => "'{name}' lists a value twice"
      :too_many_cases(limit) => "the variables have more than {limit} combinations (max_cases)"
    }
  }
}

// The variables of one part, or of a system.
pub type Space { internal readonly axes: List<Axis>, pub readonly case_count: Size }
  claim every at in 0..=@axes.size {
    stride_at(@axes, @case_count, at)
      == if at == 0 { 1 } else { @axes[at - 1].stride * @axes[at - 1].size }
  }
  claim every axis in @axes { is_well_formed(axis.name, axis.domain) }
  claim @axes.all_distinct(axis => axis.name)
  claim every axis in @axes {
    every other in @axes { not other.domain.has(:word(axis.name)) }
  }

Space is Equal

internal spec fn stride_at(axes: [Axis], case_count: Int, at: Int) -> Int {
  if 0 <= at < axes.size { axes[at].stride } else { case_count }
}

pub fn Space.new(variables: [Variable], max_cases: Size = default_max_cases) -> Space
    fails SpaceError {
  claim terminates
  claim never panics
  claim succeeds
    == (are_well_formed(variables)
      and have_clear_names(variables)
      and combinations(variables) <= max_cases)
  claim if are_well_formed(variables) { succeeds or fails :repeated_name(_) | :too_many_cases(_) }
  claim if succeeds {
    result.case_count <= max_cases and result.case_count == combinations(variables)
  }

  claim if succeeds { result.declared() == variables }

  check_variables(variables)

  var axes = List<Axis>(), case_count: Size = 1
  proof more_variables_give_more_cases(variables, 0)
  if case_count > max_cases { fail SpaceError.too_many_cases(max_cases) }
  for at, variable in variables {
    invariant case_count == combinations(variables[..at])

    proof more_variables_give_more_cases(variables, at + 1)
    size = variable.domain.size()
    if size == 0 { fail SpaceError.no_values(variable.name) }
    if size > max_cases / case_count { fail SpaceError.too_many_cases(max_cases) }
    axes.push(Axis {
      name: variable.name,
      domain: variable.domain,
      size: Size(size),
      stride: case_count,
    })

    case_count *= Size(size)
  }

  Space { axes, case_count }
}

pub spec fn Space.declared(self) -> [Variable] {
  @axes.map(axis => Variable { name: axis.name, domain: axis.domain })
}

// Returns the variables as they were declared, in order.
pub fn Space.variables(self) -> List<Variable> {
  claim never panics
  claim result == @declared()

  @axes.map(axis => Variable { name: axis.name, domain: axis.domain })
}

// Refuses whatever would make a condition unwritable, or give it two meanings.
fn check_variables(variables: [Variable]) {
  claim if succeeds { have_clear_names(variables) }
  claim if succeeds {
    every variable in variables {
      variable.domain.size() == 0 or is_well_formed(variable.name, variable.domain)
    }
  }

  claim if are_well_formed(variables) and fails { fails SpaceError.repeated_name(_) }
  claim if are_well_formed(variables) and have_clear_names(variables) { succeeds }

  var names = Set<Text>()
  for at, variable in variables {
    invariant every name: Text {
      names.has(name) == any done in 0..at { variables[done].name == name }
    }

    invariant variables[..at].all_distinct(each => each.name)
    invariant every done in 0..at { is_name(variables[done].name) }

    check_name(variable.name)
    if names.has(variable.name) { fail SpaceError.repeated_name(variable.name) }
    names.add(variable.name)
  }

  for at, variable in variables {
    invariant every done in 0..at {
      every other in variables { not variables[done].domain.has(:word(other.name)) }
    }

    match variable.domain {
      :flag | :range(_, _) => {}
      :numbers(numbers) => {
        if Set.of(numbers).size < numbers.size { fail SpaceError.repeated_value(variable.name) }
      }
      :words(words) => {
        if Set.of(words).size < words.size { fail SpaceError.repeated_value(variable.name) }
        for word in words {
          check_name(word)
          if names.has(word) { fail SpaceError.repeated_name(word) }
        }
      }
    }
  }
}

fn check_name(name: Str) {
  if not is_name(name) { fail SpaceError.bad_name(name) }
}

fn is_name(name: Str) -> Bool {
  name.get(0) is some(first)
    and not first.is_digit()
    and name.bytes.all(byte => name_bytes.has(byte))
    and not keywords.has(name)
}

// One value for each variable of a Space.
pub type Case { internal readonly space: Space, internal readonly number: Size }
  where number < space.case_count

Case is Equal

Case is Shown {
  fn text(self) -> Text { @text_without([]) }
}

internal fn Case.text_without(self, names: [Text]) -> Text {
  if @space.axes.is_empty() { return "the case with no variables" }
  values = @space.axes.filter_map(axis => {
    if names.has(axis.name) { none } else { "{axis.name} = {axis.value_in(@number)}" }
  })

  if values.is_empty() { "every case" } else { values.join(", ") }
}

internal fn Axis.value_in(self, case: Size) -> Value { @domain.value_at(@position_in(case)) }

internal fn Space.case_at(self, number: Size) -> Case {
  require number < @case_count

  Case { space: self, number }
}

// Returns the case with these values, which are in the order of the variables. Returns none unless
// there's one for each variable, and it's a value that the variable can have.
pub fn Space.case_of(self, values: [Value]) -> Case? {
  claim never panics
  claim (result is not none)
    == (values.size == @axes.size and every at, axis in @axes { axis.domain.has(values[at]) })
  claim if result is some(case) { case.space == self and case.values() == values }

  if values.size != @axes.size { return none }
  var number: Size = 0
  for at, axis in reverse @axes {
    invariant stride_at(@axes, @case_count, at) >= 1
    invariant (number + 1) * stride_at(@axes, @case_count, at) <= @case_count
    invariant every case: Size {
      if case / stride_at(@axes, @case_count, at) == number {
        every later in at..@axes.size { @axes[later].value_in(case) == values[later] }
      }
    }

    position = try axis.position_of(values[at])
    prove every case: Size {
      if case / axis.stride == number * axis.size + position {
        axis.position_in(case) == position and case / (axis.stride * axis.size) == number
      }
    }

    proof mul_monotonic(number * axis.size + position + 1, (number + 1) * axis.size, axis.stride)
    number = number * axis.size + position
  }

  @case_at(number)
}

// Returns each variable's value, in the order of the variables.
pub fn Case.values(self) -> List<Value> {
  claim never panics
  claim result.size == @space.axes.size
    and every at, axis in @space.axes { axis.domain.has(result[at]) }

  @space.axes.map(axis => axis.value_in(@number))
}

// Returns one variable's value, or none if no variable has that name.
pub fn Case.get(self, name: Str) -> Value? {
  claim never panics
  claim (result is none) == every axis in @space.axes { axis.name != name }
  claim every at, axis in @space.axes {
    if axis.name == name { result == @values()[at] }
  }

  axis = try @space.axes.first_where(axis => axis.name == name)
  axis.value_in(@number)
}

pub data UnknownVariable { name: Text }

UnknownVariable is Shown {
  fn text(self) -> Text { "there's no variable named '{@name}'" }
}

pub spec fn Space.has(self, name: Str, domain: Domain) -> Bool {
  any axis in @axes { axis.name == name and axis.domain == domain }
}

pub spec fn Space.declares(self, names: [Str]) -> Bool {
  every name in names {
    any axis in @axes { axis.name == name }
  }
}

internal fn Space.check_declared(self, names: [Str]) fails UnknownVariable {
  claim succeeds == @declares(names)
  claim if fails UnknownVariable { name } {
    names.has(name) and every axis in @axes { axis.name != name }
  }

  for name in names {
    if not @axes.any(axis => axis.name == name) { fail UnknownVariable { name } }
  }
}

pub data RenamedTwice { name: Text }

RenamedTwice is Shown {
  fn text(self) -> Text { "'{@name}' is renamed twice" }
}

// Returns a name's replacement among these pairs of an old and a new name, or else the name itself.
fn new_name(pairs: [(Str, Str)], name: Str) -> Str {
  claim (any pair in pairs { pair.0 == name and pair.1 == result })
    or (result == name and every pair in pairs { pair.0 != name })

  pair = pairs.first_where(pair => pair.0 == name) else return name
  pair.1
}

pub spec fn Space.declared_after(self, pairs: [(Str, Str)]) -> [Variable] {
  @axes.map(axis => Variable { name: new_name(pairs, axis.name), domain: axis.domain })
}

pub spec fn Space.can_rename(self, pairs: [(Str, Str)]) -> Bool {
  (every pair in pairs {
    any axis in @axes { axis.name == pair.0 }
  })
    and pairs.all_distinct(pair => pair.0)
    and are_well_formed(@declared_after(pairs))
    and have_clear_names(@declared_after(pairs))
}

internal fn Space.renamed(self, pairs: [(Str, Str)]) -> Space {
  claim never panics
  claim succeeds == @can_rename(pairs)
  claim if succeeds {
    result.declared() == @declared_after(pairs) and result.case_count == @case_count
  }

  old_names = pairs.map(pair => pair.0)
  @check_declared(old_names)
  for at, name in old_names {
    if old_names[..at].has(name) { fail RenamedTwice { name } }
  }

  variables = @axes.map(axis => Variable { name: new_name(pairs, axis.name), domain: axis.domain })
  proof strides_count_combinations(self, @axes.size)
  proof names_make_no_cases(variables, @declared())
  Space(variables, max_cases: @case_count)
}

internal type Selection = named | others

// Returns the space of the named variables, or of all the others. It doesn't call `Space.new`,
// since checking a long list of values again can take longer than the work that the smaller space
// is for.
internal fn Space.keeping(self, selection: Selection, names: [Str]) -> Space {
  claim never panics
  claim result.declared() == match selection {
    :named => @declared().filter(variable => names.has(variable.name))
    :others => @declared().filter(variable => not names.has(variable.name))
  }

  var axes = List<Axis>(), case_count: Size = 1
  for at, axis in @axes {
    invariant 1 <= case_count <= stride_at(@axes, @case_count, at)
    invariant axes.map(each => Variable { name: each.name, domain: each.domain })
      == @declared()[..at].filter(variable => names.has(variable.name) == (selection == :named))
    invariant every kept in axes {
      any done in 0..at {
        @axes[done].name == kept.name and @axes[done].domain == kept.domain
      }
    }

    if names.has(axis.name) == (selection == :named) {
      axes.push(Axis { ..axis, stride: case_count })
      case_count *= axis.size
    }
  }

  Space { axes, case_count }
}

// Says whether two cases give the named variables the same values.
pub spec fn Space.agrees_on(self, names: [Str], a: Size, b: Size) -> Bool {
  every axis in @axes {
    if names.has(axis.name) { axis.value_in(a) == axis.value_in(b) }
  }
}

// Says whether two cases give all the other variables the same values.
pub spec fn Space.differs_only_in(self, names: [Str], a: Size, b: Size) -> Bool {
  every axis in @axes { names.has(axis.name) or axis.value_in(a) == axis.value_in(b) }
}

// Says whether the case with this number differs from this one only in the variable at `last`, and
// in the named ones that come before it.
pub spec fn Case.varies_up_to(self, last: Int, names: [Text], case: Size) -> Bool {
  every at, axis in @space.axes {
    at == last
      or (at < last and names.has(axis.name))
      or axis.value_in(case) == axis.value_in(@number)
  }
}
