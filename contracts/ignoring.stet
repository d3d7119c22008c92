// The calls that ignore some of a contract's variables: hiding, limiting and impossible cases.
//
// They all group cases in one way. The variables that remain make a smaller space, and two cases
// look alike when a Projection takes them to the same case of that space.

part of contracts

// Returns a summary whose space lacks these variables. It says what the contract offers to
// surroundings that can't see them. Use it on a finished subsystem, and use `limited_to` first on a
// requirement, since a summary demands less than the original.
pub fn Contract.hiding(self, variables: [Str]) -> Contract fails UnknownVariable {
  claim never panics
  claim succeeds == @space.declares(variables)
  claim if succeeds {
    result.space.declared() == @space.declared().filter(each => not variables.has(each.name))
  }

  claim if succeeds {
    every summed_up in 0..result.space.case_count {
      is_assumed = every case in 0..@space.case_count {
        if projected(@space, result.space, case) == summed_up { @assumes(case) }
      }

      is_forbidden = every case in 0..@space.case_count {
        if projected(@space, result.space, case) == summed_up { @forbids(case) }
      }

      result.assumes(summed_up) == is_assumed and result.forbids(summed_up) == is_forbidden
    }
  }

  @space.check_declared(variables)
  space = @space.keeping(:others, variables)
  projection = Projection(@space, space)

  // The hidden variables could have any values, so only the weakest verdict can be relied on.
  var weakest = List.filled(space.case_count, Verdict.broken)
  for case, verdict in @verdicts {
    // Each case so far meets the summary's verdict for it.
    invariant every done in 0..case {
      not is_weaker(@verdicts[done], than: weakest[projection.exact(done)])
    }

    // And none is weaker than it has to be.
    invariant every at, so_far in weakest {
      so_far == :broken
        or any done in 0..case { projection.exact(done) == at and @verdicts[done] == so_far }
    }

    // Finding a case's group takes divisions, and `:broken` can't weaken anything.
    if verdict == :broken { continue }
    at = projection.inner_case(case)
    if is_weaker(verdict, than: weakest[at]) { weakest[at] = verdict }
  }

  Contract { space, verdicts: weakest }
}

// Says whether the contract treats two cases alike whenever they agree on these variables.
pub spec fn Contract.mentions_only(self, variables: [Str]) -> Bool {
  every a in 0..@space.case_count {
    every b in 0..@space.case_count {
      if @space.agrees_on(variables, a, b) {
        @assumes(a) == @assumes(b) and @forbids(a) == @forbids(b)
      }
    }
  }
}

// Returns the least demanding contract that can replace this one and mentions only these variables.
// Use it on a missing part that's only connected to some of the system.
pub fn Contract.limited_to(self, variables: [Str]) -> Contract fails UnknownVariable {
  claim never panics
  claim succeeds == @space.declares(variables)
  claim if succeeds { result.refines(self) and result.mentions_only(variables) }
  claim if succeeds {
    every other: Contract {
      if other.refines(self) and other.mentions_only(variables) { other.refines(result) }
    }
  }

  @space.check_declared(variables)
  visible = @space.keeping(:named, variables)
  projection = Projection(@space, visible)
  proof joining.projecting_compares_the_named(@space, variables, visible)

  // The part can't tell cases that look alike apart, so the strictest verdict applies to them all.
  var strictest = List.filled(visible.case_count, Verdict.not_assumed)
  for case, verdict in @verdicts {
    invariant every done in 0..case {
      not is_weaker(strictest[projection.exact(done)], than: @verdicts[done])
    }

    invariant every at, so_far in strictest {
      so_far == :not_assumed
        or any done in 0..case { projection.exact(done) == at and @verdicts[done] == so_far }
    }

    at = projection.inner_case(case)
    if is_weaker(strictest[at], than: verdict) { strictest[at] = verdict }
  }

  verdicts = List.filled_by(@verdicts.size, case => strictest[projection.inner_case(case)])
  Contract { space: @space, verdicts }
}

// Says whether this case is forbidden, whatever these outputs are changed to.
pub spec fn Contract.is_impossible(self, case: Size, outputs: [Str]) -> Bool {
  every other in 0..@space.case_count {
    if @space.differs_only_in(outputs, other, case) { @forbids(other) }
  }
}

// Looks for inputs to which a part that sets only these outputs has no allowed answer. Returns a
// case that's forbidden whatever its outputs are changed to, or none if the part always has an
// answer.
//
// Careful: every other variable counts as an input, and an answer that makes the assumption fail is
// allowed. So first use `limited_to` to leave out the variables that depend on these outputs.
pub fn Contract.impossible_case(self, outputs: [Str]) -> Case? fails UnknownVariable {
  claim never panics
  claim succeeds == @space.declares(outputs)
  claim if succeeds and result is some(case) {
    case.space == @space and @is_impossible(case.number, outputs)
  }

  claim if succeeds and result is none {
    every case in 0..@space.case_count { not @is_impossible(case, outputs) }
  }

  // A summary forbids just the inputs that are forbidden whatever the hidden outputs are.
  summary = @hiding(outputs)
  proof joining.projecting_compares_the_others(@space, outputs, summary.space)
  view = summary.view_from(@space)
  for case in 0..@space.case_count {
    if view.at(case) == :broken { return @space.case_at(case) }
  }

  none
}
