// Assume-guarantee contracts over a few variables with small sets of values.

pub module

import ./spaces

pub type Case = spaces.Case
pub type Domain = spaces.Domain
pub type Space = spaces.Space
pub type SpaceError = spaces.SpaceError
pub type Value = spaces.Value
pub type Variable = spaces.Variable
