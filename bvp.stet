// Solves differential equations that have conditions at both ends of an interval.

pub module

import ./solver/errors

pub type Error = errors.Error
pub type Misfit = errors.Misfit
