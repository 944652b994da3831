// The ways in which a problem can be refused or go unsolved.

pub data Count { needed: Size, given: Size }

// The piece of the mesh that stood in the way of a solution, and whether Newton's method had
// converged on that mesh. If it hadn't, the residual may say little about the piece.
pub data Misfit { from: F64, to: F64, residual: F64, has_converged: Bool = true }

// A value or a constant, by its place in its own list.
pub type Unknown = value(Size) | constant(Size)

// What was furthest over the accuracy at the last check, as a share of its size. `cause` is the
// failure that stopped the work, if one did.
pub data Shortfall { unknown: Unknown, estimate: F64, size: F64, cause: Error? = none }

pub type Error =
  | bad_interval
  | bad_required_point(F64)
  | bad_tolerance
  | bad_accuracy
  | bad_scales
  | bad_starting_mesh
  | too_many_starting_points
  | bad_guess(F64)
  | bad_constants
  | wrong_equation_count(Count)
  | wrong_condition_count(Count)
  | equations_not_finite(F64)
  | conditions_not_finite
  | overflow_at(F64)
  | overflow_in_conditions
  | singular
  | no_convergence
  | condition_not_met(Size)
  | mesh_limit(Misfit)
  | too_narrow(Misfit)
  | accuracy_not_reached(Shortfall)

Error is Shown {
  fn text(self) -> Text {
    :accuracy_not_reached(shortfall) = self else return @summary()

    stop = shortfall.cause.map(cause => ", and the work stopped because {cause.summary()}") else ""
    "{@summary()}{stop}. Something whose true size is 0 needs a scale, and the problem may have no solution"
  }
}

// This leaves out any cause, so that printing needs no recursion.
fn Error.summary(self) -> Text {
  match self {
    :bad_interval => "the interval needs a finite length, with `from` less than `to`"
    :bad_required_point(x) => "the required point {x} is outside the interval"
    :bad_tolerance => "a tolerance has to be finite and more than 0"
    :bad_accuracy => "`accuracy` has to be finite and more than 0"
    :bad_scales => "`scales` needs a positive number for each value and each constant"
    :bad_starting_mesh => "`starting_mesh` has a point that isn't finite"
    :too_many_starting_points =>
      "`starting_pieces` and `required_points` would go over `max_points`"
    :bad_guess(x) => "the guess at x = {x} is empty, isn't finite, or has changed its length"
    :bad_constants => "the guess for a constant isn't finite"
    :wrong_equation_count(count) => "the equations have to give one slope for each value, which is {count.needed}, but gave {count.given}"
    :wrong_condition_count(count) => "there has to be one condition for each value and each constant, which is {count.needed}, and not {count.given}"
    :equations_not_finite(x) => "the equations give an infinity or a NaN at x = {x}"
    :conditions_not_finite => "the conditions give an infinity or a NaN"
    :overflow_at(x) => "the solver's own numbers overflowed at x = {x}"
    :overflow_in_conditions => "the derivatives of the conditions overflowed"
    :singular => "the equations and conditions don't single out one solution near the guess"
    :no_convergence =>
      "Newton's method didn't converge, so the guess is too far off or there's no solution"
    :condition_not_met(index) => "condition {index} can't be brought within `condition_tolerance`"
    :mesh_limit(misfit) if not misfit.has_converged => "{describe(misfit)}, and refining would go over `max_points`, but Newton's method didn't converge on that mesh, so the guess may be too far off or there may be no solution"
    :mesh_limit(misfit) => "{describe(misfit)}, and refining would go over `max_points`"
    :too_narrow(misfit) => "{describe(misfit)}, and is too narrow to divide (if the equations jump there, make it a required point)"
    :accuracy_not_reached(shortfall) => "{shortfall.unknown} isn't within `accuracy`, with an estimated error of {shortfall.estimate} and a size of {shortfall.size}"
  }
}

Unknown is Shown {
  fn text(self) -> Text {
    match self {
      :value(index) => "value {index}"
      :constant(index) => "constant {index}"
    }
  }
}

// A mesh knows nothing of Newton's method, so its failures are completed with this.
pub fn Error.with_convergence(self, has_converged: Bool) -> Error {
  match self {
    :mesh_limit(misfit) => :mesh_limit(Misfit { ..misfit, has_converged })
    :too_narrow(misfit) => :too_narrow(Misfit { ..misfit, has_converged })
    else => self
  }
}

pub fn Shortfall.stopped_by(self, cause: Error?) -> Error {
  :accuracy_not_reached(Shortfall { ..self, cause })
}

fn describe(misfit: Misfit) -> Text {
  "the piece from {misfit.from} to {misfit.to} has a residual of {misfit.residual}"
}
