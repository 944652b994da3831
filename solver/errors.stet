// The ways in which a problem can be refused or go unsolved.

// The piece of the mesh that stood in the way of a solution.
pub data Misfit { from: F64, to: F64, residual: F64 }

pub type Error =
  | bad_interval
  | bad_required_point(F64)
  | equations_not_finite(F64)
  | conditions_not_finite
  | singular
  | no_convergence
  | condition_not_met(Size)
  | mesh_limit(Misfit)
  | too_narrow(Misfit)

Error is Shown {
  fn text(self) -> Text {
    match self {
      :bad_interval => "the interval needs a finite length, with `from` less than `to`"
      :bad_required_point(x) => "the required point {x} is outside the interval"
      :equations_not_finite(x) => "the equations give an infinity or a NaN at x = {x}"
      :conditions_not_finite => "the conditions give an infinity or a NaN"
      :singular => "the equations and conditions don't single out one solution near the guess"
      :no_convergence =>
        "Newton's method didn't converge, so the guess is too far off or there's no solution"
      :condition_not_met(index) => "condition {index} can't be brought within `condition_tolerance`"
      :mesh_limit(misfit) => "{describe(misfit)}, and refining would go over `max_points`"
      :too_narrow(misfit) => "{describe(misfit)}, and is too narrow to divide"
    }
  }
}

fn describe(misfit: Misfit) -> Text {
  "the piece from {misfit.from} to {misfit.to} has a residual of {misfit.residual}"
}
