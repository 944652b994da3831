// The ways in which a problem can be refused or go unsolved.

pub type Error = bad_interval | bad_required_point(F64)

Error is Shown {
  fn text(self) -> Text {
    match self {
      :bad_interval => "the interval needs a finite length, with `from` less than `to`"
      :bad_required_point(x) => "the required point {x} is outside the interval"
    }
  }
}
