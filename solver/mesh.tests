test "the first mesh is even" {
  expect Mesh.new(0.0, 2.0, [], 4).points == [0.0, 0.5, 1.0, 1.5, 2.0]
}

test "required points can be unsorted, repeated or at the ends" {
  mesh = Mesh.new(0.0, 4.0, [3.0, 4.0, 0.25, 3.0, 0.0], 2)
  expect mesh.points == [0.0, 0.25, 3.0, 4.0]
}

test "a required point leaves no sliver beside it" {
  points = Mesh.new(0.0, 1.0, [0.1 + 0.2], 10).points
  expect points.size == 11
  for i in 1..points.size { expect (points[i] - points[i - 1]).is_near(0.1, 1e-12) }
}

test "an interval with no numbers inside it is one piece" {
  next = 1.0 + F64.epsilon()
  expect Mesh.new(1.0, next, [], 10).points == [1.0, next]
}

test "an interval that's empty, backward or endless is refused" {
  to = each(0.0, -1.0, F64.infinity(), F64.nan())
  expect Mesh.new(0.0, to, [], 4) fails :bad_interval
  expect Mesh.new(-1e308, 1e308, [], 4) fails :bad_interval
}

test "a required point outside the interval is refused" {
  expect Mesh.new(0.0, 1.0, [0.5, 1.5], 4) fails :bad_required_point(_)
  expect Mesh.new(0.0, 1.0, [F64.nan()], 4) fails :bad_required_point(_)
}

test "only the pieces over tolerance are halved" {
  mesh = Mesh.new(0.0, 4.0, [], 4).refined([0.1, 0.2, 0.0, F64.nan()], 0.1, 100)
  expect mesh.points == [0.0, 1.0, 1.5, 2.0, 3.0, 3.5, 4.0]
}

test "a mesh may reach the limit, but not pass it" {
  mesh = Mesh.new(0.0, 3.0, [], 3)
  residuals = [0.2, 0.7, 0.0]
  expect mesh.refined(residuals, 0.1, 6).points.size == 6
  expect mesh.refined(residuals, 0.1, 5) fails :mesh_limit(_)
  expect mesh.worst_misfit(residuals) == Misfit { from: 1.0, to: 2.0, residual: 0.7 }
}

test "a piece with no numbers inside it can't be halved" {
  mesh = Mesh.new(1.0, 1.0 + F64.epsilon(), [], 1)
  expect mesh.refined([1.0], 0.1, 100) fails :too_narrow(_)
}

test "halving a whole mesh passes over a piece that's too narrow, and keeps the seams" {
  next = 1.0 + F64.epsilon()
  mesh = Mesh.new(0.0, next, [1.0], 2).halved()
  expect mesh.points == [0.0, 0.25, 0.5, 0.75, 1.0, next]
  expect mesh.is_seam(4) and not mesh.is_seam(2)
}
