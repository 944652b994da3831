# bvp
This Stet package solves differential equations that have conditions at both ends, such as those of a hanging cable or a heated rod. It finds any unknown constants along with the curve. You give it the equations, the conditions and a rough guess. It fits cubic pieces between the points of a mesh, and halves the pieces that fit badly until all of them are within tolerance.

It's proved that any solution you get is continuous, keeps the points that you required, and passed the solver's tests of its pieces and your conditions. That a solution is found, and that it's near the true curve, is only tested. "What's proved" and "What's only tested" have the details.

## Solving a problem
Add the package to a program with `stet add DIR you/bvp`, where DIR is this folder. Then put this in src/main.stet, and run `stet run src/main.stet`. It finds the lowest frequency k of a string, from y'' = -k² y.

```stet
import you/bvp

fn main() {
  // Write the problem as first-order equations: y[0] is the height, and y[1] is its slope.
  string = bvp.solve(
    from: 0.0,
    to: 1.0,
    equations: (_x, y, k) => [y[1], -k[0] * k[0] * y[0]],
    conditions: (left, right, _k) => [left[0], right[0], left[1] - 1.0],
    guess: x => [x * (1.0 - x), 1.0 - 2.0 * x],
    constants: [3.0],
  )

  Console.print("k = {string.constants[0].to_fixed(4)}")  // k = 3.1416
  Console.print("y(0.5) = {string.at(0.5)[0].to_fixed(4)}")  // y(0.5) = 0.3183
}
```

`equations` returns the slope of each value. `conditions` returns numbers that should be zero, one for each value and one for each constant. `guess` and `constants` are rough values to start from. Leave `constants` out if there are none.

For two more examples, a cable and a rod, run `stet run demo/main.stet` in this folder.

| A `Solution` has | Which is |
|-|-|
| `at(x)`, `slope_at(x)` | The values and their derivatives. They fail for an x outside the interval. |
| `constants` | The constants that were found. |
| `mesh()` | The points between the pieces, with both ends. |
| `residuals` | One number for each piece, which says how far its slopes are from those that the equations ask for. "A residual" has the formula. |
| `tolerance`, `scales` | Those that it ended with, by which its residuals are measured. They're yours, unless `accuracy` lowered them. |
| `errors` | With `accuracy`, an estimated error for each value and then each constant, in its own units. Without, it's empty. |

## Everyday advice
- **If your values are far below 1, set `scales` or ask for an `accuracy`.** Otherwise nearly any curve will be close enough.
- **If you need to trust the answer, ask for an `accuracy`,** which checks that it stays put on a finer mesh. Without one, success is judged by the residuals and the conditions, and not by the curve's error. A residual says how well the equations are met, and not how far the curve is from the true one. The curve's error is usually the smaller of the two. But a problem that only just lacks a solution, such as y'' = -y with y(0) = 0 and y(π) = 1, can be met closely by a huge curve.
- **List each jump in your equations in `required_points`.** They may only jump at an end if you list that too. The curve, its residuals and `slope_at` then follow the equations just inside it.
- **Put a required point on any narrow feature.** One that falls between the first mesh's points may be missed. Asking for an `accuracy` catches some of those, but not all.
- **Give a term such as `y[1] / x` its true limit at 0.** The equations are called at both ends, even required ones.
- **Guess the shape that you want.** If a problem has several solutions, the guess decides which is found. If no guess works, start from an easier problem, as shown below.

## Options
Pass these as in `options: bvp.Options { tolerance: 1e-8 }`.

| Option | Default | What it sets |
|-|-|-|
| `accuracy` | none | The largest estimated error that a value or a constant may have, as a share of its size. |
| `tolerance` | 1e-4 | The largest residual that a piece may have. |
| `condition_tolerance` | 1e-6 | How far from zero a condition may be, in its own units. |
| `scales` | 1 for each | For each value and then each constant, the size below which it counts as small. |
| `required_points` | none | Points that the mesh has to have. The equations may jump at any of them, give or take the limit in "A jump". |
| `starting_mesh` | none | Points to pick the first mesh from, so that it's spaced as they are, and not evenly. |
| `starting_pieces` | 10 | About how many pieces the first mesh has. It has to be less than `max_points`. |
| `max_points` | 100,000 | The mesh limit. |
| `max_iterations` | 50 | Newton steps on each mesh. |
| `max_retries` | 8 | Fresh starts from the guess, on a finer mesh, when those steps don't converge. |

Retries are counted over the whole call. With two equations, a full mesh takes under a second and about 60 MB. With an `accuracy`, solving and checking it takes about a second and 120 MB.

## Asking for an accuracy
This shaft is so near resonance that a curve within the default tolerance is 2% off. With `accuracy`, the solver carries on until its estimate of the error is small enough, and tells you that estimate.

```stet
import you/bvp

fn main() {
  shaft = bvp.solve(
    from: 0.0,
    to: 3.1415,
    equations: (_x, y, _k) => [y[1], -y[0]],
    conditions: (left, right, _k) => [left[0], right[0] - 1.0],
    guess: _x => [0.0, 0.0],
    options: bvp.Options { accuracy: 1e-6 },
  )

  middle = shaft.at(1.57075)[0]
  Console.print("{middle.to_fixed(3)} ± {shaft.errors[0].to_fixed(3)}")  // 10792.886 ± 0.007
}
```

- **An estimate** is twice the largest gap between your solution and its check. The check is the same solution, found again with every piece halved. "An estimate" has the details.
- **Accurate enough** means that each estimate is at most `accuracy` times its size. A value's size is its largest magnitude, and a constant's is its magnitude. If you give `scales`, a size is at least its scale. If you don't, a tiny value is judged by its own size, so **something whose true size is 0 needs a scale.**
- **Getting there.** If the solution that you'd get without `accuracy` is accurate enough, you get that very one. If not, the solver carries on from it with a lower tolerance or lower scales, and keeps to it even if it's far from your guess. A retry doesn't go back to your guess either.

**An estimate is no bound.** A feature that both meshes miss still needs a required point. An error that halving doesn't shrink can be underestimated, such as one that comes from rounding. And values below about 1e-10 still need `scales` that fit them if the problem is nonlinear and has several solutions, since the first solve can then stray far from your guess.

## Starting from an easier problem
To step a parameter, pass each solution's mesh as the next problem's `starting_mesh`. Only its spacing is kept, so old points don't pile up. This follows a steep front from -0.5 to 0.5:

```stet
import you/bvp

fn front(center: F64, starting_mesh: [F64]) -> bvp.Solution {
  bvp.solve(
    from: -1.0,
    to: 1.0,
    equations: (x, y, _k) => [y[1], -(x - center) * y[1] / 1e-4],
    conditions: (left, right, _k) => [left[0] + 1.0, right[0] - 1.0],
    guess: x => [x, 1.0],
    options: bvp.Options { starting_mesh },
  )
}

fn main() {
  var last = front(-0.5, [])
  for step in -49..=50 { last = front(F64(step) / 100.0, last.mesh()) }
  Console.print("{last.mesh().size} points")  // 254 points
}
```

If the problem is nonlinear, start from the last curve too, with `guess: x => last.at(x)`.

The first mesh has only about `starting_pieces` of the starting mesh's points, so raise that to keep more of them. A jump or a narrow feature still needs a required point, even if it's in the starting mesh. "Picking" and "The first mesh" have the details.

## When it fails
`solve` returns a solution only if it converged, every piece is within tolerance, every condition is met and every estimate is within any `accuracy`. Otherwise it fails with a `bvp.Error`, which prints as a sentence. A failure in one of your own functions is passed on as it is, even if it's a `bvp.Error`.

| Error | What to try first |
|-|-|
| `wrong_condition_count`, `wrong_equation_count`, `too_many_starting_points`, `bad_…` | Mend the call, as the message says. |
| `no_convergence` | Improve the guess. |
| `singular` | Check that the conditions pin the curve down. |
| `mesh_limit(misfit)` | If `misfit.has_converged`, raise `max_points` or `tolerance`. |
| `too_narrow` | If the equations jump at the place that it names, make that a required point, even at an end. |
| `equations_not_finite`, `conditions_not_finite` | Find out why your function gave an infinity or a NaN. |
| `overflow_at`, `overflow_in_conditions` | Improve the guess, or change the units. |
| `accuracy_not_reached(shortfall)` | If the true size of `shortfall.unknown` is 0, give `scales`. |
| `condition_not_met` | Divide that condition by its typical size, or raise `condition_tolerance`. |

**`no_convergence`** can also mean that there's no solution. One way to improve the guess is to solve an easier problem first, and pass `guess: x => easier.at(x)` with `starting_mesh: easier.mesh()`. If a value is more than about 1e7 times as large as its changes, solve for its difference from that level.

**`singular`** can come from the guess, since one of all zeros can't find a frequency. A few sound problems look singular too, and "Known limits" says which.

**`mesh_limit`** gives you no curve. It has the `from`, `to` and `residual` of the piece that fitted worst. If that residual is NaN, look at your equations there. If `has_converged` is false, Newton's method didn't converge on the last mesh, so follow the advice for `no_convergence` first. But a mesh that's far too coarse can do that too, even for a linear problem.

**`too_narrow`** means that the equations jump or blow up there. A steep power law such as (1 - x)^0.1 can do this too, since floats are only dense enough for it near 0, so measure x from where it starts.

**`equations_not_finite`** names an x where the equations gave an infinity or a NaN for finite values. At an end, a term may need its limit. If your guess is sound at that x, try more `starting_pieces`, since the curve between two points can stray from it.

**An overflow** means that your function's answers were finite, but so large or so steep that the solver's own numbers overflowed.

**`accuracy_not_reached`** has the `unknown` that was furthest over at the last check, as `value(i)` or `constant(i)`, with its `estimate` and `size`. Give that a small scale if it grows by many powers of ten from a tiny start. `cause` is the failure that stopped the work, if one did, so follow its advice, or ask for less accuracy. If there's none, the check may have found a narrow feature that needs a required point. Or there may be no solution. A call that fails without `accuracy` fails in the same way with it, and not in this one.

## Known limits
- **A starting mesh can hide a narrow source that has moved,** so give that a required point at each step. A stepped mesh isn't always small, either.
- **A value that grows from a tiny start** needs a scale of that start's size, however large it gets. A scale of its final size can give a wrong curve.
- **A value that gets to about 1e12** needs `scales`, even with an `accuracy`, if it starts from 0 as steeply as x^0.1 does.
- **A problem with endless solutions** may give any one of them.
- **A guess with many waves** needs enough `starting_pieces` to follow them, or it can lead to another mode.
- **A square root at its edge can still fail.** The solver mends rounding that takes a value just below 0, but more than rounding can take it there, above all where no condition holds it. A value that stays at 0 over a stretch, as in a pellet's dead core, can hit the mesh limit. Smooth the root, by writing sqrt(y) as `y / (y.abs() + 1e-6).sqrt()`.
- **A quotient that loses its digits at a required end,** as (eᵘ - 1) / u does, can seem to jump there, and `slope_at` then misses its limit. From -0.3 to 700.1, with u running from 0 to 1, it's 0.02% off at the start, though the curve is within tolerance. Don't require that end unless the equations do jump.

A thin layer that looks singular on a coarse mesh is refined until it's solved or the points run out. But these sound problems can still be called `singular`:
- **Values that grow by more than about 1e14,** as cosh x does from 0 to 34. Solve for their logarithms, or give a condition at the end where they're large.
- **Values whose sizes are more than about 1e12 apart, or far below 1.** Set `scales`, even if you ask for an `accuracy`.
- **A layer that's thinner than about 1e-10 of the interval,** which more often gives `no_convergence`. Give a `starting_mesh` that closes in on it, such as the powers of 0.8, with enough `starting_pieces` to keep it all.

## The fine print
Most problems need none of this. It's for working out exactly what a number means, or why you got the mesh that you did.

### A residual
On each piece, each value is a cubic that satisfies the equations at the piece's ends and its middle. In between, there's a gap between its slope and what the equations ask for. That's sampled in the middle, and at the two places where a cubic's gap peaks, which are 1/2 ± 1/√12 of the way along the piece. A value's residual is

```
largest gap / (steepest + scale / (to - from))
```

where `steepest` is the largest magnitude of the slopes that the equations ask of that value, at those three places and the piece's ends. The piece's residual is the largest of its values' residuals.

A residual ignores an error in how much a value rises across the piece, if that's no more than 1e-20 of the value's scale, plus its rounding. That rounding is 2 × 2⁻⁵² times the sum of its magnitudes at the piece's ends. `slope_at` ignores the same errors.

For example, take y' = 4x³ from 0 to 1, as one piece. The cubic's slope is 6x² - 2x, so the largest gap is 0.19245, and `steepest` is 4. With a scale of 1, the residual is 0.19245 / (4 + 1), or 0.03849.

### A jump
A jump counts as at a required point if it's within 4 × 2⁻⁵² (about 8.9e-16) times the larger of |`from`| and |`to`|, give or take two floats. So from -1 to 1, `x + 1 < 1` jumps at a required 0, and so does `x < 8e-16`, but `x < 2e-15` doesn't. A jump that's within the limit of two required points counts as at the nearer.

- **A smooth layer or power law** that's as narrow as the limit is still followed, unless there's a jump within the limit on the same side of the point. But a feature that's far narrower, such as a hundredth of the limit, can be missed, and an `accuracy` doesn't always catch that. So require a point on each side of it too, where it has died away.
- **A square pulse** that's narrower than the limit needs both of its ends required. With only one, both jumps count as at that point, so the pulse is stepped over, however tall it is and even with an `accuracy`.

### Picking
A starting mesh's points that are outside the interval are left out. The rest are sorted, without repeats, and numbered from 0 to n. With m for `starting_pieces`, or 1 if that's 0, they're all picked if n is at most m. Otherwise those numbered i × n / m, rounded down, are picked, for each i from 0 to m. So from 11 points, 3 starting pieces pick those numbered 0, 3, 6 and 10.

A starting mesh with any point that isn't finite fails with `bad_starting_mesh`.

**Picked points are ordinary ones.** The equations are called right on one, unless you required it too, or they jump at a required point and it's within the limit for that jump.

### The first mesh
With a starting mesh, the first mesh is the picked points, the ends and your `required_points`. No even points are added, even if none was picked. An end or a required point stands in for a picked point that's within 8 × 2⁻⁵² of that point's own size, whether or not the equations jump there. That doesn't make the end required.

Without one, the ends and your `required_points` cut the interval into stretches, and each is divided evenly. It gets its share of `starting_pieces` by its length, rounded to the nearest whole number, and at least one piece.

Either way, the first mesh can have more than `starting_pieces` pieces. All of its points count toward `max_points`, and it fails with `too_many_starting_points` if they're over that. Points that aren't picked don't count.

### An estimate
An estimate is twice the largest gap between your solution and its check. The check has every piece halved, except any that's too narrow to halve, which is left whole. Its points aren't in your mesh, and don't count toward `max_points`.

Values are compared at the ends and the middles of the check's pieces. A value's size is its largest magnitude at those same places. All sizes are read from your solution, and not from the check.

A check that doesn't converge gives infinite estimates. If the edge of your equations' domain blocks the check's last step, that step is counted as taken.

In the example of y' = 4x³, with y(0) = 0, the one piece and its check are compared at 0, 0.25, 0.5, 0.75 and 1. They're furthest apart at 0.5, where the piece gives 0 and the check 1/16. So the estimate is 0.125, and the size is 1.

## What's proved
**Nothing here says that a solution is found, or that it's near the true curve.** These rules say what holds of the answer that you do get.

They're proved for the sample problems in this package. When a claim of yours relies on them, stet proves them again for your functions, unless one of those calls `solve` itself, which it can't yet handle. The rules take your functions to use no ports and change no variables. They leave out any failure that your functions give, even a `bvp.Error`.

**A solution**
- Its mesh strictly increases, runs from `from` to `to`, has every required point and has at most `max_points` points.
- It has one residual for each piece, and none is over tolerance or NaN, so running out of points is never success. Your conditions, given `at(from)`, `at(to)` and `constants`, are all within `condition_tolerance`.
- With `accuracy`, it has an estimate for each value and each constant, and each is finite and at most `accuracy` times its size.
- Its curve is continuous. On each piece `at` gives one cubic, and two pieces agree exactly where they meet. The constants, and the values and slopes that define the cubics, are finite. Rounding within a cubic isn't bounded.
- Its residuals were measured on the very curve and constants that you get, by the formula in "The fine print" and with the scales that you get. That takes three samples in each piece, and says nothing of the rest. That the samples are taken at the right x, and use the cubic's true slope, is only tested.
- The tiny errors that residuals ignore were added up along the curve, and found harmless. That the sum is right is only tested.
- Its estimates and sizes were worked out from the very curve and constants that you get, and a check that the solver counts as failed gives infinite estimates. That their numbers follow this page's definitions is only tested.
- Its tolerance and scales are never above yours. Without `accuracy` they're yours, there are no estimates, and no work toward an accuracy is done.

The solver checks the residuals, the ignored errors, the conditions and the estimates on every call. What's proved is that no solution gets past those checks.

**The mesh along the way**
- The points that are picked from a starting mesh are just those that "Picking" describes, whatever their order and repeats. Adding them to the first mesh puts in no other point, and makes none of them required. That your whole answer is the same for any order is only tested.
- After the first mesh, each one comes from refining the last, by its residuals and the tolerance in force. Only a check's mesh is made in another way.
- Refining keeps every point, puts none inside a piece that's within tolerance, and adds as many as there are pieces over it. That each of those pieces is halved is only tested.
- Refining a mesh, or halving it for a check, never changes which points count as required. That the equations may jump at yours is only tested.

**Failures**
- Solving doesn't start until the conditions have been counted, and a wrong number of them never gives a solution.
- A refinement that would go over its limit fails with `mesh_limit`. That this only happens when `max_points` is really too few, and that it names the worst piece, is only tested.
- That failure has `has_converged` just if Newton's method reported convergence on the last mesh, and the solver's two checks of that report passed. That the report and the checks are right is only tested.
- When `solve` fails with `equations_not_finite`, it names an x at which your equations were really given finite numbers and gave back an infinity or a NaN. So if they do that at only one x, the order of your values can't change which is named.
- Work toward an `accuracy` only starts once a first solution has passed every other check, and can only fail with `accuracy_not_reached`.
- Every call ends, if your functions do. The package has no `panic`, and none of its indexes, sums or other run-time checks can fail. It can still run out of memory, and your own functions can still panic.

## What's only tested
Tests show each of these on examples, and no proof covers them. `stet test --scripts` runs the tests.

- **The numerical work:** that a solution is found at all, that it's accurate, that `slope_at` is the derivative of `at`, and that a piece's three samples are close to its worst. The tests use closed forms, standard hard problems, a plain model of the refinement, and generated problems whose residuals are measured again from outside. Those have lengths and heights from about 1e-6 to 1e6, scales of their own, an unknown constant and a jump.
- **Estimates:** that they match a plain model of the check and cover the true error, on generated problems of those lengths and heights, and that a check isn't fooled by values as small as 1e-20. Also that an accuracy is reached at all, that the solver keeps to the same solution, that one that's accurate enough is returned unchanged, what `accuracy_not_reached` reports, and that your own failures are passed on.
- **Starting meshes:** that the first mesh is made from those picks and nothing else depends on the starting mesh, against a plain model and with the points jumbled. Also which picks an end or a required point stands in for, that the equations may still jump at a required one, and that a thinning layer and a moving front stay under 500 points.
- **Edges:** that a solution which touches the edge of the equations' domain, as 0 is for y^1.5, is found and gets a true estimate. The generated problems touch it at an end or in between, and the edge may move with an unknown constant. They have no power below 1.25, so they say nothing of square roots.
- **Large numbers:** that the errors which slopes ignore don't add up to a wrong curve, at levels up to 1e15, and that a large term doesn't make a problem look singular, up to 1e36. Values more than about 1e150 times their guesses and scales are out of reach.
- **Thin layers:** that those from 1e-6 to 1e-12 thick aren't called singular unless they are, and that one of 3e-8 is solved from an even mesh.
- **`has_converged`:** that it's false for problems with no solution, and true for one linear equation of the first order, with rates up to 1e9, at levels up to 1e14. It isn't true for every linear problem. It's false for y'' = -y' / 1e-9, with y(0) = 0, y(1) = 1, a guess of [x, 1] and `max_points` of 200.
- **Narrow pieces:** that power laws as steep as x^(1/16) are solved, that a required point may be 1e-300 from 0, and that ignoring 1e-20 of a scale doesn't change a curve that's decided within 1e-36 of 0.
- **Jumps:** that the equations may jump at required points, however close those are, and by up to 1e308 at a required end. That a jump may be off its point by the limit in "The fine print", while a real feature that's as narrow is still found. And that equations which are given their limit at a required end keep it, but for the case in "Known limits".
- **That `solve` hands your equations on unchanged** to the code that builds the curve and measures it. Each of those two is proved for the equations that it's given.
- **Breakdowns:** that one is reported at all, in every order of the values, that `conditions_not_finite` means what it says, and that only a real overflow is put down to one. The generated problems have up to four values and two unknown constants.
- **Advice:** that the advice in "Known limits" works for a moved source, a tiny start, many waves, a square root, great growth and a very thin layer, on an example or two of each.
- **The fine print:** that its examples are right, that a jump counts as at the nearer of two required points, and that its advice works for a square pulse and a far narrower feature.
- **Refusals:** which error a malformed problem gets.
- **Importing:** that `stet add` gives no warning, and that an importer's own claim can rely on those of `solve`.
