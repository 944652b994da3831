# bvp
Solves differential equations that have conditions at both ends, such as those of a hanging cable or a heated rod, and finds any unknown constants along with the curve. It fits cubic pieces that satisfy the equations at their ends and middles, and halves the pieces that fit badly until all of them are within tolerance.

Add it to a program with `stet add DIR you/bvp`, where DIR is this folder. This finds the lowest frequency k of a string, from y'' = -k² y:

```stet
import you/bvp

fn main() {
  // Write the problem as first-order equations: y[0] is the height, and y[1] is its slope.
  string = bvp.solve(
    from: 0.0,
    to: 1.0,
    equations: (_x, y, k) => [y[1], -k[0] * k[0] * y[0]],
    conditions: (left, right, _k) => [left[0], right[0], left[1] - 1.0],
    guess: x => [x * (1.0 - x), 1.0 - 2.0 * x],
    constants: [3.0],
  )

  Console.print("k = {string.constants[0].to_fixed(4)}")  // k = 3.1416
  Console.print("y(0.5) = {string.at(0.5)[0].to_fixed(4)}")  // y(0.5) = 0.3183
}
```

`equations` returns the slope of each value. `conditions` returns numbers that should be zero, one for each value and one for each constant. Leave `constants` out if there are none. demo/main.stet has a cable and a rod, and `stet build demo/main.stet -o tmp/demo` builds it.

| A `Solution` has | Which is |
|-|-|
| `at(x)`, `slope_at(x)` | The values and their derivatives. They fail for an x outside the interval. |
| `constants` | The constants that were found. |
| `mesh()` | The points between the pieces, with both ends. |
| `residuals` | One number for each piece. |

## Options
Pass these as in `options: bvp.Options { tolerance: 1e-8 }`.

| Option | Default | What it sets |
|-|-|-|
| `tolerance` | 1e-4 | The largest residual that a piece may have. |
| `condition_tolerance` | 1e-6 | How far from zero a condition may be, in its own units. |
| `scales` | 1 for each | For each value and then each constant, the size below which it counts as small. **Set these if your values are far below 1,** or nearly any curve will be close enough. |
| `required_points` | none | Points that the mesh has to have. The equations may jump at these. Put one on any feature that's narrow enough to fall between the first mesh's points. |
| `starting_pieces` | 10 | About how many pieces the first mesh has. |
| `max_points` | 100,000 | The mesh limit. With two equations, a full mesh takes under a second and about 60 MB. |
| `max_iterations` | 50 | Newton steps on each mesh. |
| `max_retries` | 8 | Fresh starts from the guess, on a finer mesh, when those steps don't converge. |

A piece's **residual** is the largest gap between a value's slope and what the equations ask for, divided by `steepest + scale / (to - from)`, where `steepest` is the most that they ask for on that piece. It's sampled at the two places where a cubic's gap peaks, and in the middle.

The residual says how well the equations are met, and not how far the curve is from the true one. The curve's error is usually the smaller of the two. But a problem that only just lacks a solution, such as y'' = -y with y(0) = 0 and y(π) = 1, can be met closely by a huge curve. If in doubt, solve again with a tighter tolerance, and see that the answer stays put.

## When it fails
`solve` returns a solution only if it converged, every piece is within tolerance and every condition is met. Otherwise it fails with a `bvp.Error`, which prints as a sentence. A failure in one of your own functions is passed on as it is.

| Error | What to do |
|-|-|
| `wrong_condition_count`, `wrong_equation_count`, `too_many_starting_points`, `bad_…` | Mend the call, as the message says. |
| `mesh_limit` | Raise `max_points` or `tolerance`. It says which piece fitted worst. |
| `too_narrow` | The equations jump or blow up at the place that it names. Make a jump a required point. |
| `no_convergence` | Improve the guess. One way is to solve an easier problem first, and pass `guess: x => easier.at(x)` with `required_points: copy easier.mesh()`. Or there may be no solution. |
| `singular` | Check that the conditions pin the curve down. A guess of all zeros can't find a frequency. |
| `equations_not_finite`, `conditions_not_finite` | Your function gave an infinity or a NaN. For the equations, it names an x where they did so for finite values. They're called at both ends, so give a term such as `y[1] / x` its limit at 0. Slopes near the largest float can also overflow the solver's own numbers, and then it names the x of that overflow. |
| `condition_not_met` | Divide that condition by its typical size, or raise `condition_tolerance`. |

## What's proved
These hold for any equations, conditions and guess.
- A solution's mesh strictly increases, runs from `from` to `to`, has every required point and has at most `max_points` points.
- A solution has one residual for each piece, and none is over tolerance or NaN, so running out of points is never success. The solver checks the residuals on every call, and the proof shows that nothing gets past that check.
- Solving doesn't start until the conditions have been counted, and a wrong number of them never gives a solution.
- Each refinement is given the latest residuals and your tolerance. It keeps every point, puts none inside a piece that's within tolerance, and adds as many as there are pieces over it. It fails with `mesh_limit` exactly when that would be too many.

## What's only tested
The numerical work is tested and not proved: that a solution is found at all, that it's accurate and continuous, and that its residuals are measured rightly. The tests use closed forms, standard hard problems, generated problems whose residuals are measured again at many more places, and a plain model of the refinement. Which error a malformed problem gets is tested too, and so is the x that's named when the equations break down. That the conditions are met is checked on every call, and so are the indexes in the numerical code.
