# Reviews

## 2027-01-08, at daae4e5
**Tried,** from a caller that isn't committed:
- Twelve layer, spike and wave problems with known answers, at thicknesses from 1e-1 to 1e-8, with and without `accuracy` and a starting mesh. Every success with `accuracy` had an estimate for y that covered its true error.
- 13,500 starting meshes with slivers from 1e-17 to 1e-6 wide, on nine problems. None gave a wrong curve, and only bug 3 made any fail.
- Thinning layers, moving fronts and moving sources, in steps of many sizes. Jumps that are found by arithmetic on x. Problems with no solution or many, lengths from 1e-9 to 1e13, README.md's examples and test/large.stet.

Nothing panicked or took minutes. All three bugs are sound problems that get no solution. Options that aren't named are the defaults.

### Bug 1. A linear problem with one solution is called `singular`
- **Input:** the ticket's thinning layer, with no starting mesh. That's `[y[1], -y[1] / 1e-7]` from 0 to 1, with y(0) = 0, y(1) = 1 and a guess of `[x, 1.0]`.
- **Right answer:** y(1e-7) = 0.63212, since the only solution is 1 - exp(-x / 1e-7). With `starting_pieces: 20` the package finds it, on 17,735 points.
- **What it did:** it failed at once with `singular`, "the equations and conditions don't single out one solution near the guess". That's untrue, and README.md's advice to check the conditions leads nowhere. It does the same with the exact solution as the guess, and with `scales: [1.0, 1e7]`. The values' sizes are 1e7 apart, and README.md only warns of 1e12.
- **Stepping as README.md advises runs into it too.** Start at a thickness of 1e-2, multiply by 0.9 each time, and pass the last mesh as `starting_mesh`. Step 110, at 9.3e-8, is `singular`. With the last curve as the guess too, step 117 is. Factors of 0.85 and 0.95 also fail, though the ticket's 0.1 gets to 1e-8.

### Bug 2. A jump at a required 0 fails when a mesh point is near it (rule 10)
- **Input:** `[y[1], if x + 1.0 < 1.0 { y[0] } else { 4.0 * y[0] }]` from -1 to 1, with y(-1) = 0, y(1) = 1, a guess of zeros, `required_points: [0.0]` and `tolerance: 1e-6`. This is a rod whose material is chosen by the distance from its left end.
- **Right answer:** y(0) = 0.162779. The package gives that for `x < 0.0`, and solves this very problem at the default tolerance. Rounding moves this jump by only 5.6e-17, and the tests count a jump that's moved by rounding under rule 10 at every required point but 0.
- **What it did:** `too_narrow` at -5.55e-17, with the advice to make the jump a required point. `starting_pieces: 40` in place of the tolerance does the same, and `accuracy: 1e-8` gives `accuracy_not_reached`.
- **A starting mesh brings it on too.** y' = `min((x + 1.0).floor(), 1.0)` from -1 to 1, with y(-1) = 0, 0 required and `starting_pieces: 20`, gives y(1) = 1. With a starting mesh made by adding 0.1 to -1 twenty times, which has -1.4e-16 in it, it's `too_narrow`.
- **So does a required point that's only near 0.** Take y'' = `(1.0 + ((x + 1.0) / 0.1).floor()) * y[0]` with the first input's conditions, and require `-1.0 + F64(i) * 0.1` for i from 0 to 20. It's `too_narrow` at 0.09999999999999996, which is 1.3e-16 from a required point.

### Bug 3. A picked point that's a rounding error from an end loses the solution
- **Input:** a pellet with its center at 1, and its true limit there as README.md asks. That's `[y[1], if x == 1.0 { 4.0 * y[0] / 3.0 } else { 4.0 * y[0] + 2.0 * y[1] / (1.0 - x) }]` from 0 to 1, with y(0) = 1, y'(1) = 0 and a guess of zeros. The starting mesh is made by adding 0.1 to 0 ten times, so it ends on 0.9999999999999999.
- **Right answer:** y(1) = 2 / sinh 2 = 0.55144, which it gives on 11 points with no starting mesh. The user gave the same even spacing, and the equations don't jump.
- **What it did:** `too_narrow`, for the piece from 0.9999999999999999 to 1. Legendre's equation does the same. So does a mesh of tenths on an interval that ends at `0.1 * 3.0`. Requiring the end gets around it for the first two.

### For the owner to decide
README.md names the first two gaps, but each gives a wrong curve as a success.
1. **Should a starting mesh be able to hide a feature that the even mesh finds?** Take y'' = -exp(-((x - c) / 0.01)²) / (0.01 √π), with y(0) = y(1) = 0. Solve it for c = 0.2, and pass that mesh on for c = 0.3. It gives y(0.5) = 2e-17, where the truth is 0.15. It's right with no starting mesh, or with `accuracy: 1e-6`. README.md's example of a moving front invites this use.
2. **Should growth from a small start need `scales`?** y' = y with y(0) = 1e-9, from 0 to ln 1e9 and a guess of 0, ends on 0.718, where the truth is 1. From 1e-6 it ends on 0.968, and from 1e-12 on 0.129. A scale of the start's size mends each. But README.md's bold warning is for values that are far below 1, and a user may not count one that gets to 1.
3. **Should a problem with endless solutions be refused?** y'' = y, with y(0) + 0.7 y(1) = 1 and 0.3 times that as the second condition, returns one of them, even with `accuracy`. It's a true solution, but nothing says that it's arbitrary.
4. **Is it enough that a stepped mesh is usually small?** The ticket's layer stays under 500 points in its steps of 0.1. In steps of 0.7 it gets to 2,891, and in steps of 0.8 to 34,367 just below 1e-8.

## 2027-01-08, a second review, at 44a9b71
**Tried,** from callers that aren't committed, with and without `accuracy`:
- Unknown constants: a string's modes up to the 50th, buckling loads, a quantum oscillator, a limit cycle's period, taut and slack cables, and constants as small as 1e-12.
- Nonlinear problems: those of Bratu near its fold, Troesch, Blasius and Burgers, a radiating end, and roots and fractional powers of a value that gets to 0.
- Periodic conditions, a beam, 200 equations, stiff decay, steep growth, kinks, poles at required points, intervals far from 0, and equations that are rounded to F32.

Nothing panicked or took minutes. The code hasn't changed since the review above, so its bugs stand, and the numbers here carry on from it. The interval is 0 to 1 and the options are the defaults, unless they're named.

### Bug 4. A solution that misses its `accuracy` succeeds, with an estimate near 1e-15
- **Input:** a tank that fills from empty and spills over a weir. That's `[2.0 - y[0].pow(1.5)]`, with y(0) = 0, a guess of `[x]` and `accuracy: 1e-10`.
- **Right answer:** y(1) = 1.2690542993, as Runge-Kutta gives in 800,000 steps, or else `accuracy_not_reached`. With `y[0].abs().pow(1.5)`, which has the same solution, the package gets that on 291 points. So halving does shrink this error, and README.md's "An estimate is no bound" doesn't excuse it.
- **What it did:** it succeeded on 26 points, with y(1) = 1.2690542781 and `errors` of [8.9e-16]. That's off by 2.1e-8, which is 170 times what the accuracy allows, and 24 million times the estimate.
- **It's common.** Put each of 1 to 100 in place of the 2, and compare with the `abs` form. All succeed, but 76 miss an accuracy of 1e-10, and 36 miss 1e-8. The worst is 75, which is off by 3.9e-7 of its size. Bug 5's rod, from a guess of zeros, misses 1e-8 in 18 of its 89 successes.

### Bug 5. An easy problem with a fractional power of a value that's 0 at an end fails by chance
- **Input:** a heated rod that's cooled by free convection. That's `[y[1], y[0].pow(1.25) - q]` for q = 10, with y(0) = y(1) = 0. The guess is the uncooled rod, `[q * x * (1.0 - x) / 2.0, q * (0.5 - x)]`, which is about 10% too high.
- **Right answer:** y(0.5) = 1.13220. There's only one solution, and it's never negative. With `y[0].abs().pow(1.25)`, the package finds it on 15 points.
- **What it did:** `no_convergence`, "the guess is too far off or there's no solution", though q = 9 and q = 11 are solved. For q from 1 to 100, 12 fail from this guess, and 10 from a guess of zeros, starting with q = 2. None fails in the `abs` form.
- **Stepping as README.md advises runs into it too.** Solve q = 1 from zeros, and add 1 each time, passing on the last curve and mesh. It's `no_convergence` at q = 29.

### Bug 6. A pellet with a dead core runs out of points, even from its exact solution
- **Input:** `[y[1], 48.0 * max(y[0], 0.0).sqrt()]`, with y'(0) = 0, y(1) = 1 and a guess of `[1.0, 0.0]`. These equations are finite and continuous for every value.
- **Right answer:** y(0.75) = 0.0625, since the only solution is max(2x - 1, 0)⁴. With `scales: [1e-4, 1.0]` the package finds it on 141 points. But y gets to 1, so nothing in README.md suggests that scale.
- **What it did:** `mesh_limit`, with "the guess may be too far off or there may be no solution". It does the same with the exact solution as the guess, even with 0.5 required. With 20 in place of 48 it reports convergence, for which README.md advises more points or a higher tolerance. A tolerance of 1e-3 works, but a limit of 3 million points leaves the same residual, 1.4e-4.

### For the owner to decide
README.md comes near to naming both gaps, but each can give an unwanted curve as a success.

5. **Should a guess that's an exact solution be able to lead to another one?** Take README.md's string, with k = 16π and a guess of `[sin(16πx) / 16π, cos(16πx)]`. It returns k = 24π, even with `accuracy: 1e-6`, and the 21st mode returns the first. Modes 1 to 15 are right, but 21 of the next 26 aren't. Each answer is a true mode, so nothing looks wrong, and NOTES.md says that the guess decides. `starting_pieces: 100` mends both examples, but README.md only warns of narrow features.
6. **What should a user do about growth by more than about 1e14?** y'' = y, with y(0) = 1, y'(0) = 0 and the exact solution as the guess, is solved from 0 to 32. From 0 to 34 it's `singular`. README.md advises `scales` for that. But with the values' own size, 3e14, as both scales, it succeeds with y(34) = 2.9e11, where the truth is 2.9e14. Adding `accuracy: 1e-6` refuses that curve, but finds no other.
