# Reviews

## 2027-01-08, at daae4e5
**Tried,** from a caller that isn't committed:
- Twelve layer, spike and wave problems with known answers, at thicknesses from 1e-1 to 1e-8, with and without `accuracy` and a starting mesh. Every success with `accuracy` had an estimate for y that covered its true error.
- 13,500 starting meshes with slivers from 1e-17 to 1e-6 wide, on nine problems. None gave a wrong curve, and only bug 3 made any fail.
- Thinning layers, moving fronts and moving sources, in steps of many sizes. Jumps that are found by arithmetic on x. Problems with no solution or many, lengths from 1e-9 to 1e13, README.md's examples and test/large.stet.

Nothing panicked or took minutes. All three bugs are sound problems that get no solution. Options that aren't named are the defaults.

### Bug 1. A linear problem with one solution is called `singular`
- **Input:** the ticket's thinning layer, with no starting mesh. That's `[y[1], -y[1] / 1e-7]` from 0 to 1, with y(0) = 0, y(1) = 1 and a guess of `[x, 1.0]`.
- **Right answer:** y(1e-7) = 0.63212, since the only solution is 1 - exp(-x / 1e-7). With `starting_pieces: 20` the package finds it, on 17,735 points.
- **What it did:** it failed at once with `singular`, "the equations and conditions don't single out one solution near the guess". That's untrue, and README.md's advice to check the conditions leads nowhere. It does the same with the exact solution as the guess, and with `scales: [1.0, 1e7]`. The values' sizes are 1e7 apart, and README.md only warns of 1e12.
- **Stepping as README.md advises runs into it too.** Start at a thickness of 1e-2, multiply by 0.9 each time, and pass the last mesh as `starting_mesh`. Step 110, at 9.3e-8, is `singular`. With the last curve as the guess too, step 117 is. Factors of 0.85 and 0.95 also fail, though the ticket's 0.1 gets to 1e-8.

### Bug 2. A jump at a required 0 fails when a mesh point is near it (rule 10)
- **Input:** `[y[1], if x + 1.0 < 1.0 { y[0] } else { 4.0 * y[0] }]` from -1 to 1, with y(-1) = 0, y(1) = 1, a guess of zeros, `required_points: [0.0]` and `tolerance: 1e-6`. This is a rod whose material is chosen by the distance from its left end.
- **Right answer:** y(0) = 0.162779. The package gives that for `x < 0.0`, and solves this very problem at the default tolerance. Rounding moves this jump by only 5.6e-17, and the tests count a jump that's moved by rounding under rule 10 at every required point but 0.
- **What it did:** `too_narrow` at -5.55e-17, with the advice to make the jump a required point. `starting_pieces: 40` in place of the tolerance does the same, and `accuracy: 1e-8` gives `accuracy_not_reached`.
- **A starting mesh brings it on too.** y' = `min((x + 1.0).floor(), 1.0)` from -1 to 1, with y(-1) = 0, 0 required and `starting_pieces: 20`, gives y(1) = 1. With a starting mesh made by adding 0.1 to -1 twenty times, which has -1.4e-16 in it, it's `too_narrow`.
- **So does a required point that's only near 0.** Take y'' = `(1.0 + ((x + 1.0) / 0.1).floor()) * y[0]` with the first input's conditions, and require `-1.0 + F64(i) * 0.1` for i from 0 to 20. It's `too_narrow` at 0.09999999999999996, which is 1.3e-16 from a required point.

### Bug 3. A picked point that's a rounding error from an end loses the solution
- **Input:** a pellet with its center at 1, and its true limit there as README.md asks. That's `[y[1], if x == 1.0 { 4.0 * y[0] / 3.0 } else { 4.0 * y[0] + 2.0 * y[1] / (1.0 - x) }]` from 0 to 1, with y(0) = 1, y'(1) = 0 and a guess of zeros. The starting mesh is made by adding 0.1 to 0 ten times, so it ends on 0.9999999999999999.
- **Right answer:** y(1) = 2 / sinh 2 = 0.55144, which it gives on 11 points with no starting mesh. The user gave the same even spacing, and the equations don't jump.
- **What it did:** `too_narrow`, for the piece from 0.9999999999999999 to 1. Legendre's equation does the same. So does a mesh of tenths on an interval that ends at `0.1 * 3.0`. Requiring the end gets around it for the first two.

### For the owner to decide
README.md names the first two gaps, but each gives a wrong curve as a success.
1. **Should a starting mesh be able to hide a feature that the even mesh finds?** Take y'' = -exp(-((x - c) / 0.01)²) / (0.01 √π), with y(0) = y(1) = 0. Solve it for c = 0.2, and pass that mesh on for c = 0.3. It gives y(0.5) = 2e-17, where the truth is 0.15. It's right with no starting mesh, or with `accuracy: 1e-6`. README.md's example of a moving front invites this use.
2. **Should growth from a small start need `scales`?** y' = y with y(0) = 1e-9, from 0 to ln 1e9 and a guess of 0, ends on 0.718, where the truth is 1. From 1e-6 it ends on 0.968, and from 1e-12 on 0.129. A scale of the start's size mends each. But README.md's bold warning is for values that are far below 1, and a user may not count one that gets to 1.
3. **Should a problem with endless solutions be refused?** y'' = y, with y(0) + 0.7 y(1) = 1 and 0.3 times that as the second condition, returns one of them, even with `accuracy`. It's a true solution, but nothing says that it's arbitrary.
4. **Is it enough that a stepped mesh is usually small?** The ticket's layer stays under 500 points in its steps of 0.1. In steps of 0.7 it gets to 2,891, and in steps of 0.8 to 34,367 just below 1e-8.
