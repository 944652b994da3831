# Notes

## Open questions about the spec
- **What is a piece's residual?** The spec doesn't define it. Here it's how far the cubic's slope is from what the equations ask for, relative to the size of that slope, as README.md sets out.
- **Should success also need a small error, and not just small residuals?** The spec only speaks of residuals, so that's the test. A problem that only just lacks a solution, as at a resonance, can then succeed with a huge curve that does meet the equations to within tolerance. Refusing it would take an estimate of the error, and a limit on it that the spec doesn't give.
- **Should hitting the mesh limit still return a curve?** The spec only says that it isn't success. Here it's a failure, which says where the fit was worst and has no curve that could be mistaken for an answer.

## What must always hold
1. The mesh strictly increases.
2. The mesh always has both ends and every point that I required.
3. If I give the wrong number of conditions, I'm told so before any solving starts.
4. A piece that's within tolerance isn't subdivided.
5. Success means that every piece is within tolerance and my conditions are met. Hitting the mesh limit is never success.
6. The curve that I get is continuous, and the residuals that come with it are its own.

## Other rules
- `from` has to be less than `to`. A backward interval is refused, and isn't turned around.
- Required points may be unsorted, repeated or at the ends. One outside the interval is refused.
- The first mesh is spaced evenly between each two required points.
- Each refinement halves all of the pieces that are over tolerance. If there isn't room for all of them it fails, so it can stop short of `max_points`. Points are never removed.
- At a required point inside the interval, the equations are called a few rounding errors to each side of it, and not on it. Where slopes jump, `slope_at` gives the later piece's.
- The guess is called again on a finer mesh after a retry, and the equations and conditions are called with values that are only being tried. All three should give the same answer for the same arguments.
- If a problem has several solutions, the guess decides which is found.
