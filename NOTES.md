# Notes

## What must always hold
1. The mesh strictly increases, and always has both ends and every point that I required.
2. If I give the wrong number of conditions, I'm told so before any solving starts.
3. A piece that's within the tolerance in force isn't subdivided.
4. Success means that every piece is within that tolerance, my conditions are met, and every estimate is within any accuracy that I asked for.
5. Hitting the mesh limit is never success, and I'm told truly whether Newton's method had converged.
6. The curve that I get is continuous. The residuals and any estimates are those of that very curve and its constants.
7. The errors that residuals ignore never add up to a wrong curve that's called a success.
8. When I'm told that my equations break down at some x, they were given finite numbers there, and gave back an infinity or a NaN. If they do so at only one x, the order of my values doesn't change the x that I'm told.
9. A finite jump in my equations at a point that I required is never the reason that I get no solution. That's so wherever the point is, at an end or near 0 too, and for any jump within the limit that README.md gives in "A jump". A square pulse that's narrower than that limit needs both of its ends required.
10. The order of my starting mesh, and any repeats in it, never change the answer.
11. If my solution touches the edge of where my equations are defined, as 0 is for y^1.5, rounding there never costs me the solution or gives me a false estimate. This covers only rounding, and not a curve that a coarse mesh or a Newton step carries further.

## Other rules
These are the ones that neither SPEC.md nor README.md gives.

### The call
- `from` has to be less than `to`. An empty or backward interval is refused, and isn't turned around.
- Required points may be unsorted, repeated or at the ends. One outside the interval is refused.
- An `accuracy` that isn't finite and more than 0 is `bad_accuracy`. That and `bad_starting_mesh` come before any of my functions is called. The second names no point, since which comes first depends on the order (rule 10).
- The guess is called again after a retry, and the equations and conditions are called with values that are only being tried. All three should give the same answer for the same arguments.

### The mesh
- In a starting mesh, -0 counts as 0.
- Each refinement halves all of the pieces that are over tolerance. If there isn't room for all of them it's `mesh_limit`, even in a retry, so it can stop short of `max_points`. A residual that's NaN counts as the worst of all.

### Convergence
- If the errors that residuals ignore add up to more than the tolerance over a run of pieces, Newton's method hasn't converged. Nothing but what README.md names in "A residual" is ignored, however narrow the piece.
- A `Misfit` says that Newton's method converged only if its steps settled on the last mesh, and the curve bears that out. It has to meet the conditions, and rise as the equations ask to within the tolerance or 1e-6, whichever is more. Errors that rounding the values would cause don't count against it.
- A constant that runs off to infinity is `no_convergence`, even if the conditions would be met there.
- Before a problem is called singular, the equations and conditions are tried with one value at a time moved ever further, as far as 1e240 times its size, in case a large term hid its effect. A failure of theirs out there is passed on like any other.
- A problem that looks singular on a mesh is tried again as if no piece were over 100 times as wide as its thinnest layer. If that mends it, one rough step is taken, the pieces that are then over tolerance are halved, and solving starts again from the guess. That doesn't count toward `max_retries`. If no piece is over, it's still `singular` (rule 3).

### Accuracy
- Only a scale that I gave is a floor for a size, and not one that the solver has lowered or the default of 1.
- The check starts from my solution. If the solver fails on the check in any way, the estimates are infinite.
- A check has to converge by the values' own sizes, however tiny, unless I gave scales. If it only converges by scales of 1, it can show what's over the accuracy, but can't pass a solution.
- While the solver carries on, a retry goes back to the last solution that was checked. The work ends after 8 rounds that add no point, as when every piece fits exactly. The cause is then the last check's failure, if it had one.
- What's furthest over the accuracy is judged as a share of its size, and the first wins a tie.

### Required points
- At a required point inside the interval, the equations are called a few rounding errors to each side of it, and not on it, so a breakdown there is named at such an x. The exception is two required points with no number between them, where they're called at the first, or at the second if the first is the interval's start. Where slopes jump, `slope_at` gives the later piece's.
- On each mesh, the equations are also tried as far from each required point as the limit that README.md gives in "A jump". Only if they jump in between is that side's stretch skipped: for any x in it, they're called just past it. A real layer or power law in the same stretch is then skipped too. A breakdown is no jump.
- At a required end, the equations are called a few rounding errors inside it, even if no jump shows at the guess. So where rounding decides which solution is found, or whether one is, requiring an end can change that.
- A required end is called as if it weren't required where the equations just inside it can't be trusted. That's if they break down there, if there's a layer in between that moves a value by more than the tolerance, or if they blow up or have lost their digits while the end's own are like those further in, as with `y[1] / x` and its limit. Lost digits can still pass for a jump, as README.md says in "Known limits".
- A wrong limit for such a term is no finite jump (rule 9), since the equations just inside the end blow up. So it can fail even at a required end.

### Breakdowns
- If the equations break down at several places for the guess, the first that's met is named. That's the leftmost piece's start, then its end, then its middle. One that's between the guess's points gets no retry.
- A breakdown at a required end is no jump, and is named at exactly that end. The end is tried with the values that each mesh starts from, and with those that it converges to.
- A guess or a step that's past the edge of the equations' domain only by its own rounding is moved back inside, and that breakdown isn't reported. For a guess, that's 4 × 2⁻⁵² of a value's largest magnitude. A curve that's really past the edge isn't moved.
