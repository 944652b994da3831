# Notes

## Open questions about the spec
- **Does rule 16 cover a curve that's carried past the edge by more than rounding?** A coarse mesh or a Newton step can do that, as with the square root of a value that gets to 0 where no condition holds it. Today that can still fail, and README.md advises smoothing the root.
- **Should a square pulse that's narrower than the limit for a jump be refused, if only one of its ends is required?** By the ticket its other end is a jump at that point too, so today it's stepped over, however tall it is. README.md says to require both ends.

## What must always hold
1. The mesh strictly increases.
2. The mesh always has both ends and every point that I required.
3. If I give the wrong number of conditions, I'm told so before any solving starts.
4. A piece that's within tolerance isn't subdivided.
5. Success means that every piece is within tolerance and my conditions are met. Hitting the mesh limit is never success.
6. The curve that I get is continuous, and the residuals that come with it are its own.
7. When my equations break down at some x, and I'm told so, the x that I'm told is one where they do. They break down where they're given finite numbers, and give back an infinity or a NaN.
8. Where they break down at only one x, the order in which I list my values doesn't change the x that I'm told.
9. The errors that residuals ignore never add up to a wrong curve that's called a success.
10. A finite jump in my equations at a point that I required, inside the interval or at an end, is never the reason that I get no solution. That's so wherever the point is, at or near 0 too, and for a jump within README.md's limit of it.
11. When I hit the mesh limit, I'm told truly whether Newton's method had converged.
12. When I ask for an accuracy, success means that every estimate is within it, and the estimates are those of the very curve and constants that I get.
13. If I don't ask for an accuracy, that option changes no answer and costs no time.
14. The order of my starting mesh, and any repeats in it, never change the answer.
15. If I give no starting mesh, that option changes no answer and costs no time.
16. If my solution touches the edge of where my equations are defined, as 0 is for y^1.5, rounding there never costs me the solution or gives me a false estimate.

## Other rules
- A piece's residual is the relative error in its slope, as README.md defines it.
- Without `accuracy`, success is judged by the residuals and the conditions, and not by the curve's error. README.md has to keep its warning about a problem that only just lacks a solution, and to offer `accuracy` wherever it warns of a wrong success.
- An `accuracy` that isn't finite and more than 0 is `bad_accuracy`, before any of my functions is called.
- An estimate is twice the largest gap between my solution and its check, at the ends and middles of the check's pieces. The check starts from my solution, with every piece halved that can be. Its points don't count toward `max_points`. If it doesn't converge, or the solver fails on it, its estimates are infinite.
- A check has to converge by the values' own sizes, however tiny, unless I gave scales. If it only converges by scales of 1, it can show what's over the accuracy, but can't pass a solution.
- An estimate is within the accuracy if it's finite, and at most `accuracy` times its size. Sizes are read from my solution, and not from its check. A scale that I gave is a floor for a size, and no other scale is.
- A solution that's accurate enough is returned as it is. Otherwise the solver carries on from it, and may lower the tolerance and the scales, but never raises them. Rules 4 and 5 speak of the tolerance in force.
- Carrying on keeps to the first solution, even if that's far from my guess. README.md has to keep its advice on `scales` for tiny values.
- The work also ends after 8 rounds that add no point, as when every piece fits exactly. The cause is then the last check's failure, if it had one.
- While it carries on, a retry goes back to the last solution that was checked, and not to my guess. `max_retries` counts the retries of the whole call.
- A call that fails without `accuracy` fails in the same way with it. Once a first solution is found, any failure of the solver's own is the cause in an `accuracy_not_reached`. That names what was furthest over at the last check, as a share of its size, and the first wins a tie. A failure of my own functions is always passed on, even if it's a `bvp.Error`.
- A piece's slope and residual ignore an error in how much a value rises across it, if that's no larger than the rounding of its two values plus 1e-20 of the value's scale. If such errors add up to more than the tolerance over a run of pieces, Newton's method hasn't converged. Nothing else is ignored, however narrow the piece.
- A solution's constants are finite. A constant that runs off to infinity is `no_convergence`, even if the conditions would be met there.
- If the equations break down at several places for the guess, the first that's met is named. That's the leftmost piece's start, then its end, then its middle.
- A guess or a step that's past the edge of the equations' domain only by its own rounding is moved back inside, and that breakdown isn't reported. For a guess, that's 4 × 2⁻⁵² of a value's largest magnitude. A curve that's really past the edge isn't moved.
- A breakdown between the guess's points gets no retry. README.md has to keep its advice on `starting_pieces`.
- Hitting the mesh limit is a failure that names the worst piece, and returns no curve. A residual that's NaN is the worst of all. That goes for a retry that runs out of points too.
- A `Misfit` says that Newton's method converged only if its steps settled on the last mesh, and the curve bears that out. It has to meet the conditions, and rise as the equations ask to within the tolerance or 1e-6, whichever is more. Errors that rounding the values would cause don't count against it.
- `from` has to be less than `to`. A backward interval is refused, and isn't turned around.
- Required points may be unsorted, repeated or at the ends. One outside the interval is refused.
- Without a starting mesh, the first mesh is spaced evenly between each two required points.
- A starting mesh with a point that isn't finite is `bad_starting_mesh`, before any of my functions is called. The failure names no point, since which comes first depends on the order (rule 14).
- A starting mesh's points that are in the interval are sorted, with repeats counted once, and numbered from 0 to n. A point of -0 counts as 0. With m for `starting_pieces`, or 1 if that's 0, all are picked if n is at most m. Otherwise those numbered i × n / m, rounded down, are picked, for each i from 0 to m.
- The first mesh is then the picked points, the ends and my required points, even if none was picked, so it can have more than `starting_pieces` pieces. Only those count toward `max_points`, though `starting_pieces` still has to be less than that.
- A picked point is an ordinary one, and the equations are called right on it, unless I also required it, or it's in a stretch that's skipped for a jump. One that's within 8 × 2⁻⁵² of its own size from a required point or an end is left out of the first mesh, whether or not the equations jump there. That doesn't make the end required.
- README.md has to advise `starting_mesh` for starting from an easier problem, with an example that steps a parameter.
- Each refinement halves all of the pieces that are over tolerance. If there isn't room for all of them it fails, so it can stop short of `max_points`. Points are never removed.
- At a required point inside the interval, the equations are called a few rounding errors to each side of it, and not on it, so a breakdown there is named at such an x. The exception is two required points with no number between them, where they're called at the first, or at the second if the first is the interval's start. Where slopes jump, `slope_at` gives the later piece's.
- On each mesh, the equations are also tried as far from each required point as README.md's limit for a jump, to see whether they jump in between. Only if they do is that side's stretch skipped: for any x in it, even a picked point, they're called just past it. So a real layer or power law that's as narrow is still followed, unless there's a jump in the same stretch. A breakdown is no jump.
- The equations may jump at an end only if it's a required point. They're then called a few rounding errors inside it, and the curve, its residuals and `slope_at` follow what they give there. That's so even if no jump shows at the guess. So where rounding decides which solution is found, or whether one is, requiring an end can change that.
- A required end is called as if it weren't required where the equations just inside it can't be trusted. That's if they break down there, if there's a layer in between that moves a value by more than the tolerance, or if they blow up or have lost their digits while the end's own are like those further in, as with `y[1] / x` and its limit.
- A wrong limit for a term such as `y[1] / x` is no finite jump (rule 10), since the equations just inside the end blow up. So it can fail even at a required end, and README.md has to ask for the true limit.
- A breakdown at a required end is no jump, and is named at exactly that end. The end is tried with the values that each mesh starts from, and with those that it converges to.
- The guess is called again on a finer mesh after a retry, and the equations and conditions are called with values that are only being tried. All three should give the same answer for the same arguments.
- Before a problem is called singular, the equations and conditions are tried with one value at a time moved ever further, as far as 1e240 times its size, in case a large term hid its effect. A failure of theirs out there is passed on like any other.
- A problem that looks singular on a mesh is tried again as if no piece were over 100 times as wide as its thinnest layer. If that mends it, one rough step is taken, the pieces that are then over tolerance are halved, and solving starts again from the guess. That doesn't count toward `max_retries`. If no piece is over, it's still `singular` (rule 4).
- README.md has to keep its known limits, and say which sound problems can be called singular.
- If a problem has several solutions, the guess decides which is found.
