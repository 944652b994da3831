# Notes

## Open questions about the spec
- **What is a piece's residual?** The spec doesn't define it. Here it's how far the cubic's slope is from what the equations ask for, relative to the size of that slope. It measures how well the equations are met, and isn't a bound on the distance from the true curve.
- **Should hitting the mesh limit still return a curve?** The spec only says that it isn't success. Here it's a failure, which says where the fit was worst and has no curve that could be mistaken for an answer.

## What must always hold
1. The mesh strictly increases.
2. The mesh always has both ends and every point that I required.
3. If I give the wrong number of conditions, I'm told so before any solving starts.
4. A piece that's within tolerance isn't subdivided.
5. Success means that every piece is within tolerance and my conditions are met. Hitting the mesh limit is never success.
6. The curve that I get is continuous, and the residuals that come with it are its own.
