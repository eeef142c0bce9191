# Notes

## Open questions
- SPEC.md gives neither server's API, so this project made them up. What do the utility's real ones
  look like, and do they need a token?
- SPEC.md doesn't say when a sensor is stale, how close two heights must be to count as level, or
  how far "nearby" is. A drainage engineer should confirm the figures that were chosen.

## Rules that must always hold
1. A stale or faulty sensor never rules out a pipe.
2. Every suggested stretch is connected to the flooded manhole by pipes listed in the report.
3. A map request that failed is shown as an unexplored branch, and never as a dead end.
4. The blocked pipe is never dropped: it's in a suggested stretch, or beyond an unexplored branch.
5. Water levels are never compared across a pump.
6. The crew is only sent to open a manhole that the map says is accessible.
