# Notes

## Rules that must always hold
1. A stale or faulty sensor never rules out a pipe. One that's stuck at a believable level, with nothing
   to contradict it, can't be told from a good one, and comes under rule 8.
2. Every suggested stretch is connected to the flooded manhole by pipes listed in the report. In a
   short report, that goes for Stretch A.
3. A map request that failed is shown as an unexplored branch, and never as a dead end.
4. With one blockage, the blocked pipe is never dropped, whether by a sensor or by a true look: it's in
   a suggested stretch, or beyond an unexplored branch. This covers the pipes that were fetched, and not
   a fork or a way round beyond side branches that were cut short. A stretch that a short report doesn't
   show is still suspected, and comes under rule 10.
5. Water levels are never compared across a pipe that either end calls pumped, whether to rule out,
   rank or discredit.
6. The crew is only sent to open a manhole that the map says is accessible, and never one that they
   couldn't open. They're never asked again about one that they've looked in.
7. There's never a report for an address that only resembles the one typed.
8. Whenever one sensor alone rules pipes out, the report names it and says where to look if it's wrong.
   It isn't alone if another in its manhole would rule out the same pipes by itself, and level water
   isn't if other manholes' sensors or looks would. Nor is a sensor named if its normal flow only closes
   a way round, off the listed routes.
9. No sensor outweighs a look that's used.
10. A short report has the same Stretch A, the same thing to do first, the same requests and the same
    exit code as the full one. It always says how many stretches it doesn't show, if there are any.
11. The order in which the map lists pipes never changes how likely a stretch is.
12. The report never blames `--reach` for a manhole that's within it.

## Other rules
These add to what SPEC.md and README.md say.

### Requests and the walk
- An address's extra spaces are those at its ends or before a comma, and all but one in a run. The map
  is asked for the address as it was typed.
- A server gets at most four requests at a time. Each has 5 seconds, and a second try if that may help.
- After a wait, the refused requests go first, one at a time. One fails at its second refusal, and not
  its third, if the server has just made another fail with the same wait, and has answered nothing since.
- A wait that would end after the time limit fails its request at once, and holds back no other. If
  `MAP_URL` and `SENSORS_URL` are the same, they share their waits.
- The walk asks for every manhole that known pipes put within `--reach` below the flood, or within
  `--branch-reach` above one of those, whichever answer showed the pipes. It never crosses a pump. The
  sensors that are read are those in the manholes that it fetched.
- A 404 for a manhole is a failed request, like any answer that can't be read or that the time limit
  cuts off.
- A pipe is known by its id, its ends and its kind. It may be pumped even if its ends also disagree on
  which way it runs. Its length and diameter are those that were sent first, but if both ends were asked
  for together, the smaller diameter counts.

### Sensors
- A reading isn't used if the map lacks its manhole's cover or channel height. A cover that isn't above
  its channel makes both unknown.
- Water that's too high to flow freely but isn't backed up is inconclusive. So is free flow that's no
  more than 0.15 m under the flood. SENSORS describes each sensor by its own reading, and not by the one
  that counts for its manhole.
- If water reads over 0.15 m higher than in the same manhole, or than in one that drains to it by
  gravity, the sensors of both manholes aren't used. The flood counts as a reading too, whatever a sensor
  there says, and one that's too low for the flood to be happening discredits no other manhole's. A side
  branch that's level with the flood also counts as a reading at its junction, if it has no other way to
  drain.
- A sensor beyond a pipe that may be pumped is still used if other pipes join it to the flood, with or
  against the flow, and its normal flow still ends a route. But a stretch with that pipe between the
  water above and below it is ranked as if nothing were known below.
- A sensor on a side branch ranks stretches, and never rules one out. The one that's nearest its junction
  counts, and if two that disagree are equally near, it's the one that's level with the flood.

### Ruling out and ranking
- The blockage is only sought downstream of the flood. But a known fork upstream of the suspected pipes
  is an unexplored branch, since a blockage in its other outlet would send more sewage this way.
- Water that's level with the flood rules out only pipes that every known way to it passes through,
  counting ways that back up against the flow. Where routes meet, it rules out no inlet. If a request
  failed for a manhole that the flood could fill, all such unfetched manholes count as joined.
- A pipe that several manholes rule out names the one that's fewest pipes away, be it a look or a sensor.
- A pump is likely if its wet well is backed up. Among stretches that rank the same, the one that's
  fewest pipes from the flood comes first.
- A gravity stretch is unlikely if, on any way down from it, the first water that's known is level with
  the flood or was found full. Its Below line names the nearest such manhole. Even a way that loops back
  counts, since a map that contradicts itself can't settle it. With no such water, the nearest signs
  count, and of those that are equally near, the one that ranks the stretch higher.
- If the flood's height is unknown, free flow rules nothing out but ranks as normal flow. So a full look
  sets aside any that drains to it.

### The crew
- If several manholes are given as both full and low, the refusal names the first such `--low`. It
  comes before any request.
- A look goes by each sensor's own reading, so it can set aside just one of another manhole's two. A low
  look sets aside no sensor up a side branch, even one that counts as a reading at its junction. A look
  that isn't used sets none aside, so one in its manhole can still get an `Only sensor` line.
- If both the map and the crew say that a manhole can't be opened, the crew's reason is printed.
- Each stretch has its own steps, so a manhole that two share can be in the order twice.
- The report warns of each known pump that feeds the flood's pipes.
- If a short report needs other stretches' pipes to join Stretch A to the flood, it lists just those on
  the way with the fewest pipes, or the first listed of such ways. Each still names its stretch. The two
  kinds of a pipe that's listed twice are kept or left out separately.
