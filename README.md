# Which Manhole to Open

A command for a drain crew at an overflowing manhole. It walks the utility's sewer map outward from
the flooded address, reads the level sensors nearby, and puts all the water on one scale of heights.
The blockage is below water that's backed up and above water that flows normally, so it prints those
stretches, likeliest first, and an order for opening their manholes.

## Running it

    stet release -o out/which-manhole
    python3 demo/servers.py out/which-manhole 12 Quay Street

The demo runs it against stand-in servers for a small town. For real ones, set `MAP_URL` and
`SENSORS_URL`, and run `out/which-manhole` itself. [API.md](API.md) says what they have to answer.
No token is sent. This is part of the demo's report:

    WHERE TO LOOK
    Stretch A, likely: MH3 to MH7, 214 m along P3, P4, P5, P6
       Above: MH3 seems to be backed up level with the flood, going by MH20 on a side branch.
       Below: MH7 is flowing normally.
       MH4 can't be opened: under market stalls.
    Only sensor L2 says that MH2 is level with the flood. If MH2 is low, look upstream of it.
    Only sensor L7 says that MH7 is flowing normally. If MH7 is full, look downstream of it.

    ORDER FOR OPENING MANHOLES
    Full means water over the top of the outgoing pipe, or standing deep and still in it.
    A wet well is full over its high-water mark. Anything less is low.
    Run this again with --full ID, --low ID or --no-access ID for every manhole tried.
    1. Stretch A: open MH5 (Rope Walk, north end).
       If it's low, go to step 2.
       If it's full, go to step 3.

    UNEXPLORED BRANCHES
    MH21, by P21: unexplored, as the map request failed (the server answered 503).

The report goes on to list the pipes from the flood, and what was made of each sensor.

A pipe that only one of its ends calls pumped is listed as both kinds, and counts as a way that the
flood may take. Levels are never compared across it, and a sensor that only such pipes join to the
flood reads `not used: across a pipe that may be pumped`.

The address has to be one of the map's matches, ignoring case and extra spaces. Failing that, it can be
all that comes before one of a match's commas, so "12 Quay Street" finds "12 Quay Street, Eastport".
If no match is that close, or those that are drain to different manholes, they're listed for you to
choose one with `--manhole`.

If a server refuses a request with a `Retry-After` that ends within the time limit, it's sent nothing
new until the wait is over, and then the request is sent again. So a rate limit only slows the command
down while there's time left. A request that's refused three times fails.

| Option | What it sets | Default |
|-|-|-|
| `--manhole ID` | The flooded manhole, in place of an address | |
| `--full ID`, `--low ID` | A manhole that the crew found full, or low. Repeatable | |
| `--no-access ID` | A manhole that the crew couldn't open. Repeatable | |
| `--short` | A short report for a phone, with only Stretch A and the next step | |
| `--reach N` | How many pipes to follow downstream | 30 |
| `--branch-reach N` | How many pipes to follow up each side branch | 3 |
| `--max-age TIME` | The age past which a reading is stale | 15m |
| `--time-limit TIME` | How long to wait for each of the address, the map and the sensors | 30s |

| Exit code | Meaning |
|-|-|
| 0 | There's a report, and every request was answered |
| 1 | There's a report, but some requests failed, as one does in the demo |
| 2 | An option or a setting is wrong, a manhole is both full and low, or the address has no exact match, or leads to several manholes |
| 3 | The address couldn't be looked up |

## Telling it what the crew found

Nothing is kept between runs, so give every manhole that's been tried so far. Say that MH5 was full,
and MH6's cover wouldn't lift:

    python3 demo/servers.py out/which-manhole 12 Quay Street --full MH5 --no-access MH6

This is part of the second report:

    WHAT THE CREW FOUND
    MH5: full
    MH6: no access

    WHERE TO LOOK
    Stretch A, likely: MH5 to MH7, 113 m along P5, P6
       Above: MH5 was found full.
       Below: MH7 is flowing normally.
       MH6 can't be opened: the crew says so.
    Only sensor L7 says that MH7 is flowing normally. If MH7 is full, look downstream of it.

    ORDER FOR OPENING MANHOLES
    1. Stretch A: open MH7 (Rope Walk at Dock Road), and work from there.

- **Full** counts as water that's level with the flood, even where heights are unknown.
- **Low** counts as normal flow if the manhole stops flowing freely at least 0.15 m below the flood.
  That's a firm low. Any other ranks the stretches, but rules nothing out.
- **Looks up side branches aren't used.** Nor is one at the flood, upstream of it, or in a manhole that
  wasn't fetched or that the flood only reaches by a pipe that may be pumped. A full manhole below a
  firm low isn't used either, as there may be a second blockage. The report gives the reason.
- **A used look counts instead of sensors:** all those in its manhole, those that show normal flow
  upstream of a full one, and those that are level with the flood downstream of a low one.
- **No access** keeps a manhole out of the steps. Its sensors and any look still count.

## A short report for a phone

`--short` works with every other option, and changes no request and no exit code.

    python3 demo/servers.py out/which-manhole 12 Quay Street --short

- **Only Stretch A is shown.** The others are still suspected, and a line counts them, such as
  `1 more stretch isn't shown, and the blockage may be in it.`
- **Only step 1 is shown,** without its `If it's` lines. Do it, and run the command again with what you
  found. The lines on what full means are only printed if that step asks for a look. If it doesn't, and
  stretches are left out, it's followed by
  `If that doesn't find the blockage, run this again without --short.`
- **The other stretches' pipes aren't listed,** unless they're needed to join Stretch A to the flood. In
  the demo, Stretch A lies below Stretch B, so P2 stays.
- **SENSORS is left out.** The `Only sensor` and `INCOMPLETE` lines stay, as does everything else.

## What's proved

These hold whatever the servers answer. Three things are only tested in all of them:

- The printed words. Each proof stops at the findings and the plan that the report is written from. So
  it's only tested that a short report prints the same Stretch A and first step as the full one.
- Gathering the facts: which manholes are asked for, their heights and their pipes' sizes, the clock,
  and that each sensor is kept, with the right manhole, time, value and unit.
- That a pipe is ruled out whenever it could be. The proofs only limit when it may be.

The rules:

- **The address that's chosen is the one typed,** or only adds to it after a comma, once case and extra
  spaces are taken out of both (src/main.stet). Taking them out is only tested, and so are that a good
  match is accepted, which of several wins, and that the report is for its manhole.
- **No pipe is lost.** Each pipe in a map answer that could be read is kept, with its id, its ends and
  its kind (src/map_server.stet, src/walk.stet, src/sewer.stet).
- **Only a trusted sensor or a look rules a pipe out.** Every known pipe downstream of the flood, as far
  as the first pump, is in a suggested stretch, with two exceptions (src/findings.stet). Each goes by a
  look, or by the highest trusted reading in a manhole, converted to a height by its cover or channel.
  - The flood could only reach the pipe through normal flow or a firm low. Normal flow is free flow
    that's over 0.15 m below the flood. Free flow is under the top of every outlet (every inlet, if
    there's no outlet), or under a wet well's high-water mark. If the flood's height is unknown, nothing
    is ruled out this way.
  - The flood has got past the pipe, to a manhole that was found full or is level with the flood. Level
    water is within 0.15 m of the flood, at least 0.6 m deep, and at least 0.15 m too high for free flow,
    if the map says how high that is. This never rules out a pump, or one of two parallel gravity pipes.
    It's proved that the flood reaches such a manhole. It's only tested that the manhole is downstream
    of the pipe, and that there's no way round, even one that a failed request hid.
- **A sensor that's stale or plainly faulty is never trusted** (src/readings.stet,
  src/sensor_server.stet). That's one whose status isn't `ok`, or whose reading is older than `--max-age`,
  is dated over two minutes ahead, is a negative depth or drop, or is over 0.15 m outside its manhole.
  Catching sensors that conflict is only tested. One that's stuck at a believable level may pass.
- **No sensor is trusted if it's only joined to the flood across a pump,** which is any pipe that either
  end calls pumped (src/cross_check.stet). That the other sensors aren't compared across such a pipe is
  only tested, and so is a pipe whose ends also disagree on which way it runs.
- **A sensor that rules pipes out alone is picked for an `Only sensor` line, in just two cases**
  (src/findings.stet). Either its normal flow ends a listed route, or its level water rules out a pipe
  that has no second witness. In both, no other trusted sensor in its manhole shows that water by its own
  reading. A second witness is always another manhole that's level with the flood or was found full.
  Which pipes have one is only tested. A sensor that only closes a way round isn't picked (see
  [Limits](#limits)).
- **No sensor outweighs a look that's used** (src/findings.stet). That manhole's water is what the crew
  found, and no sensor there is trusted. Nor is one that shows normal flow upstream of a full manhole,
  or one that's level with the flood downstream of a low one. These parts are only tested: which looks
  are used, where a pump ends a look's reach, what a full look sets aside if the flood's height is
  unknown, and that a sensor that's set aside discredits no other.
- **Every stretch is connected to the flood** (src/findings.stet). Each of its pipes is a known one, is
  listed, and is joined to the flooded manhole by pipes that are listed as gravity. A short report's
  list does the same for Stretch A, and keeps every pipe that the full list marks `ruled out`. That it
  has no more of the other stretches' pipes than it needs is only tested.
- **A map request that fails is an unexplored branch, and never a dead end** (src/main.stet). A request
  only succeeds with status 200 and an answer about the manhole that was asked for. A dead end is always
  a manhole that was fetched and has no known outlet, and a route that stops at one that wasn't fetched
  is marked as unexplored.
- **Every manhole to be opened is marked accessible,** and an answer only marks it so by saying
  `accessible` (src/openings.stet, src/walk.stet, src/map_server.stet). Checking a pump doesn't count as
  opening its wet well.
- **No step asks about a manhole given as `--full` or `--low`,** used or not, and none opens one given
  as `--no-access` (src/main.stet, src/report.stet, src/openings.stet).
- **The full report's steps agree with the water.** Every stretch has a step. Where its first is a look,
  following the steps always comes to an end. The crew is then sent upstream only if the top manhole is
  low, and downstream only if the bottom one is full. Otherwise it's given two of the stretch's
  manholes: one that's full or the top, and one that's low or the bottom. That they're in that order,
  and as close together as buried manholes allow, is only tested.

## What's only tested

All the rest, including the ranking, how far the walk goes, the servers' waits, the forks upstream, the
options' defaults, and that the blocked pipe is never dropped, whether by a sensor or by a true look.

- Made-up floods block a pipe in a sewer with pumps, forks, parallel pipes and overflows, or in one with
  shallow manholes, pipes of many sizes and gaps in its map. They add failed requests, buried manholes,
  lying and stuck sensors, and honest ones that are out by up to 0.15 m. The pipe has to be in a stretch
  or beyond an unexplored branch, and the printed steps have to close in on it. That its stretch ranks
  first is only tried where nothing forks. It doesn't always where the sewer forks, and may not where a
  flood of unknown height stands in a big pipe. Where nothing forks and a lone stuck sensor hides the
  pipe, the report has to name that sensor and say which way to look. A truthful crew also looks in
  manholes all over those sewers, and must never lose the pipe.
- Small tangled maps compare the routes, what's ruled out and the sensors' conflicts with slow models,
  also where a request failed or a pipe's ends disagree about a pump. Other models say which looks are
  used, which sensors give way to them, how each stretch ranks, and which manholes are within reach
  when answers fail or get pipes wrong.
- Those floods and maps are walked with their pipes listed in several orders, which must change no
  stretch's likelihood. Each sensor is taken away in turn, and if a pipe comes back, the report has to
  name it, unless it only closed a way round.
- The short reports of those floods and maps are compared with their full ones: they have to give the
  same Stretch A and the same first step, and to count the stretches that they leave out. A crew that
  only reads short reports must be told how to go on if the blocked pipe isn't shown.
- Addresses are drawn from parts that resemble each other, and spelled tidily or not.
- The whole command is run against servers that fail, stall, garble or limit their rate, and the built
  one on 10,000 manholes, with and without forks.

## Limits

- By default, a reading is stale after 15 minutes, and the walk goes 30 pipes downstream and 3 up each
  side branch.
- Heights within 0.15 m count as level, and water has to be 0.6 m deep to be level with the flood.
- A sensor that says it's working, and is stuck at a fresh, believable level that nothing contradicts, is
  believed. If it rules pipes out alone, an `Only sensor` line says where to look if it's wrong. It
  gets no such line if another in its manhole would rule out the same pipes by itself. Nor does level
  water if other manholes' sensors or looks would.
- A sensor whose normal flow only closes a way round, off the listed routes, gets no `Only sensor` line.
  With that way closed, a full look or level water can rule a pipe out, so if the sensor is stuck, the
  blocked pipe can be ruled out with no warning about that sensor.
- Every wait that ends in time is kept, so a manhole that's refused every time costs up to three. Many
  such manholes, or a server that refuses everything, can still use up the time limit between them.
- A look that's used is believed, however long ago it was made, and gets no such line.
- Only the pipes that were fetched are considered. The report doesn't list side branches that were cut
  short, so it misses a spill from a fork beyond them. Nor does it allow for a way round between two of
  them, which can have the blocked pipe ruled out.
- It hasn't been tried on a real utility's data, and the made-up floods are a simple model of water. They
  have one blockage, 5 cm of ordinary flow, and a map that's right as far as it goes.
