# Which Manhole to Open

This is a command for a drain crew that's been called to an overflowing manhole. It says where the
sewer is probably blocked, and which manhole to open first.

It walks the utility's sewer map outward from the flooded address, and reads the water level sensors
nearby. Water piles up above a blockage and runs freely below it, so the command looks for the pipes
where one changes to the other. The crew can then tell it what they found, and it narrows the search.

## Words that the report uses

- **The flood** is the overflowing manhole. Its water is taken to stand at the height of its cover.
- A **gravity** pipe runs downhill. A **pumped** one stands for a pump and its **rising main**, the pipe
  that it pumps through. The manhole that a pump draws from is a **wet well**.
- A **side branch** is a sewer that joins the flood's way downstream.
- Water is **flowing normally** if it flows freely, and is over 0.15 m lower than the flood. It flows
  freely under the top of every pipe that leaves its manhole, or of every pipe that enters if none
  leaves. In a wet well, it has to be under the high-water mark.
- Water is **backed up** if it's at least 0.15 m too high to flow freely.
- Water is **level with the flood** if it's within 0.15 m of the flood's height and at least 0.6 m deep.
  It also has to be backed up, if the map says enough to tell.
- A pipe is **ruled out** if the flood has plainly got through it, to water that's level with the flood.
  So is one that the flood could only reach through normal flow, but the report doesn't list those.
- A **stretch** is a run of pipes that may hold the blockage, or a single pump. It's **likely** if it has
  backed-up water above it and normal flow below it. It's **unlikely** if it has normal flow above it,
  or water that's level with the flood below it. Otherwise it's **possible**. Stretch A is the likeliest.
- A **look** is what the crew sees on opening a manhole. It's **full** if the water is over the top of
  the outgoing pipe, stands deep and still in it, or is over a wet well's mark. Otherwise it's **low**.
- An **unexplored branch** is a manhole where the search stopped, though the sewer may go on.

## Running it

Build the command, and try it on the demo, which starts stand-in servers for a small town.

```sh
stet release -o out/which-manhole
python3 demo/servers.py out/which-manhole 12 Quay Street
```

This is the whole report. The exit code is 1, because the demo's map fails for one manhole.

```text
12 Quay Street drains to MH1.
Flood at MH1 (outside 12 Quay Street).
The water stands at its cover, at a height of 12.000 m.
INCOMPLETE: 1 map request failed.

WHERE TO LOOK
Stretch A, likely: MH3 to MH7, 214 m along P3, P4, P5, P6
   Above: MH3 seems to be backed up level with the flood, going by MH20 on a side branch.
   Below: MH7 is flowing normally.
   MH4 can't be opened: under market stalls.
Stretch B, unlikely: MH2 to MH3, 46 m along P2
   Above: MH2 is backed up level with the flood.
   Below: MH3 seems to be backed up level with the flood, going by MH20 on a side branch.
Only sensor L2 says that MH2 is level with the flood. If MH2 is low, look upstream of it.
Only sensor L7 says that MH7 is flowing normally. If MH7 is full, look downstream of it.

ORDER FOR OPENING MANHOLES
Full means water over the top of the outgoing pipe, or standing deep and still in it.
A wet well is full over its high-water mark. Anything less is low.
Run this again with --full ID, --low ID or --no-access ID for every manhole tried.
1. Stretch A: open MH5 (Rope Walk, north end).
   If it's low, go to step 2.
   If it's full, go to step 3.
2. Stretch A: open MH3 (Quay Street at Mill Lane).
   If it's low, look upstream of this stretch.
   If it's full, suspect MH3 to MH5.
3. Stretch A: open MH6 (Rope Walk, by the school).
   If it's low, suspect MH5 to MH6.
   If it's full, suspect MH6 to MH7.
4. Stretch B: open MH3 (Quay Street at Mill Lane).
   If it's low, suspect MH2 to MH3.
   If it's full, look downstream of this stretch.

PUMPS UPSTREAM
PS2 pumps into MH20 by R2, and can start without warning.

UNEXPLORED BRANCHES
MH21, by P21: unexplored, as the map request failed (the server answered 503).

PIPES FROM THE FLOOD
P1  MH1 to MH2  gravity  43 m  ruled out: MH2 is level with the flood
P2  MH2 to MH3  gravity  46 m  stretch B
P3  MH3 to MH4  gravity  49 m  stretch A
P4  MH4 to MH5  gravity  52 m  stretch A
P5  MH5 to MH6  gravity  55 m  stretch A
P6  MH6 to MH7  gravity  58 m  stretch A

SENSORS
L2   in MH2   11.980 m, backed up level with the flood
L6   in MH6   not used: stale (190 min old)
L7   in MH7   9.440 m, flowing normally
L20  in MH20  11.970 m, backed up level with the flood
```

So the crew starts by opening MH5. An `Only sensor` line warns that pipes were ruled out on the word
of one sensor, and says where to look if it's wrong.

To use real servers, set `MAP_URL` and `SENSORS_URL`, and run `out/which-manhole` itself.
[API.md](API.md) says what they have to answer. No token is sent.

| Option | What it sets | Default |
|-|-|-|
| `--manhole ID` | The flooded manhole, in place of an address | |
| `--full ID`, `--low ID` | A manhole that the crew found full, or low. Repeatable | |
| `--no-access ID` | A manhole that the crew couldn't open. Repeatable | |
| `--short` | A short report for a phone, with only Stretch A and the next step | |
| `--reach N` | How many pipes to follow downstream | 30 |
| `--branch-reach N` | How many pipes to follow up each side branch | 3 |
| `--max-age TIME` | The age past which a reading is stale | 15m |
| `--time-limit TIME` | How long to wait for each of the address, the map and the sensors | 30s |

| Exit code | Meaning |
|-|-|
| 0 | There's a report, and every request was answered |
| 1 | There's a report, but some requests failed |
| 2 | An option or a setting is wrong, a manhole is both full and low, or the address has no exact match, or leads to several manholes |
| 3 | The address couldn't be looked up |

## Telling it what the crew found

Nothing is kept between runs, so give every manhole that's been tried so far. Say that MH5 was full,
and MH6's cover wouldn't lift.

```sh
python3 demo/servers.py out/which-manhole 12 Quay Street --full MH5 --no-access MH6
```

Here and in the next example, `[...]` marks lines that have been cut.

```text
[...]
WHAT THE CREW FOUND
MH5: full
MH6: no access

WHERE TO LOOK
Stretch A, likely: MH5 to MH7, 113 m along P5, P6
   Above: MH5 was found full.
   Below: MH7 is flowing normally.
   MH6 can't be opened: the crew says so.
Only sensor L7 says that MH7 is flowing normally. If MH7 is full, look downstream of it.

ORDER FOR OPENING MANHOLES
1. Stretch A: open MH7 (Rope Walk at Dock Road), and work from there.
[...]
```

- **A full manhole** counts as water that's level with the flood, even where heights are unknown.
- **A low manhole** counts as normal flow if it stops flowing freely at least 0.15 m below the flood.
  That's a **firm low**. Any other ranks the stretches, but rules nothing out.
- **Looks up side branches aren't used.** Nor is one at the flood, upstream of it, or in a manhole that
  wasn't fetched or that the flood only reaches by a pipe that may be pumped. A full manhole below a
  firm low isn't used either, as there may be a second blockage. The report gives the reason.
- **A look that's used counts instead of sensors.** It sets aside all those in its manhole, those that
  show normal flow upstream of a full one, and those that are level with the flood downstream of a low one.
- **A manhole with no access** is never opened in the steps. Its sensors and any look still count, and
  if it's a wet well, its pump is still to be checked.

## A short report for a phone

`--short` works with every other option, and changes no request and no exit code.

```sh
python3 demo/servers.py out/which-manhole 12 Quay Street --short
```

```text
[...]
Stretch A, likely: MH3 to MH7, 214 m along P3, P4, P5, P6
[...]
1 more stretch isn't shown, and the blockage may be in it.
[...]
1. Stretch A: open MH5 (Rope Walk, north end).
[...]
```

- **Only Stretch A is shown.** The others are still suspected, and a line counts them.
- **Only step 1 is shown,** without its `If it's` lines. Do it, and run the command again with what you
  found. The lines on what full means are only printed if that step asks for a look. If it doesn't, and
  stretches are left out, it's followed by
  `If that doesn't find the blockage, run this again without --short.`
- **The other stretches' pipes aren't listed,** unless they're needed to join Stretch A to the flood. In
  the demo, Stretch A lies below Stretch B, so P2 stays.
- **SENSORS is left out.** The `Only sensor` and `INCOMPLETE` lines stay, as does everything else.

## Addresses, pumps and busy servers

The address has to be one of the map's matches, ignoring case and extra spaces. Failing that, it can be
all that comes before one of a match's commas, so "12 Quay Street" finds "12 Quay Street, Eastport".
If no match is that close, or those that are drain to different manholes, they're listed for you to
choose one with `--manhole`.

The map describes each pipe twice, once at each end. A pipe that only one of its ends calls pumped is
listed as both kinds, and counts as a way that the flood may take. Levels are never compared across it,
and a sensor that only such pipes join to the flood reads `not used: across a pipe that may be pumped`.

If a server refuses a request with a `Retry-After` that ends within the time limit, it's sent nothing
new until the wait is over, and then the request is sent again. So a rate limit only slows the command
down while there's time left. A request that's refused three times in a row fails.

## What's proved

The compiler proves these, whatever the servers answer. They're about the findings and the steps that
the report is written from, given the facts that were gathered. A **trusted** sensor is one whose
reading is used.

- **The address that's chosen is the one typed,** or only adds to it after a comma, once both have been
  tidied in the same way.
- **No pipe is lost.** Each pipe in a map answer that could be read keeps its id, its ends and its kind.
- **Only a trusted sensor or a look rules a pipe out.** Every known pipe downstream of the flood, as far
  as the first pump, is in a stretch, with two exceptions. One is a pipe that the flood could only reach
  through normal flow or a firm low. The other is a pipe that's ruled out by a manhole which the flood
  reaches, and which was found full or is level with the flood. That's never a pump, or one of two
  parallel gravity pipes. Each manhole goes by its look, or else by its highest trusted reading.
- **A sensor that's stale or plainly faulty is never trusted.** That's one whose status isn't `ok`, or
  whose reading is older than `--max-age`, is dated over two minutes ahead, is a negative depth or drop,
  or is over 0.15 m outside its manhole.
- **No sensor is trusted if it's only joined to the flood across a pump.** This covers any pipe that
  either end calls pumped, if both agree on which way it runs.
- **A sensor is picked for an `Only sensor` line in just two cases.** Either its normal flow ends a
  listed run of pipes, or its level water rules out a pipe for which no second manhole was found to do
  so. In both, no other trusted sensor in its manhole shows that water by its own reading.
- **No sensor outweighs a look that's used.** That manhole's water is what the crew found, and no sensor
  there is trusted. Nor is one that shows normal flow upstream of a full manhole, or one that's level
  with the flood downstream of a low one.
- **Every stretch is connected to the flood** by known gravity pipes that are listed. A short report's
  list does the same for Stretch A, and keeps every pipe that the full list marks `ruled out`.
- **A map request that fails is an unexplored branch, and never a dead end.** A request only succeeds
  with status 200 and an answer about the right manhole. A dead end is always a manhole that was fetched
  and has no known outlet, and a manhole that the flood reaches but that wasn't fetched is unexplored.
- **The crew is only sent to open a manhole that the map calls `accessible`,** and never one given as
  `--no-access`. No step asks for a look in one given as `--full` or `--low`.
- **The full report's steps agree with the water.** Every stretch has a step. Where its first is a look,
  following the steps always comes to an end. The crew is then sent upstream only if the top manhole is
  low, and downstream only if the bottom one is full. Otherwise it's given two of the stretch's
  manholes: one that's full or the top, and one that's low or the bottom.

`stet prove` checks the proofs, and `stet prove --list-claims` says where each one is.

## What's only tested

Everything else is only tested, including **that the blocked pipe is never dropped.** These are the
main parts that the proofs leave out.

- **The printed words** are only tested. That includes a short report giving the same Stretch A and
  first step as the full one, with no more of the other stretches' pipes than it needs.
- **Gathering the facts** is only tested: which manholes are asked for, their heights and their pipes'
  sizes, the servers' waits, the options' defaults, the clock, and each sensor's manhole and reading.
- **Matching an address** is only tested: how it's tidied, that a good match is accepted, which of
  several wins, and that the report is for its manhole.
- **Which pipes a full or level manhole rules out** is only tested: that it's downstream of them, that
  there's no way round, even one that a failed request hid, and whether a second manhole agrees. So is
  that a pipe is ruled out whenever it could be.
- **Comparing sensors** is only tested: that those which conflict are caught, that trusted ones aren't
  compared across a pump, and what happens if its two ends also disagree on which way it runs.
- **Which looks are used** is only tested. So are where a pump ends a look's reach, what a full look sets
  aside if the flood's height is unknown, and that a sensor that's set aside discredits no other.
- **The ranking and the forks upstream** are only tested. So is that the steps end with two manholes
  that are in order, and as close together as buried manholes allow.

`stet test --scripts` runs the tests, which are of these kinds.

- Made-up floods block one pipe in a sewer with pumps, forks and gaps in its map, and add failed
  requests, bad sensors and a truthful crew. The pipe has to be in a stretch or beyond an unexplored
  branch, and the printed steps have to close in on it.
- Small tangled maps compare the search, the ranking, the looks and the sensors' conflicts with slow,
  simple models. These maps and the floods are also tried with their pipes in other orders, with each
  sensor taken away, and as short reports.
- The whole command is run on addresses that resemble each other, and against servers that fail, stall,
  garble or limit their rate. The built one is run on 10,000 manholes, and on this page's examples.

## Limits

- It hasn't been tried on a real utility's data, and the made-up floods are a simple model of water. They
  have one blockage, 5 cm of ordinary flow, and a map that's right as far as it goes.
- The blocked stretch doesn't always come first where the sewer forks, and may not where a flood of
  unknown height stands in a big pipe.
- A dry overflow, or a wet well that's just over its mark, can outrank the blocked street.
- A sensor that says it's working, and is stuck at a fresh, believable level that nothing contradicts, is
  believed. If it rules pipes out alone, an `Only sensor` line says where to look if it's wrong. It
  gets no such line if another in its manhole would rule out the same pipes by itself. Nor does level
  water if other manholes' sensors or looks would.
- A sensor whose normal flow only closes a way round, off the listed pipes, gets no `Only sensor` line.
  With that way closed, a full look or level water can rule a pipe out, so if the sensor is stuck, the
  blocked pipe can be ruled out with no warning about that sensor.
- A look that's used is believed, however long ago it was made, and gets no such line.
- Any full look counts as level with the flood. So a tide or a second blockage can have the blocked pipe
  ruled out, even one above a low that isn't firm.
- Only the pipes that were fetched are considered. The report doesn't list side branches that were cut
  short, so it misses a spill from a fork beyond them. Nor does it allow for a way round between two of
  them, which can have the blocked pipe ruled out.
- A pipe that one end has backwards is listed both ways. It can make true looks clash, and the blocked
  pipe rank as unlikely.
- One bad field fails a whole map answer, even if it's in another address's match.
- Each map request that hangs holds up the walk for 10 s, so three in turn use up the default time limit.
- Every wait that ends in time is kept, so a manhole that's refused every time costs up to three. Many
  such manholes, or a server that refuses everything, can still use up the time limit between them.
