# Reviews

## 2027-01-08, at 3ad1525 (after `--short`)

One small bug was seen, and none in `--short` or in SPEC.md's three rules.

The inputs below use "the street": M1 to M5, joined in order by gravity pipes P1 to P4 of 50 m and
300 mm, with channels from 10.0 m down to 9.2 m. M1's cover is at 12.0 m and the others at 12.5 m. All
are accessible, none has a sensor, and every run has `--manhole M1`.

### What was tried
All of it used the built program, against stand-in servers.

- 2,500 random tangled maps, with loops, pumps, pipes whose ends disagree, failed requests, sensors and
  looks. None panicked. Each short report agreed with its full one, made the same requests, and joined
  Stretch A to the flood with no spare pipe. Taking the stale sensors away only changed SENSORS.
- A truthful crew that only read short reports, on 800 unforked sewers with side branches. It always
  ended with the blocked pipe in Stretch A. With some side sensors stuck, 19 ended elsewhere (see 1).
- Odd ids, addresses, times, units and option values, and control characters in the servers' text.
- Servers that stall, redirect, compress, cut an answer short, fail once or ask for a wait.
- 10,000 manholes with a fork at each of the trunk's 5,000, which took 16 s.

### Bug
**A wait of over 30 s is ignored, even if it ends within `--time-limit`.** This is minor: it needs a
limit over the default, and the report says that it's incomplete.

- Input: the street, with `--time-limit 2m`. The map answers the first request for M3 with 429 and
  `Retry-After: 31` (or 45, 60 or 70), and every other request normally.
- Right answer: wait, ask again, report M1 to M5, and exit 0. NOTES.md says "If the server asks for a
  wait that ends within the time limit, the whole walk waits." With `Retry-After: 30`, it does.
- Seen: it ends at once with no second try, Stretch A is M1 to M3, M3 is unexplored, and it's exit 1.
  Likewise, on a street of 31, a sensor server that asked for 61 s got all 31 requests with no pause.

### For the owner to decide
These follow the ticket, README.md or NOTES.md, so they aren't counted as bugs. Each could hurt a crew.

1. **A short report can't get past a wrong Stretch A.** No option says that a stretch was clear or a
   pump was running, and the report doesn't say to run it without `--short`. It does count the others.
   - Add a dry overflow from M2 to an outfall X, whose channel and honest sensor are both at 9.8 m, and
     block P4. After `--full M2`, the only step is `open X, and work from there`.
   - If M3 calls P2 pumped, the only step after `--full M2` is to check the pump.
   - If none of Stretch A's manholes can be opened, the only step is `no manhole on it is known to be
     accessible`, though Stretch B has three that can.
2. **A full look rules out pipes above a manhole that was found low,** if the low isn't firm. Leave out
   P2's diameter, and give `--low M2 --full M4`. P1 is ruled out, though it runs from the flood to a low
   manhole 2.2 m under it, and nothing mentions a second blockage.
3. **Any full look counts as level with the flood.** A sensor in M4 reads 9.9 m, 2.1 m under the flood,
   as a tide might cause. That's over the pipe, so the crew gives `--full M4`. The sensor is set aside,
   and P1 to P3 are ruled out with no warning.
4. **Two stuck sensors in one manhole give no warning.** One that reads 9.8 m in M2 (no depth at all)
   drops P2 to P4, with an `Only sensor` line. With two, that line goes as well.
5. **A way round can be missed, so that `--full M4` rules out P2 and P3.**
   - A fork U drains to both M2 and M4, five pipes up each side branch. Nothing says that the branches
     were cut short. With `--branch-reach 5`, P2 and P3 are suspected and U is listed.
   - Forks U (to M2 and W) and V (to M4 and W) make a way round, and a sensor in W shows normal flow.
     It gets no `Only sensor` line, though U and V are listed. The last ticket accepted this one.
6. **A true look can be thrown away.** `--full M3` isn't used if M3's map request fails on that run, or
   if M3 calls P2 pumped. The report says so, but sends the crew back upstream to M2.
7. **A short report can still be long,** as in NOTES.md's open question. On a street of 31, with 11.0 m
   in M29 and normal flow in M31, it has 47 lines, of which 28 are Stretch B's pipes.
