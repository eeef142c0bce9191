# Reviews

## 2027-01-08, at 3ad1525 (after `--short`)

One small bug was seen, and none in `--short` or in SPEC.md's three rules.

The inputs below use "the street": M1 to M5, joined in order by gravity pipes P1 to P4 of 50 m and
300 mm, with channels from 10.0 m down to 9.2 m. M1's cover is at 12.0 m and the others at 12.5 m. All
are accessible, none has a sensor, and every run has `--manhole M1`.

### What was tried
All of it used the built program, against stand-in servers.

- 2,500 random tangled maps, with loops, pumps, pipes whose ends disagree, failed requests, sensors and
  looks. None panicked. Each short report agreed with its full one, made the same requests, and joined
  Stretch A to the flood with no spare pipe. Taking the stale sensors away only changed SENSORS.
- A truthful crew that only read short reports, on 800 unforked sewers with side branches. It always
  ended with the blocked pipe in Stretch A. With some side sensors stuck, 19 ended elsewhere (see 1).
- Odd ids, addresses, times, units and option values, and control characters in the servers' text.
- Servers that stall, redirect, compress, cut an answer short, fail once or ask for a wait.
- 10,000 manholes with a fork at each of the trunk's 5,000, which took 16 s.

### Bug
**A wait of over 30 s is ignored, even if it ends within `--time-limit`.** This is minor: it needs a
limit over the default, and the report says that it's incomplete.

- Input: the street, with `--time-limit 2m`. The map answers the first request for M3 with 429 and
  `Retry-After: 31` (or 45, 60 or 70), and every other request normally.
- Right answer: wait, ask again, report M1 to M5, and exit 0. NOTES.md says "If the server asks for a
  wait that ends within the time limit, the whole walk waits." With `Retry-After: 30`, it does.
- Seen: it ends at once with no second try, Stretch A is M1 to M3, M3 is unexplored, and it's exit 1.
  Likewise, on a street of 31, a sensor server that asked for 61 s got all 31 requests with no pause.

### For the owner to decide
These follow the ticket, README.md or NOTES.md, so they aren't counted as bugs. Each could hurt a crew.

1. **A short report can't get past a wrong Stretch A.** No option says that a stretch was clear or a
   pump was running, and the report doesn't say to run it without `--short`. It does count the others.
   - Add a dry overflow from M2 to an outfall X, whose channel and honest sensor are both at 9.8 m, and
     block P4. After `--full M2`, the only step is `open X, and work from there`.
   - If M3 calls P2 pumped, the only step after `--full M2` is to check the pump.
   - If none of Stretch A's manholes can be opened, the only step is `no manhole on it is known to be
     accessible`, though Stretch B has three that can.
2. **A full look rules out pipes above a manhole that was found low,** if the low isn't firm. Leave out
   P2's diameter, and give `--low M2 --full M4`. P1 is ruled out, though it runs from the flood to a low
   manhole 2.2 m under it, and nothing mentions a second blockage.
3. **Any full look counts as level with the flood.** A sensor in M4 reads 9.9 m, 2.1 m under the flood,
   as a tide might cause. That's over the pipe, so the crew gives `--full M4`. The sensor is set aside,
   and P1 to P3 are ruled out with no warning.
4. **Two stuck sensors in one manhole give no warning.** One that reads 9.8 m in M2 (no depth at all)
   drops P2 to P4, with an `Only sensor` line. With two, that line goes as well.
5. **A way round can be missed, so that `--full M4` rules out P2 and P3.**
   - A fork U drains to both M2 and M4, five pipes up each side branch. Nothing says that the branches
     were cut short. With `--branch-reach 5`, P2 and P3 are suspected and U is listed.
   - Forks U (to M2 and W) and V (to M4 and W) make a way round, and a sensor in W shows normal flow.
     It gets no `Only sensor` line, though U and V are listed. The last ticket accepted this one.
6. **A true look can be thrown away.** `--full M3` isn't used if M3's map request fails on that run, or
   if M3 calls P2 pumped. The report says so, but sends the crew back upstream to M2.
7. **A short report can still be long,** as in NOTES.md's open question. On a street of 31, with 11.0 m
   in M29 and normal flow in M31, it has 47 lines, of which 28 are Stretch B's pipes.

## 2027-01-08, at c0a4eb3 (a second look, at the same code)

Four bugs were seen. None drops the blocked pipe without warning, or breaks SPEC.md's three rules. The
inputs use the street above, with each channel 0.2 m under the last, and readings are above the datum.

### What was tried
All of it used the built program, against stand-in servers.

- 3,000 random forked maps, half with pipes that one end omits, reverses or calls pumped. Each was run
  again with its pipes and sensors in another order, and without each unnamed sensor in turn. None
  panicked, hid a failed request or asked twice. The order never changed which pipes are suspected.
- URLs with a path, a query, a password or the wrong scheme. No key or password was printed.
- JSON with repeated keys, a byte-order mark, deep or 5 MB extra fields, and garbled sensors beside a
  good one. Chunked, unsized and 103 answers, dropped connections, rate limits and a full disk.
- 100,000 address matches, heights below the datum, and grids of 961 and 4,900 manholes (2 s and 16 s).

### Bugs
1. **The walk stops well short of `--reach`, and blames `--reach`,** if one end has a pipe backwards.
   - Input: a street of 8, with 12.0 m in M6 and 8.85 m in M7. M3's answer gives P3 as M4 to M3, and
     M4's has it right.
   - Right answer: follow P4 onward, as it does for P3, and read both sensors. README.md says that it
     goes 30 pipes downstream, and NOTES.md allows for ends that disagree. With P3 right at both ends,
     Stretch A is M6 to M7, likely.
   - Seen: M5, four pipes down, is never asked for, and is `unexplored, as the walk stopped here (see
     --reach)`. Stretch A is M1 to M3, and it's exit 0. `--reach 1000 --branch-reach 1000` gets no
     further, and `--full M6` is `not used: not fetched from the map`.
   - A correct map can do it too. Add M2 to Y to M5, and M4 to an outfall Z, and fail M3's request. M4 is
     fetched and its pipe to Z is listed, but Z gets the same line.
2. **Pipes above a full manhole can rank as likely, by the order in which the map lists pipes.**
   - Input: the street, with a twin T beside P1, and a pipe Q from M2 to an outfall X, whose channel is
     at 9.8 m. X reads 9.85 m and M5 9.25 m. Give `--full M3`, or have M3 read 12.0 m. M2 lists Q first.
   - Right answer: P1 and T are unlikely, as NOTES.md says of a stretch "above water that's level with
     the flood". The flood has plainly got past M2, and the same report rules out P2.
   - Seen: P1 and T are Stretches A and B, both likely, and M3 to M5 is last. If M2 lists Q last, they're
     unlikely and come last. So `--short` shows another Stretch A for the same sewer and the same water.
3. **Only the refused request waits for `Retry-After`,** even a short one, unlike the last review's bug.
   - Input: a street of 12, each with one manhole up a side branch, S1 to S12. The map answers the first
     request for S1 with 429 and `Retry-After: 5`.
   - Right answer: no new request for 5 s, since NOTES.md says that "the whole walk waits".
   - Seen: the other 11 are all sent at once. This loses answers where the server limits its rate. If the
     sensors' allows one request a second and says `Retry-After: 1`, 8 of a plain street's 12 fail, and
     it gives up after 3 s of its 30. A map like that lost 3 of 5 side branches. Both say INCOMPLETE.
4. **One sensor can rule pipes out with no `Only sensor` line, if it shares its manhole.** This is minor,
   as the two readings have to be within 0.15 m.
   - Input: the street, with two sensors in M4. Sensor a reads 11.9 m, and b 11.76 m.
   - Right answer: name a, by rule 8 in NOTES.md. Without a, b is only `backed up`, and rules nothing out.
   - Seen: P1 to P3 are ruled out, with no such line. SENSORS has b as `11.760 m, backed up level with the
     flood`, though that's 0.24 m under it, so it seems to bear a out.

### For the owner to decide
1. **A pipe that one end has backwards makes true looks clash.** M4 gives P3 as M4 to M3, and P3 is
   blocked. With `--full M3 --low M4`, M3 isn't used, as "there may be a second blockage". The crew is sent
   back to M2, and M4 is called a fork upstream. No line says that the map disagrees with itself.
2. **Three requests that hang use up the whole default time limit.** On a street of 8, give M1 to M3 an
   overflow each, to outfalls whose requests hang. Each holds up the street for 10 s, so M5 is never
   asked for, though the map answers for the street at once. It's shown as a failed request.
3. **A wet well that's just over its mark outranks the whole street.** M5 is a wet well with its mark at
   9.3 m, and reads 9.46 m, 2.5 m under the flood. The pump is likely, the street only possible, and a
   short report's only step is to check the pump. No option says that it's running.
4. **One bad field loses the whole answer.** A match for 112 Quay Street with a null `manhole` ends a
   search for 12 Quay Street with exit 3, though its own match is good. One pipe with a null `length_m`,
   or a `diameter_mm` of -1, makes its manhole a failed request, and the walk stops there.
