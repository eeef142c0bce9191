# Which Manhole to Open

A command for a drain crew at an overflowing manhole. It walks the utility's sewer map outward from
the flooded address, reads the level sensors nearby, and puts all the water on one scale of heights.
The blockage is below water that's backed up and above water that flows normally, so it prints those
stretches, likeliest first, and an order for opening their manholes.

## Running it

    stet release -o out/which-manhole
    python3 demo/servers.py out/which-manhole 12 Quay Street

The demo runs it against stand-in servers for a small town. For real ones, set `MAP_URL` and
`SENSORS_URL`, and run `out/which-manhole` itself. [API.md](API.md) says what they have to answer.
This is part of the demo's report:

    WHERE TO LOOK
    Stretch A, likely: MH3 to MH7, 214 m along P3, P4, P5, P6
       Above: MH3 seems to be backed up level with the flood, going by MH20 on a side branch.
       Below: MH7 is flowing normally.
       MH4 can't be opened: under market stalls.

    ORDER FOR OPENING MANHOLES
    1. Stretch A: open MH5 (Rope Walk, north end).
       If it's low, go to step 2.
       If it's full, go to step 3.

    UNEXPLORED BRANCHES
    MH21, by P21: unexplored, as the map request failed (the server answered 503).

A manhole is *full* if its water is over the top of the outgoing pipe, and a wet well if it's over the
high-water mark. The report goes on to list the pipes from the flood, and what was made of each sensor.

| Option | What it sets | Default |
|-|-|-|
| `--manhole ID` | The flooded manhole, in place of an address | |
| `--reach N` | How many pipes to follow downstream | 30 |
| `--branch-reach N` | How many pipes to follow up each side branch | 3 |
| `--max-age TIME` | The age past which a reading is stale | 15m |
| `--time-limit TIME` | How long to wait for each of the address, the map and the sensors | 30s |

| Exit code | Meaning |
|-|-|
| 0 | There's a report, and every request was answered |
| 1 | There's a report, but some requests failed, as one does in the demo |
| 2 | An option or a setting is wrong, or the address doesn't lead to just one manhole |
| 3 | The address couldn't be looked up |

## What's proved

These hold for the findings that the report is written from, whatever was fetched and read. The claims
are in src/findings.stet and src/openings.stet.

- Every known pipe downstream of the flood, as far as the first pump, is in a suggested stretch, unless
  a trusted sensor shows normal flow above it, or water level with the flood in a manhole that the flood
  reaches. That every known way to that manhole takes the pipe is only tested. Level water never rules
  out a pump.
- A sensor is never trusted if it's marked faulty, or if its reading is too old or dated over two
  minutes ahead. Catching one that reads an impossible level, or conflicts with another, is only tested.
- Every pipe of every stretch is listed, and is joined to the flooded manhole by listed pipes, with no
  pump between.
- Every map request that was recorded as failed is an unexplored branch. A dead end is always a manhole
  that was fetched and has no known outlet. Recording the failures is only tested.
- Every manhole to be opened is marked accessible.

## What's only tested

All the rest: reading the servers' answers, the walk, converting depths, ranking the stretches, that
the steps lead to the blockage, and the printed text. Some tests block a pipe in a made-up sewer, add
lying sensors and failed requests, and check that the pipe is never dropped. Others run the whole
command against servers that fail, stall or garble, and the built one on 10,000 manholes.

It hasn't been tried on a real utility's data. A sensor that says it's working, and gives a fresh,
believable, wrong level that nothing contradicts, is believed.
