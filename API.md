# What the servers have to answer

Every request is a GET, and its path is added to the server's URL. An answer is JSON with status 200.
Anything else counts as a failed request. Fields that aren't listed here are ignored, and one that
isn't needed may be null or left out.

## The map, at MAP_URL

`/addresses?q=12%20Quay%20Street` lists the addresses that match, each with the manhole that it
drains to. If none does, the list is empty.

    {"matches": [{"address": "12 Quay Street", "manhole": "MH1"}]}

`/manhole?id=MH1` describes a manhole, a wet well or an outfall, with every pipe that enters or
leaves it.

    {"id": "MH1", "location": "outside 12 Quay Street", "access": "accessible",
     "cover_m": 12.0, "invert_m": 10.0,
     "pipes": [{"id": "P1", "from": "MH1", "to": "MH2", "kind": "gravity",
                "length_m": 45, "diameter_mm": 300}]}

| Field | Meaning | Needed |
|-|-|-|
| `id` | The id that was asked for | yes |
| `pipes` | Sewage runs from `from` to `to`. `kind` is `gravity`, or `pumped` for a pump and its rising main | yes, but for `diameter_mm` |
| `location` | Where the crew finds it | no |
| `access` | `accessible`, or else why it isn't, such as `buried` | no |
| `cover_m`, `invert_m` | The heights of the cover and of the channel's bottom, in metres above the map's datum | no |
| `high_water_m` | In a wet well, the height that working pumps keep the water under | no |
| `outfall` | `true` where the sewer is meant to end | no |

## The sensors, at SENSORS_URL

`/sensors?manhole=MH3` gives the latest reading of each sensor in that manhole, by the sensor's id.
For a manhole that has none, `sensors` is `{}`.

    {"manhole": "MH3",
     "sensors": {"L3": {"status": "ok", "time": "2027-01-08T02:04:00Z",
                        "value": 2380, "unit": "mm", "measured": "above_invert"}}}

| Field | Meaning |
|-|-|
| `status` | `ok`, or else what's wrong, such as `flat battery`. The other fields are only needed with `ok` |
| `time` | When the reading was taken, in RFC 3339 |
| `value`, `unit` | The distance to the water, in `m`, `cm`, `mm` or `ft` |
| `measured` | `above_invert` for a depth, `below_cover` for a drop, or `above_datum` for a height on the map's datum |
