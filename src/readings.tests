import ./samples

fn judged(
  distance: Height,
  reference: Reference,
  age: Duration = 0s,
  manhole: Manhole = samples.manhole("A"),
) -> Verdict {
  now = Moment.epoch()
  reading = Reading { taken: now - age, distance, reference }
  sensor = Sensor { id: "s", manhole: "A", status: :working(reading) }
  judge(sensor, manhole, Freshness { now, max_age: 15m })
}

test "a depth, a drop from the cover and a height all give the same height" {
  expect judged(0.5, :above_invert) == :trusted(9.5)
  expect judged(2.5, :below_cover) == :trusted(9.5)
  expect judged(9.5, :above_datum) == :trusted(9.5)
}

test "a reading is stale once it's older than the limit" {
  expect judged(0.5, :above_invert, 15m) == :trusted(9.5)
  expect judged(0.5, :above_invert, 15m + 1ms) == :set_aside(:stale(15m + 1ms))
}

test "a reading from the future is faulty, unless the clock is only a little fast" {
  expect judged(0.5, :above_invert, 0s - 2m) == :trusted(9.5)
  expect judged(0.5, :above_invert, 0s - each(121s, 24h * 36_500)) is :set_aside(:faulty(_))
}

test "water under the channel or over the cover is a fault" {
  expect judged(each(8.85, 12.15), :above_datum) is :trusted(_)
  expect judged(each(8.849, 12.151), :above_datum) is :set_aside(:faulty(_))
  expect judged(each(-10_000, 10_000), each(Reference.all)) is :set_aside(:faulty(_))
}

test "a depth or a drop can be nothing, and only a height can be less" {
  low = Manhole { ..samples.manhole("A"), cover: 0, invert: -3 }
  expect judged(0, each(:above_invert, :below_cover), manhole: low) is :trusted(_)
  expect judged(-0.001, each(:above_invert, :below_cover), manhole: low) is :set_aside(:faulty(_))
  expect judged(-1, :above_datum, manhole: low) == :trusted(-1)
}

test "a reading can't be used where the map lacks the manhole's heights" {
  whole = samples.manhole("A")
  manhole = each(Manhole { ..whole, cover: none }, Manhole { ..whole, invert: none })
  expect judged(0.5, each(Reference.all), manhole: manhole) == :set_aside(:unsurveyed)
}
