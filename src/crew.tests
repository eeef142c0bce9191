import ./samples
import ./sewer { Height, Manhole }
import ./tangles { Dispute, Spot, Tangle, drains_to, visits_of }

fn look_in_a(pipes: Str, visits: Str) -> Look {
  samples.visits(visits).weigh(samples.survey(pipes))["A"]
}

test look_in_a {
  "F>A", "A=full"                   => :full
  "F>A", "A=low"                    => :firm_low
  "F>A A^B", "A=low"                => :weak_low
  "F>B", "A=full"                   => :unused(:not_fetched)
  "A>F", "A=full"                   => :unused(:not_below_flood)
  "F>J A>J", "A=low"                => :unused(:not_below_flood)
  "F>W W^A", "A=low"                => :unused(:not_below_flood)
  "F>L L>B B>A F>A", "A=full L=low" => :unused(:below_firm_low)
  "F>L L>A", "L=low A=low"          => :firm_low
  "F>A", "A=full F=low"             => :full
  "F>A S>A", "A=full S=low"         => :full
  "F>W W>A W^B", "A=full W=low"     => :full
}

test "a low wet well is firm if its high-water mark is known to be 0.15 m below the flood" {
  (cover, high_water, look): (Height?, Height, Look) =
    each((12, 11.85, :firm_low), (12, 11.851, :weak_low), (none, 10, :weak_low))
  var survey = samples.survey("F>W W^A")
  samples.change(edit survey, "F", (edit manhole) => manhole.cover = cover)
  samples.change(edit survey, "W", (edit manhole) => manhole.high_water = high_water)
  expect samples.visits("W=low").weigh(survey)["W"] == look
}

// A tangle's manholes all lie deep, but its wet wells have no high-water marks.
test "looks are weighed as a slow model does" (tangle: Tangle, seen: List<(Spot, Sight)>) {
  Dispute { survey, listed, gravity } = tangle.each_dispute()
  sights = visits_of(seen).sights
  below = sights.keys().filter(id => id != "F" and drains_to(gravity, "F", id))
  firm = below.filter(
    id => sights[id] is :low and not listed.any(pipe => pipe.is_pumped and pipe.from == id)
  )
  looks = Visits { sights }.weigh(survey)
  for id, sight in sights {
    expected: Look = if not below.has(id) {
      :unused(:not_below_flood)
    } else if sight is :low {
      if firm.has(id) { :firm_low } else { :weak_low }
    } else if firm.any(low => drains_to(gravity, low, id)) {
      :unused(:below_firm_low)
    } else {
      :full
    }

    expect looks[id] == expected
  }
}
