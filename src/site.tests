import bytes

type Count = Int where 0 <= it <= 200

test "a site that's saved in parts is restored as it was" (
  added: List<Rating>,
  measurement: Measurement,
  count: Count,
  exclusions: List<(Count, Exclusion)>,
) {
  var site = Site()
  for rating in added {
    _ = site.add_rating(rating, none) catch Refusal(_) {}
  }

  for at in 0..count {
    _ = site.file(Measurement { ..measurement, hydrographer: "tablet{at}" })
  }

  for (number, exclusion) in exclusions {
    _ = site.exclude(number, exclusion) catch Refusal(_) {}
  }

  var restored = Site()
  site.each_part(part => {
    restored.restore(bytes.try_decode<Part>(bytes.encode(part)) else panic("it was just encoded"))
  })

  expect restored == site
}
