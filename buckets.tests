test "a span has every clock that's between two lengths, and counts the longer ones" (
  drawn: List<(Bool, u32)>,
  a: u32,
  b: u32,
) {
  clocks = drawn.map(((key, minutes)) => (Int(key), minutes))
  lengths = clocks.map(clock => clock.1)
  floor = min(min(a, b), lengths.min() else a)
  scale = Scale.new([floor, 0], lengths.max() else 0)

  var buckets = Buckets.new(scale), sorted = List.filled(clocks.size, (0, u32(0)))
  for (key, minutes) in clocks { buckets.count(scale.bucket(key, minutes), true) }
  buckets.lay_out(scale, proof_only(clocks.map(clock => scale.bucket(clock.0, clock.1))))
  for clock in reverse clocks {
    sorted[buckets.place(scale.bucket(clock.0, clock.1))] = clock
  }

  expect sorted.sorted() == clocks.sorted()

  key = each(0, 1)
  span = buckets.span(scale, key, a, b)
  later = sorted[span.end..].filter(clock => clock.0 == key)
  expect sorted[..span.start].all(clock => clock.0 != key or clock.1 < min(a, b))
  expect sorted[span.start..span.end].all(clock => clock.0 == key)
  expect later.size == span.later and later.all(clock => clock.1 > max(a, b))
}
