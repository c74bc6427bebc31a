const sold = Variant { size: 1, fabric: 1, legs: 1 }

test "a difference that the view hides doesn't count" {
  from_the_side = Reveals { fabric: true, legs: true }
  expect is_accurate(from_the_side, Variant { ..sold, size: 2 }, sold)
  expect not is_accurate(from_the_side, Variant { ..sold, legs: 2 }, sold)
  expect not is_accurate(from_the_side, Variant { ..sold, fabric: 2 }, sold)
}

test "every visible difference is named" {
  other = Variant { size: 2, fabric: 2, legs: 2 }
  expect mismatches(Reveals { size: true, legs: true }, other, sold) == [:size, :legs]
  expect mismatches(Reveals {}, other, sold).is_empty()
}

test "revealing one feature leaves the others alone" (before: Reveals, feature: Feature, to: Bool) {
  var after = before
  after.set(feature, to)
  for other in Feature.all {
    expect after.has(other) == if other == feature { to } else { before.has(other) }
  }
}
