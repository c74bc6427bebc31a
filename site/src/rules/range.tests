test "an option can be added, found, renamed and removed" (feature: Feature) {
  var range = Range {}
  range.add(feature, 1, "Écru")
  range.add(feature, 2, "Oak")
  expect range.find(feature, "écru") == 1
  range.rename(feature, 2, "Ash")
  range.remove(feature, 1)
  for other in Feature.all {
    expect range.choices(other)
      == if other == feature { [Choice { id: 2, name: "Ash" }] } else { [] }
  }
}

test "a sofa is named by its options" {
  var range = Range {}
  for id, (feature, name) in [
    (Feature.size, "Small"),
    (Feature.fabric, "Moss"),
    (Feature.legs, "Oak"),
  ] {
    range.add(feature, id, name)
  }

  sofa = range.sofa(Variant { size: 0, fabric: 1, legs: 2 })
  expect sofa.title() == "Small · Moss · Oak"
  expect sofa.describe([:fabric]) == "Moss"
  expect range.positions(Variant { size: 1, fabric: 1, legs: 2 }) is none
}
