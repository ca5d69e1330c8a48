test "a pair is listed both ways round, and implies no other pair" {
  var rules = Table.new()
  rules.add("flammable", "toxic", :allowed)
  rules.add("toxic", "corrosive", :allowed)
  expect rules.ruling("flammable", "toxic") == :allowed
  expect rules.ruling("toxic", "flammable") == :allowed
  expect rules.ruling("flammable", "corrosive") is none
  expect rules.ruling("toxic", "toxic") is none
}

test "a ruling may be repeated, but not reversed" {
  (ruling, opposite) = each((Ruling.allowed, Ruling.forbidden), (Ruling.forbidden, Ruling.allowed))
  (first, second) = each(("acid", "base"), ("base", "acid"))
  var rules = Table.new()
  rules.add("acid", "base", ruling)
  rules.add(first, second, ruling)
  expect rules.ruling("acid", "base") == ruling
  expect rules.add(first, second, opposite) fails Contradiction { .. }
  expect rules.ruling("acid", "base") == :forbidden
  expect rules.ruling("base", "acid") == :forbidden
}
