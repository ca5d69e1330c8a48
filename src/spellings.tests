test "a name may be repeated, but not respelled" {
  var spellings = Spellings.new()
  for name in ["Quai é 1", "Quai é 1", "Quai é 2", "Quai e 1"] { spellings.add(name) }
  respelled = each(
    "QUAI É 1",
    "Quaié1",
    "Quai  é\u{a0}1",
    "Quai e\u{301} 1",
    "Quai é 1\u{200b}",
    "Quai é \u{ff11}",
  )
  expect spellings.add(respelled) fails Respelled { earlier: "Quai é 1", .. }
}
