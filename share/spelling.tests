test "accents and capitals only break ties" {
  names: List<Text> = ["pisac", "Pisac", "PISAC", "Písac", "pisaq", "Q’eros", "Q'esa", "Qenqo"]
  expect names.reversed().sorted_by(name => spanish_order(name)) == names
}
