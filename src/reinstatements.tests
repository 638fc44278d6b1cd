import ./samples { fifty_over_ten }

test "reinstatements are charged in order, in proportion to what they restore" {
  layer = Layer { ..fifty_over_ten, reinstatement_percents: [0, 100, 150] }
  expect reinstatement_cost(layer, 50) == 0
  expect reinstatement_cost(layer, 75) == 4
  expect reinstatement_cost(layer, 125) == 14
  expect reinstatement_cost(layer, 150) == 20
  expect reinstatement_cost(layer, 200) == 20
  expect layer.highest_cost() == 28
}

test "using more cover never costs less, or more than every reinstatement" (
  layer: Layer,
  a: Amount,
  b: Amount,
) {
  expect reinstatement_cost(layer, min(a, b)) <= reinstatement_cost(layer, max(a, b))
  expect layer.premium + reinstatement_cost(layer, a) <= layer.highest_cost()
}
