import ./samples { fifty_over_ten }

test "reinstatements are charged in order, in proportion to what they restore" {
  layer = Layer { ..fifty_over_ten, reinstatement_percents: [0, 100, 150] }
  expect layer.reinstatement_cost(50) == 0
  expect layer.reinstatement_cost(75) == 4
  expect layer.reinstatement_cost(125) == 14
  expect layer.reinstatement_cost(150) == 20
  expect layer.reinstatement_cost(200) == 20
  expect layer.highest_cost() == 28
}

test "using more cover never costs less, or more than every reinstatement" (
  layer: Layer,
  a: Amount,
  b: Amount,
) {
  expect layer.reinstatement_cost(min(a, b)) <= layer.reinstatement_cost(max(a, b))
  expect layer.premium + layer.reinstatement_cost(a) <= layer.highest_cost()
}
