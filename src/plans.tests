const two_layers = Plan {
  name: "two layers",
  layers: [
    Layer { name: "low", attachment: 10, limit: 20, premium: 5 },
    Layer { name: "high", attachment: 40, limit: 60, premium: 3, share_percent: 75 },
  ],
}

fn parts(split: Split) -> List<Money> {
  var amounts: List<Money> = [split.kept]
  for hit in split.hits { amounts.push(hit.paid) }
  amounts
}

test "the insurer keeps what's below, between and above the layers" {
  var tower = Tower.new(two_layers)
  expect parts(tower.divide(150)) == [85, 20, 45]
  expect two_layers.premium() == 8
}

test "a higher layer doesn't drop down when the one below is used up" {
  var tower = Tower.new(two_layers)
  expect parts(tower.divide(30)) == [10, 20, 0]
  expect parts(tower.divide(44.01)) == [41.01, 0, 3]
}

test "with no layers, the insurer keeps everything" {
  var tower = Tower.new(Plan { name: "none", layers: [] })
  expect parts(tower.divide(max_amount)) == [max_amount]
}

test "layers may touch, but not overlap or be out of order" {
  low = Layer { name: "low", attachment: 10, limit: 20, premium: 5 }
  expect is_stacked([low, Layer { ..low, attachment: 30 }])
  expect not is_stacked([low, Layer { ..low, attachment: 29.99 }])
  expect not is_stacked([Layer { ..low, attachment: 30 }, low])
}
