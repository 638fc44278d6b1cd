import ./samples { layer_for }

test "layers may touch, but not overlap or be out of order" {
  low = Layer { name: "low", attachment: 10, limit: 20, premium: 5 }
  expect is_stacked([low, Layer { ..low, attachment: 30 }])
  expect not is_stacked([low, Layer { ..low, attachment: 29.99 }])
  expect not is_stacked([Layer { ..low, attachment: 30 }, low])
}

test "layers that share a peril can't overlap, even with others between them" {
  (fire, gale) = (layer_for(["Fire"], 20), layer_for(["Gale"], 0))
  expect is_stacked([fire, gale, layer_for(["Gale"], 10), layer_for([], 30)])
  expect not is_stacked([fire, gale, layer_for([], 29.99)])
  expect not is_stacked([fire, gale, layer_for(["Gale", "Fire"], 29.99)])
  expect not is_stacked([layer_for([], 20), layer_for(["Fire"], 30), layer_for(["Gale"], 29.99)])
}

test "layers of different kinds may overlap, and come in either order" {
  (low, high) = (layer_for([], 0), layer_for([], 10))
  (each_low, each_high) = (Layer { ..low, per_claim: true }, Layer { ..high, per_claim: true })
  expect is_stacked([each_low, low, high, each_high]) and is_stacked([high, each_low])
  expect not is_stacked([each_high, low, each_low])
}
