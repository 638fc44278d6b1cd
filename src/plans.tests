import ./years { Claim, Source }

const two_layers = Plan {
  name: "two layers",
  layers: [
    Layer { name: "low", attachment: 10, limit: 20, premium: 5 },
    Layer { name: "high", attachment: 40, limit: 60, premium: 3, share_percent: 75 },
  ],
}

// Divides a loss, and returns the insurer's part and then each layer's.
fn Tower.parts(edit self, amount: Amount, peril: Str = "Gale") -> List<Money> {
  claims: List<Claim> = [Claim { minute: 0, amount, paid_on: 0 }]
  sources = [Source { name: "Storm", peril, kind: :storm, claims }]
  split = @divide(losses.in_date_order(sources, 72)[0])
  var paid = List.filled(@covers.size, Money(0))
  for (at, hit) in split.hits { paid[at] = hit.paid }
  [split.kept] + paid
}

test "the insurer keeps what's below, between and above the layers" {
  var tower = Tower.new(IndexedPlan(two_layers))
  expect tower.parts(150) == [85, 20, 45]
  expect two_layers.premium() == 8
}

test "a higher layer doesn't drop down when the one below is used up" {
  var tower = Tower.new(IndexedPlan(two_layers))
  expect tower.parts(30) == [10, 20, 0]
  expect tower.parts(44.01) == [41.01, 0, 3]
}

test "with no layers, the insurer keeps everything" {
  var tower = Tower.new(IndexedPlan(Plan { name: "none", layers: [] }))
  expect tower.parts(max_amount) == [max_amount]
}

test "layers may touch, but not overlap or be out of order" {
  low = Layer { name: "low", attachment: 10, limit: 20, premium: 5 }
  expect is_stacked([low, Layer { ..low, attachment: 30 }])
  expect not is_stacked([low, Layer { ..low, attachment: 29.99 }])
  expect not is_stacked([Layer { ..low, attachment: 30 }, low])
}

fn layer_for(perils: [Name], attachment: Amount, limit: Amount = 10) -> Layer {
  names = layers.PerilNames.of(Set.of(perils))
  Layer { name: "{perils} {attachment}", perils: names, attachment, limit, premium: 1 }
}

test "a layer ignores other perils, even for its deductible" {
  fire = Layer { ..layer_for(["Fire"], 0), yearly_deductible: 3 }
  var tower =
    Tower.new(IndexedPlan(Plan { name: "side by side", layers: [layer_for(["Gale"], 5), fire] }))
  expect tower.parts(50, "Theft") == [50, 0, 0]
  expect tower.parts(50, "Gale") == [40, 10, 0]
  expect tower.parts(50, "Fire") == [43, 0, 7]
}

test "layers that share a peril can't overlap, even with others between them" {
  (fire, gale) = (layer_for(["Fire"], 20), layer_for(["Gale"], 0))
  expect is_stacked([fire, gale, layer_for(["Gale"], 10), layer_for([], 30)])
  expect not is_stacked([fire, gale, layer_for([], 29.99)])
  expect not is_stacked([fire, gale, layer_for(["Gale", "Fire"], 29.99)])
  expect not is_stacked([layer_for([], 20), layer_for(["Fire"], 30), layer_for(["Gale"], 29.99)])
}

test "layers of different kinds may overlap, and come in either order" {
  (low, high) = (layer_for([], 0), layer_for([], 10))
  (each_low, each_high) = (Layer { ..low, per_claim: true }, Layer { ..high, per_claim: true })
  expect is_stacked([each_low, low, high, each_high]) and is_stacked([high, each_low])
  expect not is_stacked([each_high, low, each_low])
}
