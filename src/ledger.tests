import ./money { max_amount }
import ./plans { Plan }
import ./samples { claims_paid, layer_for, storm }

const two_layers = Plan {
  name: "two layers",
  layers: [
    Layer { name: "low", attachment: 10, limit: 20, premium: 5 },
    Layer { name: "high", attachment: 40, limit: 60, premium: 3, share_percent: 75 },
  ],
}

// Divides a loss, and returns the insurer's part and then each layer's.
fn Ledger.parts(edit self, amount: Amount, peril: Str = "Gale") -> List<Money> {
  sources = [storm("Storm", peril, claims_paid([(0, amount)]))]
  split = @settle(losses.in_date_order(sources, 72)[0])
  var paid = List.filled(@covers.size, Money(0))
  for LayerHit { at, hit } in split.hits { paid[at] = hit.paid }
  [split.kept] + paid
}

test "the insurer keeps what's below, between and above the layers" {
  var ledger = Ledger.new(IndexedPlan(two_layers))
  expect ledger.parts(150) == [85, 20, 45]
  expect two_layers.premium() == 8
}

test "a higher layer doesn't drop down when the one below is used up" {
  var ledger = Ledger.new(IndexedPlan(two_layers))
  expect ledger.parts(30) == [10, 20, 0]
  expect ledger.parts(44.01) == [41.01, 0, 3]
}

test "with no layers, the insurer keeps everything" {
  var ledger = Ledger.new(IndexedPlan(Plan { name: "none", layers: [] }))
  expect ledger.parts(max_amount) == [max_amount]
}

test "a layer ignores other perils, even for its deductible" {
  fire = Layer { ..layer_for(["Fire"], 0), yearly_deductible: 3 }
  var ledger =
    Ledger.new(IndexedPlan(Plan { name: "side by side", layers: [layer_for(["Gale"], 5), fire] }))
  expect ledger.parts(50, "Theft") == [50, 0, 0]
  expect ledger.parts(50, "Gale") == [40, 10, 0]
  expect ledger.parts(50, "Fire") == [43, 0, 7]
}
