import ./samples { claims_paid, layer_for, storm }

fn mixed_plan() -> Plan {
  Plan {
    name: "Mixed",
    layers: [
      layer_for(["Gale"], 10),
      layer_for(["Fire"], 5, per_claim: true),
      layer_for(["Fire"], 0),
      layer_for([], 20),
      layer_for(["Fire", "Gale"], 30),
    ],
  }
}

fn reached(peril: Str, amount: Amount) -> List<Size> {
  sources = [storm("Storm", peril, claims_paid([(0, amount)]))]
  plan = mixed_plan()
  indexed = IndexedPlan(plan)
  found = indexed.reached_by(losses.in_date_order(sources, 72)[0])
  List.filled_by(found.size(), i => found.get(i)).sorted()
}

test "a loss reaches the layers of its kind and peril" {
  expect reached("Gale", 99) == [0, 3, 4] and reached("Fire", 99) == [2, 3, 4]
  expect reached("Theft", 99) == [3]
}

test "a loss reaches a layer only from a cent above its attachment" {
  expect reached("Gale", 10).is_empty() and reached("Gale", 10.01) == [0]
  expect reached("Gale", 20) == [0] and reached("Gale", 20.01) == [0, 3]
  expect reached("Fire", 0).is_empty()
}

test "a source's floor is the lowest attachment for its peril, among layers of one kind" {
  perils: List<Text> = ["Gale", "Fire", "Theft"]
  sources = perils.map(peril => storm("Storm", peril, []))
  expect IndexedPlan(mixed_plan()).floors(sources, per_claim: false) == [10, 0, 20]
  expect IndexedPlan(mixed_plan()).floors(sources, per_claim: true) == [max_amount, 5, max_amount]
}
