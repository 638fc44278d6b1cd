import ./names { Name }
import ./years { Claim }

fn layer(attachment: Amount, perils: [Name], per_claim: Bool = false) -> Layer {
  names = layers.PerilNames.of(Set.of(perils))
  Layer {
    name: "{perils} {attachment}",
    perils: names,
    per_claim,
    attachment,
    limit: 10,
    premium: 0,
  }
}

fn mixed_plan() -> Plan {
  Plan {
    name: "Mixed",
    layers: [
      layer(10, ["Gale"]),
      layer(5, ["Fire"], per_claim: true),
      layer(0, ["Fire"]),
      layer(20, []),
      layer(30, ["Fire", "Gale"]),
    ],
  }
}

fn reached(peril: Str, amount: Amount) -> List<Size> {
  claims: List<Claim> = [Claim { minute: 0, amount, paid_on: 0 }]
  sources = [Source { name: "Storm", peril, kind: :storm, claims }]
  plan = mixed_plan()
  indexed = IndexedPlan(plan)
  found = indexed.reached_by(losses.in_date_order(sources, 72)[0])
  List.filled_by(found.size(), i => found.get(i)).sorted()
}

test "a loss reaches the layers of its kind and peril" {
  expect reached("Gale", 99) == [0, 3, 4] and reached("Fire", 99) == [2, 3, 4]
  expect reached("Theft", 99) == [3]
}

test "a loss reaches a layer only from a cent above its attachment" {
  expect reached("Gale", 10).is_empty() and reached("Gale", 10.01) == [0]
  expect reached("Gale", 20) == [0] and reached("Gale", 20.01) == [0, 3]
  expect reached("Fire", 0).is_empty()
}

test "a source's floor is the lowest attachment for its peril, among layers of one kind" {
  perils: List<Text> = ["Gale", "Fire", "Theft"]
  sources = perils.map(peril => Source { name: "Storm", peril, kind: :storm, claims: [] })
  expect IndexedPlan(mixed_plan()).floors(sources, per_claim: false) == [10, 0, 20]
  expect IndexedPlan(mixed_plan()).floors(sources, per_claim: true) == [max_amount, 5, max_amount]
}
