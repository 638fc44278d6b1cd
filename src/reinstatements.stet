// The price of restoring the cover that a layer has used.
import ./layers { Layer, full_price }
import ./money { Amount, Money, fraction_of }

// The total that's due once this much cover has been used. Reinstatements are bought in order, and
// a part of one costs that part of its price. Cover that can't be restored costs nothing.
pub fn reinstatement_cost(layer: Layer, used: Amount) -> Amount {
  claim result.units == price_of(layer, used.units)

  cost_to_restore(layer, 0, used)
}

// What it adds to that total to use `used` more.
pub fn cost_to_restore(layer: Layer, used_before: Amount, used: Amount) -> Money {
  claim result.units
    == price_of(layer, used_before.units + used.units) - price_of(layer, used_before.units)

  // This skips the reinstatements that are already bought, as there may be thousands.
  used_after: Amount = used_before + used
  var cost: Money = 0
  var i = min(used_before.units / layer.limit.units, layer.reinstatement_percents.size)
  while i < layer.reinstatement_percents.size and layer.limit * i < used_after {
    invariant cost.units
      == price_of_first(layer, i, used_after.units) - price_of_first(layer, i, used_before.units)

    cost += cost_of_one(layer, i, used_after) - cost_of_one(layer, i, used_before)
    i += 1
  }

  proof rest_are_unused(layer, i, layer.reinstatement_percents.size, used_before.units)
  proof rest_are_unused(layer, i, layer.reinstatement_percents.size, used_after.units)
  cost
}

// What's due for the reinstatement at this position, once this much cover has been used.
fn cost_of_one(layer: Layer, i: Size, used: Amount) -> Amount {
  claim result.units
    == price_of_first(layer, i + 1, used.units) - price_of_first(layer, i, used.units)

  price = full_price(layer.premium, layer.reinstatement_percents[i])
    else panic("a Layer's `where` checks this")
  fraction_of(price, min(max(used - layer.limit * i, 0), layer.limit).units, layer.limit.units)
}

// What the terms charge in all, in cents, once `used` cents of cover have gone.
pub spec fn price_of(layer: Layer, used: Int) -> Int {
  price_of_first(layer, layer.reinstatement_percents.size, used)
}

// The same, for just the first `count` reinstatements.
spec fn price_of_first(layer: Layer, count: Int, used: Int) -> Int {
  percent = layer.reinstatement_percents.get(count - 1) else return 0
  limit = layer.limit.units
  restored = min(max(used - (count - 1) * limit, 0), limit)
  price_of_first(layer, count - 1, used)
    + layer.premium.units * percent.units / 10_000 * restored / limit
}

// Reinstatements never cost more than all their percentages of the premium.
pub proof fn price_is_within_terms(layer: Layer, used: Int) {
  claim 0 <= price_of(layer, used)
  claim price_of(layer, used) * 10_000
    <= layer.premium.units * layer.reinstatement_percents.sum(percent => percent.units)

  first_are_within_terms(layer, layer.reinstatement_percents.size, used)
}

proof fn first_are_within_terms(layer: Layer, count: Int, used: Int) {
  require 0 <= count <= layer.reinstatement_percents.size
  claim 0
    <= price_of_first(layer, count, used) * 10_000
    <= layer.premium.units * layer.reinstatement_percents[..count].sum(percent => percent.units)

  if count > 0 { first_are_within_terms(layer, count - 1, used) }
}

// Cover that isn't used is never charged for, and using more never brings a refund.
pub proof fn price_only_rises(layer: Layer, less: Int, more: Int) {
  require less <= more
  claim price_of(layer, 0) == 0
  claim price_of(layer, less) <= price_of(layer, more)

  first_only_rise(layer, layer.reinstatement_percents.size, less, more)
}

proof fn first_only_rise(layer: Layer, count: Int, less: Int, more: Int) {
  require less <= more
  claim price_of_first(layer, count, 0) == 0
  claim price_of_first(layer, count, less) <= price_of_first(layer, count, more)

  if count > 0 { first_only_rise(layer, count - 1, less, more) }
}

// Those that the cover used hasn't reached add nothing.
proof fn rest_are_unused(layer: Layer, reached: Int, count: Int, used: Int) {
  require 0 <= reached <= count <= layer.reinstatement_percents.size
  require reached == count or used <= reached * layer.limit.units
  claim price_of_first(layer, count, used) == price_of_first(layer, reached, used)

  if count > reached { rest_are_unused(layer, reached, count - 1, used) }
}
