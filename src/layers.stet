// The terms of one reinsurance layer.
import json { Json }
import ./calendar { Day, Days, day_of }
import ./losses { Loss }
import ./money { Amount, Money, fraction_of, max_amount }
import ./names { Name }

pub type Percent = Decimal(2)
pub type Share = Percent where 0 < it <= 100
pub type Price = Percent where it >= 0
pub type Limit = Money where 0 < it <= max_amount
pub type PerilNames = Set<Name> where it.size > 0, "must name at least one peril"

pub data Layer {
  name: Name,
  perils: PerilNames? = none,  // Without this, the layer covers every peril.
  per_claim: Bool = false,     // It meets each claim by itself, before the per-loss layers.

  attachment: Amount,  // The layer covers the part of a loss that's above this,
  limit: Limit,        // up to this much.
  premium: Amount,
  share_percent: Share = 100,        // The insurer keeps the rest of the layer's slice.
  recovery_days: Days = 0,           // How long the reinsurer takes to repay the insurer.
  settle_within_days: Days? = none,  // Its deadline for that, from the date of each loss.
  yearly_deductible: Amount = 0,     // The insurer keeps the first this much of the year's slices.

  // There's one for each time that the limit may be restored: its price, as a part of the premium.
  reinstatement_percents: List<Price> = [],
}
  where reinstatement_percents.size < max_amount.units / limit.units,
    "the limit and its reinstatements are too large to count",
    premium_with_reinstatements(premium, reinstatement_percents) is not none,
    "the premium and its reinstatements are too large to count"

pub Layer is Json { null_is_none = false }

// The part of a loss that lies within the layer.
pub fn Layer.slice(self, loss: Amount) -> Amount { min(max(loss - @attachment, 0), @limit) }

// What the reinsurer pays for cover that's used. An odd part of a cent stays with the insurer.
pub fn Layer.share_of(self, used: Amount) -> Amount {
  fraction_of(used, @share_percent.units, 10_000)
}

// The day that the reinsurer repays what the insurer paid of a loss on `paid_on`. A deadline brings
// that forward, but never to before the insurer has paid.
pub fn Layer.recovery_day(self, loss: Loss, paid_on: Day) -> Day {
  // A deadline never makes a recovery later, or has the reinsurer pay first.
  claim paid_on <= result <= paid_on + @recovery_days

  // It's met for every payment that the insurer has made by then.
  claim if @settle_within_days is some(within) and paid_on <= loss.minute / 1440 + within {
    result <= loss.minute / 1440 + within
  }

  usual = paid_on + @recovery_days
  days = @settle_within_days else return usual
  deadline = day_of(loss.minute) + days
  max(min(usual, deadline), paid_on)
}

// How much of the limit may be restored in a year.
pub fn Layer.restorable(self) -> Amount { @limit * @reinstatement_percents.size }

// Cover is restored as soon as it's used, for as long as the reinstatements last.
pub fn Layer.restored(self, used: Amount) -> Amount {
  claim result.units <= @limit.units * @reinstatement_percents.size
  claim result <= used

  min(used, @restorable())
}

// Returns the premium and the price of every reinstatement, or none if that's too large to count.
fn premium_with_reinstatements(premium: Amount, percents: [Price]) -> Amount? {
  var total = premium
  for percent in percents {
    total = try Amount.of(total + try full_price(premium, percent))
  }

  total
}

fn full_price(premium: Amount, percent: Price) -> Amount? {
  Amount.of(try premium.mul_div(percent.units, 10_000, :floor))
}

// The most that the layer can cost in a year.
pub fn Layer.highest_cost(self) -> Amount {
  premium_with_reinstatements(@premium, @reinstatement_percents)
    else panic("a Layer's `where` checks this")
}

// The total that's due once this much cover has been used. Reinstatements are bought in order, and
// a part of one costs that part of its price. Cover that can't be restored costs nothing.
pub fn Layer.reinstatement_cost(self, used: Amount) -> Amount {
  claim result.units == price_of(self, used.units)

  @cost_to_restore(0, used)
}

// What it adds to that total to use `used` more.
pub fn Layer.cost_to_restore(self, used_before: Amount, used: Amount) -> Money {
  claim result.units
    == price_of(self, used_before.units + used.units) - price_of(self, used_before.units)

  // This skips the reinstatements that are already bought, as there may be thousands.
  used_after: Amount = used_before + used
  var cost: Money = 0, i = min(used_before.units / @limit.units, @reinstatement_percents.size)
  while i < @reinstatement_percents.size and @limit * i < used_after {
    invariant cost.units
      == price_of_first(self, i, used_after.units) - price_of_first(self, i, used_before.units)

    cost += @cost_of_one(i, used_after) - @cost_of_one(i, used_before)
    i += 1
  }

  proof rest_are_unused(self, i, @reinstatement_percents.size, used_before.units)
  proof rest_are_unused(self, i, @reinstatement_percents.size, used_after.units)
  cost
}

// What's due for the reinstatement at this position, once this much cover has been used.
fn Layer.cost_of_one(self, i: Size, used: Amount) -> Amount {
  claim result.units
    == price_of_first(self, i + 1, used.units) - price_of_first(self, i, used.units)

  price =
    full_price(@premium, @reinstatement_percents[i]) else panic("a Layer's `where` checks this")
  fraction_of(price, min(max(used - @limit * i, 0), @limit).units, @limit.units)
}

// What the terms charge in all, in cents, once `used` cents of cover have gone.
pub spec fn price_of(layer: Layer, used: Int) -> Int {
  price_of_first(layer, layer.reinstatement_percents.size, used)
}

// The same, for just the first `count` reinstatements.
spec fn price_of_first(layer: Layer, count: Int, used: Int) -> Int {
  percent = layer.reinstatement_percents.get(count - 1) else return 0
  limit = layer.limit.units
  restored = min(max(used - (count - 1) * limit, 0), limit)
  price_of_first(layer, count - 1, used)
    + layer.premium.units * percent.units / 10_000 * restored / limit
}

// Reinstatements never cost more than all their percentages of the premium.
pub proof fn price_is_within_terms(layer: Layer, used: Int) {
  claim 0 <= price_of(layer, used)
  claim price_of(layer, used) * 10_000
    <= layer.premium.units * layer.reinstatement_percents.sum(percent => percent.units)

  first_are_within_terms(layer, layer.reinstatement_percents.size, used)
}

proof fn first_are_within_terms(layer: Layer, count: Int, used: Int) {
  require 0 <= count <= layer.reinstatement_percents.size
  claim 0
    <= price_of_first(layer, count, used) * 10_000
    <= layer.premium.units * layer.reinstatement_percents[..count].sum(percent => percent.units)

  if count > 0 { first_are_within_terms(layer, count - 1, used) }
}

// Cover that isn't used is never charged for, and using more never brings a refund.
pub proof fn price_only_rises(layer: Layer, less: Int, more: Int) {
  require less <= more
  claim price_of(layer, 0) == 0
  claim price_of(layer, less) <= price_of(layer, more)

  first_only_rise(layer, layer.reinstatement_percents.size, less, more)
}

proof fn first_only_rise(layer: Layer, count: Int, less: Int, more: Int) {
  require less <= more
  claim price_of_first(layer, count, 0) == 0
  claim price_of_first(layer, count, less) <= price_of_first(layer, count, more)

  if count > 0 { first_only_rise(layer, count - 1, less, more) }
}

// Those that the cover used hasn't reached add nothing.
proof fn rest_are_unused(layer: Layer, reached: Int, count: Int, used: Int) {
  require 0 <= reached <= count <= layer.reinstatement_percents.size
  require reached == count or used <= reached * layer.limit.units
  claim price_of_first(layer, count, used) == price_of_first(layer, reached, used)

  if count > reached { rest_are_unused(layer, reached, count - 1, used) }
}
