// The terms of one reinsurance layer.
import json { Json }
import ./calendar { Day, Days, day_of }
import ./losses { Loss }
import ./money { Amount, Money, fraction_of, max_amount }
import ./names { Name }

pub type Percent = Decimal(2)
pub type Share = Percent where 0 < it <= 100
pub type Price = Percent where it >= 0
pub type Limit = Money where 0 < it <= max_amount
pub type PerilNames = Set<Name> where it.size > 0, "must name at least one peril"

pub data Layer {
  name: Name,
  perils: PerilNames? = none,  // Without this, the layer covers every peril.
  per_claim: Bool = false,     // It meets each claim by itself, before the per-loss layers.

  attachment: Amount,  // The layer covers the part of a loss that's above this,
  limit: Limit,        // up to this much.
  premium: Amount,
  share_percent: Share = 100,        // The insurer keeps the rest of the layer's slice.
  recovery_days: Days = 0,           // How long the reinsurer takes to repay the insurer.
  settle_within_days: Days? = none,  // Its deadline for that, from the date of each loss.
  yearly_deductible: Amount = 0,     // The insurer keeps the first this much of the year's slices.

  // There's one for each time that the limit may be restored: its price, as a part of the premium.
  reinstatement_percents: List<Price> = [],
}
  where reinstatement_percents.size < max_amount.units / limit.units,
    "the limit and its reinstatements are too large to count",
    premium_with_reinstatements(premium, reinstatement_percents) is not none,
    "the premium and its reinstatements are too large to count"

pub Layer is Json { null_is_none = false }

// The part of a loss that lies within the layer.
pub fn Layer.slice(self, loss: Amount) -> Amount { min(max(loss - @attachment, 0), @limit) }

// What the reinsurer pays for cover that's used. An odd part of a cent stays with the insurer.
pub fn Layer.share_of(self, used: Amount) -> Amount {
  fraction_of(used, @share_percent.units, 10_000)
}

// The day that the reinsurer repays what the insurer paid of a loss on `paid_on`. A deadline brings
// that forward, but never to before the insurer has paid.
pub fn Layer.recovery_day(self, loss: Loss, paid_on: Day) -> Day {
  // A deadline never makes a recovery later, or has the reinsurer pay first.
  claim paid_on <= result <= paid_on + @recovery_days

  // It's met for every payment that the insurer has made by then.
  claim if @settle_within_days is some(within) and paid_on <= loss.minute / 1440 + within {
    result <= loss.minute / 1440 + within
  }

  usual = paid_on + @recovery_days
  days = @settle_within_days else return usual
  deadline = day_of(loss.minute) + days
  max(min(usual, deadline), paid_on)
}

// How much of the limit may be restored in a year.
pub fn Layer.restorable(self) -> Amount { @limit * @reinstatement_percents.size }

// Cover is restored as soon as it's used, for as long as the reinstatements last.
pub fn Layer.restored(self, used: Amount) -> Amount {
  claim result.units <= @limit.units * @reinstatement_percents.size
  claim result <= used

  min(used, @restorable())
}

// Returns the premium and the price of every reinstatement, or none if that's too large to count.
fn premium_with_reinstatements(premium: Amount, percents: [Price]) -> Amount? {
  var total = premium
  for percent in percents {
    total = try Amount.of(total + try full_price(premium, percent))
  }

  total
}

// Returns the price of one whole reinstatement, or none if that's too large to count.
pub fn full_price(premium: Amount, percent: Price) -> Amount? {
  Amount.of(try premium.mul_div(percent.units, 10_000, :floor))
}

// The most that the layer can cost in a year.
pub fn Layer.highest_cost(self) -> Amount {
  premium_with_reinstatements(@premium, @reinstatement_percents)
    else panic("a Layer's `where` checks this")
}
