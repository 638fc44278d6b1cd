// What a layer owes over a year's losses, in cents and straight from its terms. Claims hold the
// year that's played to these definitions, so they share no code with it, and none of them is
// built.
import ./layers { Layer }
import ./losses { Loss, paid_by }
import ./plans { Plan }
import ./reinstatements { price_is_within_terms, price_of, price_only_rises }

pub spec fn is_for(layer: Layer, loss: Loss) -> Bool {
  layer.per_claim == loss.per_claim
    and if layer.perils is some(names) { names.has(loss.peril) } else { true }
}

// A layer sees nothing of a loss that it isn't for.
pub spec fn seen_by(layer: Layer, loss: Loss, cents: Int) -> Int {
  if is_for(layer, loss) { cents } else { 0 }
}

// Says that the layer has a slice of the loss.
pub spec fn reaches(layer: Layer, loss: Loss) -> Bool {
  is_for(layer, loss) and loss.amount.units > layer.attachment.units
}

pub spec fn misses_all(layers: [Layer], loss: Loss) -> Bool {
  every layer in layers { not reaches(layer, loss) }
}

spec fn share_a_peril(a: Layer, b: Layer) -> Bool {
  names = a.perils else return true
  others = b.perils else return true
  any name in names { others.has(name) }
}

// Two layers that could meet the same loss have to be listed from the lowest up, and not overlap.
pub spec fn fits_below(earlier: Layer, later: Layer) -> Bool {
  if earlier.per_claim == later.per_claim and share_a_peril(earlier, later) {
    earlier.attachment.units + earlier.limit.units <= later.attachment.units
  } else {
    true
  }
}

// Says that of every layer of one kind, and each that's listed before it.
pub spec fn never_overlap(layers: [Layer], per_claim: Bool) -> Bool {
  every j in 0..layers.size {
    every i in 0..j {
      if layers[j].per_claim == per_claim { fits_below(layers[i], layers[j]) }
    }
  }
}

// The part of a loss of this size that lies within the layer.
pub spec fn slice_of(layer: Layer, cents: Int) -> Int {
  min(max(cents - layer.attachment.units, 0), layer.limit.units)
}

pub spec fn yearly_cover(layer: Layer) -> Int {
  layer.limit.units * (1 + layer.reinstatement_percents.size)
}

pub spec fn sliced_by(layer: Layer, losses: [Loss]) -> Int {
  claim result >= 0

  losses.sum(loss => slice_of(layer, seen_by(layer, loss, loss.amount.units)))
}

// The insurer keeps the first of the year's slices, up to the deductible.
pub spec fn deducted_by(layer: Layer, losses: [Loss]) -> Int {
  min(sliced_by(layer, losses), layer.yearly_deductible.units)
}

// All the rest use cover, until the year's cover is gone.
pub spec fn used_after(layer: Layer, sliced: Int) -> Int {
  min(max(sliced - layer.yearly_deductible.units, 0), yearly_cover(layer))
}

pub spec fn used_by(layer: Layer, losses: [Loss]) -> Int {
  used_after(layer, sliced_by(layer, losses))
}

// A loss gets only the deductible and the cover that earlier slices have left.
pub spec fn cover_for(layer: Layer, sliced_before: Int, cents: Int) -> Int {
  used_after(layer, sliced_before + slice_of(layer, cents)) - used_after(layer, sliced_before)
}

pub spec fn share_of(layer: Layer, used: Int) -> Int { used * layer.share_percent.units / 10_000 }

// What the reinsurer pays for these losses, when they come in this order.
pub spec fn paid_for(layer: Layer, losses: [Loss]) -> Int {
  last = losses.last() else return 0
  earlier = losses[..losses.size - 1]
  paid_for(layer, earlier) + paid_on(layer, earlier, last)
}

// What it pays for one loss that comes after these.
pub spec fn paid_on(layer: Layer, earlier: [Loss], loss: Loss) -> Int {
  cents = seen_by(layer, loss, loss.amount.units)
  share_of(layer, cover_for(layer, sliced_by(layer, earlier), cents))
}

// The day of the loss that takes the last of the year's cover, if one does.
pub spec fn used_up_day(layer: Layer, losses: [Loss]) -> Int? {
  last = losses.last() else return none
  earlier = losses[..losses.size - 1]
  if used_by(layer, earlier) < yearly_cover(layer)
      and used_by(layer, losses) == yearly_cover(layer) {
    last.minute / 1440
  } else {
    used_up_day(layer, earlier)
  }
}

// By the end of a day, a reinsurer has answered the insurer's payments on a loss up to this day.
// It's `recovery_days` behind until the loss's deadline, and from then on it's up to date.
pub spec fn answered_through(layer: Layer, loss: Loss, day: Int) -> Int {
  if layer.settle_within_days is some(days) and day >= loss.minute / 1440 + days {
    day
  } else {
    day - layer.recovery_days
  }
}

// What a reinsurer has sent for one loss by the end of a day, less the price of reinstatement.
pub spec fn repaid_by(layer: Layer, sliced_before: Int, loss: Loss, day: Int) -> Int {
  due_for(
    layer,
    sliced_before,
    seen_by(layer, loss, paid_by(loss.claims, answered_through(layer, loss, day))),
  )
}

// The same, once the insurer has paid this many cents of the loss.
pub spec fn due_for(layer: Layer, sliced_before: Int, cents: Int) -> Int {
  used_before = used_after(layer, sliced_before)
  used = cover_for(layer, sliced_before, cents)
  share_of(layer, used) - (price_of(layer, used_before + used) - price_of(layer, used_before))
}

// A reinsurer never pays before the insurer has, or before its wait or its deadline is up.
pub proof fn insurer_pays_first(layer: Layer, sliced_before: Int, loss: Loss, day: Int) {
  claim answered_through(layer, loss, day) <= day
  claim repaid_by(layer, sliced_before, loss, day) <= slice_of(
    layer,
    seen_by(layer, loss, paid_by(loss.claims, answered_through(layer, loss, day))),
  )

  used_before = used_after(layer, sliced_before)
  used = cover_for(
    layer,
    sliced_before,
    seen_by(layer, loss, paid_by(loss.claims, answered_through(layer, loss, day))),
  )
  price_only_rises(layer, used_before, used_before + used)
}

// What all the reinsurers have sent by the end of a day, when the losses come in this order.
pub spec fn recovered_by(layers: [Layer], losses: [Loss], day: Int) -> Int {
  last = losses.last() else return 0
  earlier = losses[..losses.size - 1]
  recovered_by(layers, earlier, day)
    + layers.sum(layer => repaid_by(layer, sliced_by(layer, earlier), last, day))
}

// Even between them, the reinsurers are never ahead of what the insurer has paid on these losses,
// whatever they met first.
pub proof fn recoveries_never_run_ahead(plan: Plan, first: [Loss], losses: [Loss], day: Int) {
  claim recovered_by(plan.layers, first + losses, day) - recovered_by(plan.layers, first, day)
    <= losses.sum(loss => paid_by(loss.claims, day))

  if losses.last() is some(last) {
    recoveries_never_run_ahead(plan, first, losses[..losses.size - 1], day)
    earlier = first + losses[..losses.size - 1]
    paid = paid_by(last.claims, day)
    prove every layer in plan.layers {
      repaid_by(layer, sliced_by(layer, earlier), last, day)
        <= slice_of(layer, seen_by(layer, last, paid))
    } by {
      insurer_pays_first(layer, sliced_by(layer, earlier), last, day)
    }

    slices_fit(plan, plan.layers.size, last, paid)
  }
}

// For a single claim, the reinsurers send nothing before it's paid, and never more than they owe.
pub proof fn claim_is_paid_first(layers: [Layer], earlier: [Loss], single: Loss, day: Int) {
  require single.claims.size == 1
  claim recovered_by(layers, earlier + [single], day) - recovered_by(layers, earlier, day)
    <= if single.claims[0].paid_on <= day {
      layers.sum(layer => paid_on(layer, earlier, single))
    } else {
      0
    }

  prove every layer in layers {
    repaid_by(layer, sliced_by(layer, earlier), single, day)
      <= if single.claims[0].paid_on <= day { paid_on(layer, earlier, single) } else { 0 }
  } by {
    used_before = used_by(layer, earlier)
    cents = seen_by(layer, single, single.amount.units)
    price_only_rises(
      layer,
      used_before,
      used_before + cover_for(layer, sliced_by(layer, earlier), cents),
    )
  }
}

// Says that the layer fares just the same on two runs of losses.
pub spec fn fares_alike(layer: Layer, a: [Loss], b: [Loss]) -> Bool {
  sliced_by(layer, a) == sliced_by(layer, b)
    and paid_for(layer, a) == paid_for(layer, b)
    and used_up_day(layer, a) == used_up_day(layer, b)
}

// Says that of every layer, and that the reinsurers' money comes on the same days.
pub spec fn all_fare_alike(layers: [Layer], a: [Loss], b: [Loss]) -> Bool {
  every layer in layers { fares_alike(layer, a, b) }
    and every day: Int { recovered_by(layers, a, day) == recovered_by(layers, b, day) }
}

// Two such runs leave the layers to pay the same for the next loss.
pub proof fn next_loss_fares_alike(layers: [Layer], a: [Loss], b: [Loss], loss: Loss) {
  require all_fare_alike(layers, a, b)
  claim all_fare_alike(layers, a + [loss], b + [loss])
  claim layers.sum(layer => paid_on(layer, a, loss)) == layers.sum(layer => paid_on(layer, b, loss))
}

// Losses that a layer isn't for make no difference to it, whether they come after its own,
pub proof fn later_are_ignored(layer: Layer, own: [Loss], others: [Loss]) {
  require every loss in others { not is_for(layer, loss) }
  claim fares_alike(layer, own + others, own)

  if others.size > 0 { later_are_ignored(layer, own, others[..others.size - 1]) }
}

// or before them.
pub proof fn earlier_are_ignored(layer: Layer, others: [Loss], own: [Loss]) {
  require every loss in others { not is_for(layer, loss) }
  claim fares_alike(layer, others + own, own)

  if own.size > 0 {
    earlier_are_ignored(layer, others, own[..own.size - 1])
  } else {
    later_are_ignored(layer, own, others)
  }
}

// Nothing is ever sent for a loss that uses no cover.
pub proof fn no_cover_repays_nothing(layer: Layer, sliced_before: Int, loss: Loss) {
  require cover_for(layer, sliced_before, loss.amount.units) == 0
  claim every day: Int { repaid_by(layer, sliced_before, loss, day) == 0 }
}

// A loss that doesn't reach a layer takes nothing from it, on any day.
pub proof fn miss_takes_nothing(layer: Layer, earlier: [Loss], loss: Loss) {
  require not reaches(layer, loss)
  claim fares_alike(layer, earlier + [loss], earlier) and paid_on(layer, earlier, loss) == 0
  claim every day: Int { repaid_by(layer, sliced_by(layer, earlier), loss, day) == 0 }
}

// So losses that reach none of the layers change nothing.
pub proof fn misses_are_ignored(layers: [Layer], earlier: [Loss], missed: [Loss]) {
  require every loss in missed { misses_all(layers, loss) }
  claim every layer in layers { fares_alike(layer, earlier + missed, earlier) }
  claim every day: Int {
    recovered_by(layers, earlier + missed, day) == recovered_by(layers, earlier, day)
  }

  if missed.last() is some(last) {
    misses_are_ignored(layers, earlier, missed[..missed.size - 1])
    before = earlier + missed[..missed.size - 1]
    prove every layer in layers {
      fares_alike(layer, before + [last], before)
        and every day: Int { repaid_by(layer, sliced_by(layer, before), last, day) == 0 }
    } by {
      miss_takes_nothing(layer, before, last)
    }
  }
}

// A layer pays nothing for other perils, or until its deductible is met.
pub proof fn pays_only_when_due(layer: Layer, earlier: [Loss], loss: Loss) {
  claim if layer.perils is some(names) and not names.has(loss.peril) {
    paid_on(layer, earlier, loss) == 0
  }

  claim if sliced_by(layer, earlier + [loss]) <= layer.yearly_deductible.units {
    paid_on(layer, earlier, loss) == 0
  }
}

// The layers that meet a loss don't overlap. So the slices of the first `count` fit in the loss,
// and below any later layer that meets it.
pub proof fn slices_fit(plan: Plan, count: Int, loss: Loss, cents: Int) {
  require 0 <= count <= plan.layers.size, cents >= 0

  spec total = plan.layers[..count].sum(layer => slice_of(layer, seen_by(layer, loss, cents)))
  claim total <= cents
  claim every j in count..plan.layers.size {
    if is_for(plan.layers[j], loss) { total <= plan.layers[j].attachment.units }
  }

  if count > 0 { slices_fit(plan, count - 1, loss, cents) }
}

// What the layers charge in all for the cover that these losses use.
pub spec fn charged_for(layers: [Layer], losses: [Loss]) -> Int {
  layers.sum(layer => price_of(layer, used_by(layer, losses)))
}

// The most that a plan's terms allow its reinstatements to cost, in ten-thousandths of a cent.
pub spec fn most_to_reinstate(layers: [Layer]) -> Int {
  layers.sum(
    layer => layer.premium.units * layer.reinstatement_percents.sum(percent => percent.units)
  )
}

pub proof fn prices_are_within_terms(layers: [Layer], losses: [Loss]) {
  claim 0 <= charged_for(layers, losses) * 10_000 <= most_to_reinstate(layers)

  if layers.last() is some(top) {
    prices_are_within_terms(layers[..layers.size - 1], losses)
    price_is_within_terms(top, used_by(top, losses))
  }
}
