// A plan partway through a year: what each layer has left, and the account with its reinsurers.
import ./calendar { Day }
import ./cash
import ./covers { Cover, Usage }
import ./funds { Flow, net, net_through }
import ./index { IndexedPlan }
import ./layers { Layer }
import ./losses { Loss }
import ./money { Amount, Money }
import ./owed {
  all_fare_alike, charged_for, deducted_by, fares_alike, misses_all, paid_for, paid_on, reaches,
  recovered_by, repaid_by, sliced_by, used_by, used_up_day,
}
import ./reinstatements { cost_to_restore, price_of }
import ./splits { LayerHit, Split, lists_reached, sum_over_hits }

pub type Ledger {
  pub readonly indexed: read IndexedPlan,
  pub readonly covers: List<Cover>,  // There's one for each layer, in the plan's order.
  pub readonly recovered: Money = 0,
  pub readonly reinstatements: Money = 0,
  pub readonly flows: List<Flow> = [],  // What the reinsurers send, and when.

  // The losses that the layers have met so far.
  pub readonly met: ProofOnly<List<Loss>> = proof_only([]),
}
  // Each layer has paid all that it owes, to the earliest losses first, until its cover was gone.
  claim @covers.size == @indexed.plan.layers.size
  claim every i, layer in @indexed.plan.layers {
    identical(@covers[i].layer, layer) and is_as_owed(@covers[i].usage, layer, @met)
  }
  claim @recovered == @covers.sum(cover => cover.usage.paid)
  claim @reinstatements.units == charged_for(@indexed.plan.layers, @met)
  claim net(@flows) == @recovered.units - @reinstatements.units
  claim every day: Day {
    net_through(@flows, day) == recovered_by(@indexed.plan.layers, @met, day)
  }

// Says that these losses have taken from the layer just what its terms say.
pub spec fn is_as_owed(usage: Usage, layer: Layer, met: [Loss]) -> Bool {
  usage.deducted.units == deducted_by(layer, met)
    and usage.used.units == used_by(layer, met)
    and usage.paid.units == paid_for(layer, met)
    and usage.used_up_on == used_up_day(layer, met)
}

pub fn Ledger.new(indexed: IndexedPlan) -> Ledger {
  claim identical(result.indexed, indexed) and result.met.is_empty() and result.recovered == 0

  Ledger { indexed, covers: indexed.plan.layers.map(layer => Cover.new(layer)) }
}

// Divides the next loss, and records what each layer pays and charges for it.
pub fn Ledger.settle(edit self, loss: Loss) -> Split {
  claim identical(@indexed, old @indexed) and @met == old @met + [loss]
  claim result.kept >= 0 and @recovered == old @recovered + loss.amount - result.kept
  claim result.kept.units
    == loss.amount.units - @indexed.plan.layers.sum(layer => paid_on(layer, old @met, loss))

  spec layers = @indexed.plan.layers
  spec earlier = @met
  spec so_far = earlier + [loss]
  split = splits.divide(loss, @indexed, edit @covers)
  spec hits = split.hits
  prove every layer in layers {
    if not reaches(layer, loss) {
      fares_alike(layer, so_far, earlier) and paid_on(layer, earlier, loss) == 0
    }
  } by {
    owed.miss_takes_nothing(layer, earlier, loss)
  }

  prove lists_reached(hits, layers, loss)
  prove every entry in hits {
    layer = layers[entry.at]
    usage = @covers[entry.at].usage
    is_as_owed(usage, layer, so_far)
      and usage.used.units - entry.hit.used.units == used_by(layer, earlier)
      and entry.hit.paid.units == paid_on(layer, earlier, loss)
  }

  prove every j, layer in layers {
    identical(@covers[j].layer, layer) and is_as_owed(@covers[j].usage, layer, so_far)
  }

  prove hits.sum(entry => entry.hit.paid).units
      == layers.sum(layer => paid_on(layer, earlier, loss)) by {
    sum_over_hits(hits, layers.map(layer => paid_on(layer, earlier, loss)))
  }

  spec prices = layers.map(
    layer => price_of(layer, used_by(layer, so_far)) - price_of(layer, used_by(layer, earlier))
  )

  for done, entry in split.hits {
    invariant @recovered == old @recovered + hits[..done].sum(entry => entry.hit.paid)
    invariant net(@flows) == @recovered.units - @reinstatements.units
    invariant @reinstatements.units
      == charged_for(layers, earlier) + hits[..done].sum(listed => prices.get(listed.at) else 0)
    invariant every day: Day {
      net_through(@flows, day)
        == recovered_by(layers, earlier, day)
          + hits[..done].sum(listed => repayments(layers, earlier, loss, day).get(listed.at) else 0)
    }

    LayerHit { at, hit } = entry
    if hit.used == 0 {
      proof owed.no_cover_repays_nothing(layers[at], sliced_by(layers[at], earlier), loss)
      continue
    }

    cover = @covers[at]
    used_before: Amount = cover.usage.used - hit.used
    @recovered += hit.paid
    @reinstatements += cost_to_restore(cover.layer, used_before, hit.used)
    @flows += cash.recoveries(cover.layer, used_before, loss, hit)
  }

  prove @reinstatements.units == charged_for(layers, so_far) by { sum_over_hits(hits, prices) }
  prove every day: Day {
    net_through(@flows, day) == recovered_by(layers, so_far, day)
  } by {
    only_hits_repay(hits, layers, earlier, loss, day)
  }

  @met = proof_only(so_far)
  split
}

// What each layer has sent for the loss by the end of a day.
spec fn repayments(layers: [Layer], earlier: [Loss], loss: Loss, day: Int) -> [Int] {
  layers.map(layer => repaid_by(layer, sliced_by(layer, earlier), loss, day))
}

// What's recovered for a loss comes from just the layers that it hit.
proof fn only_hits_repay(hits: [LayerHit], layers: [Layer], earlier: [Loss], loss: Loss, day: Int) {
  require lists_reached(hits, layers, loss)
  claim recovered_by(layers, earlier + [loss], day)
    == recovered_by(layers, earlier, day)
      + hits.sum(listed => repayments(layers, earlier, loss, day).get(listed.at) else 0)

  sum_over_hits(hits, repayments(layers, earlier, loss, day))
}

// Counts losses that reach no layer as met. They change nothing else, so this runs no code.
pub fn Ledger.pass_over(edit self, missed: ProofOnly<List<Loss>>) {
  proved require every loss in missed { misses_all(@indexed.plan.layers, loss) }
  claim identical(@indexed, old @indexed)
    and @met == old @met + missed
    and @recovered == old @recovered

  proof owed.misses_are_ignored(@indexed.plan.layers, @met, missed)
  @met = proof_only(@met + missed)
}

// Does the same for misses that lay between the losses that were met. `all` has both, in order.
pub fn Ledger.count_as_met(edit self, all: ProofOnly<List<Loss>>) {
  proved require all_fare_alike(@indexed.plan.layers, all, @met)
  claim identical(@indexed, old @indexed) and @met == all

  @met = all
}
