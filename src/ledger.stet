// The account between the insurer and a plan's reinsurers, partway through a year.
import ./calendar { Day }
import ./cash
import ./funds { Flow, net, net_through }
import ./index { IndexedPlan }
import ./layers { Layer, price_of }
import ./losses { Loss }
import ./money { Amount, Money }
import ./owed {
  charged_for, deducted_by, fares_alike, misses_all, paid_for, paid_on, reaches, recovered_by,
  repaid_by, sliced_by, used_by, used_up_day,
}
import ./plans { Split, Tower, lists_reached, sum_over_hits }

pub type Ledger {
  pub readonly tower: Tower,
  pub readonly recovered: Money = 0,
  pub readonly reinstatements: Money = 0,
  pub readonly flows: List<Flow> = [],  // What the reinsurers send, and when.

  // The plan's layers, and the losses that they've met so far.
  pub readonly layers: ProofOnly<List<Layer>>,
  pub readonly met: ProofOnly<List<Loss>> = proof_only([]),
}
  // Each layer has paid all that it owes, to the earliest losses first, until its cover was gone.
  claim @tower.covers.size == @layers.size
  claim every i, layer in @layers {
    identical(@tower.covers[i].layer, layer)
      and @tower.covers[i].usage.deducted.units == deducted_by(layer, @met)
      and @tower.covers[i].usage.used.units == used_by(layer, @met)
      and @tower.covers[i].usage.paid.units == paid_for(layer, @met)
      and @tower.covers[i].usage.used_up_on == used_up_day(layer, @met)
  }
  claim @recovered == @tower.covers.sum(cover => cover.usage.paid)
  claim @reinstatements.units == charged_for(@layers, @met)
  claim net(@flows) == @recovered.units - @reinstatements.units
  claim every day: Day { net_through(@flows, day) == recovered_by(@layers, @met, day) }

pub fn Ledger.new(indexed: IndexedPlan) -> Ledger {
  claim identical(result.layers, indexed.plan.layers)
    and result.met.is_empty()
    and result.recovered == 0

  Ledger { tower: Tower.new(indexed), layers: proof_only(indexed.plan.layers) }
}

// Divides the next loss, and records what each layer pays and charges for it.
pub fn Ledger.settle(edit self, loss: Loss) -> Split {
  claim identical(@layers, old @layers) and @met == old @met + [loss]
  claim result.kept >= 0 and @recovered == old @recovered + loss.amount - result.kept
  claim result.kept.units
    == loss.amount.units - @layers.sum(layer => paid_on(layer, old @met, loss))

  spec earlier = @met
  spec so_far = earlier + [loss]
  split = @tower.divide(loss)
  spec hits = split.hits
  prove every layer in @layers {
    if not reaches(layer, loss) {
      fares_alike(layer, so_far, earlier)
        and paid_on(layer, earlier, loss) == 0
        and every day: Int { repaid_by(layer, sliced_by(layer, earlier), loss, day) == 0 }
    }
  } by {
    owed.miss_takes_nothing(layer, earlier, loss)
  }

  prove lists_reached(hits, @layers, loss)
  prove every entry in hits {
    layer = @layers[entry.0]
    cover = @tower.covers[entry.0]
    cover.usage.deducted.units == deducted_by(layer, so_far)
      and cover.usage.used.units == used_by(layer, so_far)
      and cover.usage.paid.units == paid_for(layer, so_far)
      and cover.usage.used_up_on == used_up_day(layer, so_far)
      and cover.usage.used.units - entry.1.used.units == used_by(layer, earlier)
      and entry.1.paid.units == paid_on(layer, earlier, loss)
  }

  prove every j, layer in @layers {
    identical(@tower.covers[j].layer, layer)
      and @tower.covers[j].usage.deducted.units == deducted_by(layer, so_far)
      and @tower.covers[j].usage.used.units == used_by(layer, so_far)
      and @tower.covers[j].usage.paid.units == paid_for(layer, so_far)
      and @tower.covers[j].usage.used_up_on == used_up_day(layer, so_far)
  }

  prove hits.sum(((_, hit)) => hit.paid).units
      == @layers.sum(layer => paid_on(layer, earlier, loss)) by {
    sum_over_hits(hits, @layers.map(layer => paid_on(layer, earlier, loss)))
  }

  spec prices = @layers.map(
    layer => price_of(layer, used_by(layer, so_far)) - price_of(layer, used_by(layer, earlier))
  )

  for done, entry in split.hits {
    invariant @recovered == old @recovered + hits[..done].sum(((_, hit)) => hit.paid)
    invariant net(@flows) == @recovered.units - @reinstatements.units
    invariant @reinstatements.units
      == charged_for(@layers, earlier) + hits[..done].sum(listed => prices.get(listed.0) else 0)
    invariant every day: Day {
      net_through(@flows, day)
        == recovered_by(@layers, earlier, day)
          + hits[..done].sum(listed => repayments(@layers, earlier, loss, day).get(listed.0) else 0)
    }

    (i, hit) = entry
    prove every day: Day {
      if hit.used == 0 {
        repaid_by(@layers[i], sliced_by(@layers[i], earlier), loss, day) == 0
      }
    }

    if hit.used == 0 { continue }
    cover = @tower.covers[i]
    used_before: Amount = cover.usage.used - hit.used
    @recovered += hit.paid
    @reinstatements += cover.layer.cost_to_restore(used_before, hit.used)
    @flows += cash.recoveries(cover.layer, used_before, loss, hit)
  }

  prove @reinstatements.units == charged_for(@layers, so_far) by { sum_over_hits(hits, prices) }
  prove every day: Day {
    net_through(@flows, day) == recovered_by(@layers, so_far, day)
  } by {
    sum_over_hits(hits, repayments(@layers, earlier, loss, day))
  }

  @met = proof_only(so_far)
  split
}

// What each layer has sent for the loss by the end of a day.
spec fn repayments(layers: [Layer], earlier: [Loss], loss: Loss, day: Int) -> [Int] {
  layers.map(layer => repaid_by(layer, sliced_by(layer, earlier), loss, day))
}

// Counts losses that reach no layer as met. They change nothing else, so this runs no code.
pub fn Ledger.pass_over(edit self, missed: ProofOnly<List<Loss>>) {
  proved require every loss in missed { misses_all(@layers, loss) }
  claim identical(@layers, old @layers)
    and @met == old @met + missed
    and @recovered == old @recovered

  proof owed.misses_are_ignored(@layers, @met, missed)
  @met = proof_only(@met + missed)
}
