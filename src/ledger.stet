// The account between the insurer and a plan's reinsurers, partway through a year.
import ./calendar { Day, day_of }
import ./cash
import ./funds { Flow, net, net_through }
import ./index { IndexedPlan }
import ./layers { Layer, price_of }
import ./losses { Loss }
import ./money { Amount, Money }
import ./owed {
  charged_for, deducted_by, paid_for, paid_on, recovered_by, repaid_by, sliced_by, used_by,
  used_up_day,
}
import ./plans { Split, Tower }

pub type Ledger {
  pub readonly tower: Tower,
  pub readonly used_up_on: List<Day?>,
  pub readonly recovered: Money = 0,
  pub readonly reinstatements: Money = 0,
  pub readonly flows: List<Flow> = [],  // What the reinsurers send, and when.

  // The plan's layers, and the losses that they've met so far.
  pub readonly layers: ProofOnly<List<Layer>>,
  pub readonly met: ProofOnly<List<Loss>> = proof_only([]),
}
  // Each layer has paid all that it owes, to the earliest losses first, until its cover was gone.
  claim @tower.covers.size == @layers.size and @used_up_on.size == @layers.size
  claim every i, layer in @layers {
    identical(@tower.covers[i].layer, layer)
      and @tower.covers[i].deducted.units == deducted_by(layer, @met)
      and @tower.covers[i].used.units == used_by(layer, @met)
      and @tower.covers[i].paid.units == paid_for(layer, @met)
      and @used_up_on[i] == used_up_day(layer, @met)
  }
  claim @recovered == @tower.covers.sum(cover => cover.paid)
  claim @reinstatements.units == charged_for(@layers, @met)
  claim net(@flows) == @recovered.units - @reinstatements.units
  claim every day: Day { net_through(@flows, day) == recovered_by(@layers, @met, day) }

pub fn Ledger.new(indexed: IndexedPlan) -> Ledger {
  claim identical(result.layers, indexed.plan.layers)
    and result.met.is_empty()
    and result.recovered == 0

  Ledger {
    tower: Tower.new(indexed),
    used_up_on: List.filled(indexed.plan.layers.size, none),
    layers: proof_only(indexed.plan.layers),
  }
}

// Divides the next loss, and records what each layer pays and charges for it.
pub fn Ledger.settle(edit self, loss: Loss) -> Split {
  claim identical(@layers, old @layers) and @met == old @met + [loss]
  claim result.kept >= 0 and @recovered == old @recovered + loss.amount - result.kept
  claim result.kept.units
    == loss.amount.units - @layers.sum(layer => paid_on(layer, old @met, loss))

  spec earlier = @met
  spec so_far = earlier + [loss]
  split = @tower.divide(loss)
  prove every j, layer in @layers {
    identical(@tower.covers[j].layer, layer)
      and @tower.covers[j].deducted.units == deducted_by(layer, so_far)
      and @tower.covers[j].used.units == used_by(layer, so_far)
      and @tower.covers[j].paid.units == paid_for(layer, so_far)
  }

  for (i, hit) in split.hits {
    // The layers before `i` have met this loss, and the others haven't yet.
    invariant net(@flows) == @recovered.units - @reinstatements.units
    invariant @used_up_on.size == @layers.size

    prove every day: Day {
      if hit.used == 0 {
        repaid_by(@layers[i], sliced_by(@layers[i], earlier), loss, day) == 0
      }
    }

    if hit.used == 0 { continue }
    cover = @tower.covers[i]
    used_before: Amount = cover.used - hit.used
    @recovered += hit.paid
    @reinstatements += cover.layer.cost_to_restore(used_before, hit.used)
    @flows += cash.recoveries(cover.layer, used_before, loss, hit)
    if hit.is_last { @used_up_on[i] = day_of(loss.minute) }
  }

  @met = proof_only(so_far)
  split
}

// Counts losses that reach no layer as met. They change nothing else, so this runs no code.
pub fn Ledger.pass_over(edit self, missed: ProofOnly<List<Loss>>) {
  @met = proof_only(@met + missed)
}
