// Meets a year's claims with a plan's per-claim layers, and finds what's left for the others.
import ./ledger { Ledger }
import ./losses
import ./plans { Plan }
import ./years { Source }

pub data Settled {
  ledger: Ledger,

  // The same claims, less what the layers pay on each. It's none if no layer is per claim, which
  // saves copying the year.
  remainders: List<Source>?,
}

pub fn settle(plan: Plan, sources: [Source]) -> Settled {
  var ledger = Ledger.new(plan)
  if not plan.has_per_claim_layers() { return Settled { ledger, remainders: none } }

  var remainders = copy sources
  for single in losses.each_claim(sources) {
    split = ledger.settle(single)
    remainders[single.source].claims[single.start].amount = split.kept
  }

  Settled { ledger, remainders }
}
