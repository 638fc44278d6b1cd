// Meets a year's claims with a plan's per-claim layers, and finds what's left for the others.
import ./index { IndexedPlan, is_floor }
import ./layers { Layer }
import ./ledger { Ledger }
import ./losses { Loss }
import ./money { Money }
import ./owed { misses_all }
import ./remainders { leaves_out_only_misses, misses_change_nothing, remainders_after }
import ./single_claims {
  are_single_claims, claims_above, each_claim, lists_above, lists_every_claim,
}
import ./splits { Split }
import ./years { Source }

pub data Settled {
  ledger: Ledger,

  // The same claims, less what the layers pay on each. It's none if no layer is per claim, which
  // saves copying the year.
  remainders: List<Source>?,
}

// Passes on each claim that reaches a layer as it's divided, in date order.
pub fn settle(indexed: IndexedPlan, sources: [Source], on_single: fn(Loss, Split)) -> Settled {
  spec plan = indexed.plan
  spec singles = each_claim(sources)
  claim identical(result.ledger.indexed, indexed)
  claim (result.remainders is not none) == plan.has_per_claim_layers()

  // The layers meet every claim, and each claim then has just what they don't pay on it.
  claim result.ledger.met == singles
  claim (result.remainders else sources) == remainders_after(plan.layers, sources, singles)

  var ledger = Ledger.new(indexed)
  if not indexed.plan.has_per_claim_layers() {
    proof misses_change_nothing(plan.layers, sources, singles, [])
    ledger.count_as_met(proof_only(singles))
    return Settled { ledger, remainders: none }
  }

  var left = copy sources
  floors = indexed.floors(sources, per_claim: true)
  reaching = claims_above(sources, floors)
  for done, single in reaching {
    invariant identical(ledger.indexed, indexed) and ledger.met == reaching[..done]
    invariant left == remainders_after(plan.layers, sources, reaching[..done])

    split = ledger.settle(single)
    left[single.source].claims[single.start].amount = split.kept
    on_single(single, split)
  }

  // The other claims reach no layer, so it's as if they had been met too.
  proof only_misses_are_left_out(plan.layers, sources, floors, singles, reaching)
  proof misses_change_nothing(plan.layers, sources, singles, reaching)
  ledger.count_as_met(proof_only(singles))
  Settled { ledger, remainders: left }
}

// `singles` are all of the year's claims, and `reaching` those above the floors.
proof fn only_misses_are_left_out(
  layers: [Layer],
  sources: [Source],
  floors: [Money],
  singles: [Loss],
  reaching: [Loss],
) {
  require floors.size == sources.size
  require every at, source in sources { is_floor(floors[at], layers, source.peril, true) }
  require are_single_claims(singles, sources) and lists_every_claim(singles, sources)
  require are_single_claims(reaching, sources) and lists_above(reaching, sources, floors)
  claim leaves_out_only_misses(reaching, singles, layers)

  prove every a in reaching {
    every b in singles {
      if a.source == b.source and a.start == b.start { a == b }
    }
  }
}
