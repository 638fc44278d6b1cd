// Meets a year's claims with a plan's per-claim layers, and finds what's left for the others.
import ./calendar { Day }
import ./index { IndexedPlan }
import ./ledger { Ledger }
import ./losses { cents_in, paid_by }
import ./owed { paid_on, recovered_by }
import ./years { Source }

pub data Settled {
  ledger: Ledger,

  // The same claims, less what the layers pay on each. It's none if no layer is per claim, which
  // saves copying the year.
  remainders: List<Source>?,
}

pub fn settle(indexed: IndexedPlan, sources: [Source]) -> Settled {
  spec plan = indexed.plan
  claim identical(result.ledger.layers, plan.layers)
  claim (result.remainders is not none) == plan.has_per_claim_layers()
  claim if result.remainders is none {
    result.ledger.met.is_empty() and result.ledger.recovered == 0
  }

  // The layers meet every claim. Each then has just what they don't pay on it, and is otherwise the
  // same, so losses are grouped and dated as they would be without them.
  spec singles = losses.each_claim(sources)
  claim if result.remainders is some(left) {
    result.ledger.met == singles
      and differ_only_in_amounts(left, sources)
      and every i, single in singles {
        left[single.source].claims[single.start].amount.units
          == single.amount.units - plan.layers.sum(layer => paid_on(layer, singles[..i], single))
      }
  }

  // Nothing that these layers pay is left for the others to pay again, in all or by any day.
  claim if result.remainders is some(left) {
    left.sum(s => cents_in(s.claims)) + result.ledger.recovered.units
      == sources.sum(s => cents_in(s.claims))
  }

  claim if result.remainders is some(left) {
    every day: Day {
      left.sum(s => paid_by(s.claims, day)) + recovered_by(plan.layers, singles, day)
        <= sources.sum(s => paid_by(s.claims, day))
    }
  }

  var ledger = Ledger.new(indexed)
  if not indexed.plan.has_per_claim_layers() { return Settled { ledger, remainders: none } }

  var remainders = copy sources
  in_order = losses.claims_above(sources, indexed.floors(sources, per_claim: true))
  for done, single in in_order {
    invariant identical(ledger.layers, plan.layers) and ledger.met == in_order[..done]
    invariant differ_only_in_amounts(remainders, sources)
    invariant every i in done..in_order.size {
      remainders[in_order[i].source].claims[in_order[i].start].amount == in_order[i].amount
    }

    invariant every i in 0..done {
      remainders[in_order[i].source].claims[in_order[i].start].amount.units
        == in_order[i].amount.units
          - plan.layers.sum(layer => paid_on(layer, in_order[..i], in_order[i]))
    }

    invariant remainders.sum(s => cents_in(s.claims)) + ledger.recovered.units
      == sources.sum(s => cents_in(s.claims))
    invariant every day: Day {
      remainders.sum(s => paid_by(s.claims, day)) + recovered_by(plan.layers, in_order[..done], day)
        <= sources.sum(s => paid_by(s.claims, day))
    }

    split = ledger.settle(single)
    prove in_order[..done + 1] == in_order[..done] + [single]
    prove every day: Day {
      recovered_by(plan.layers, in_order[..done + 1], day)
          - recovered_by(plan.layers, in_order[..done], day)
        <= if single.claims[0].paid_on <= day { single.amount.units - split.kept.units } else { 0 }
    } by {
      owed.claim_is_paid_first(plan.layers, in_order[..done], single, day)
    }

    prove every i in 0..in_order.size {
      i == done or in_order[i].source != single.source or in_order[i].start != single.start
    }

    remainders[single.source].claims[single.start].amount = split.kept
  }

  Settled { ledger, remainders }
}

spec fn differ_only_in_amounts(a: [Source], b: [Source]) -> Bool {
  a.size == b.size and every at in 0..a.size {
    a[at].name == b[at].name
      and a[at].peril == b[at].peril
      and a[at].kind == b[at].kind
      and a[at].claims.size == b[at].claims.size
      and every i in 0..a[at].claims.size {
        a[at].claims[i].minute == b[at].claims[i].minute
          and a[at].claims[i].paid_on == b[at].claims[i].paid_on
      }
  }
}
