// Meets a year's claims with a plan's per-claim layers, and finds what's left for the others.
import ./calendar { Day }
import ./index { IndexedPlan, is_floor }
import ./layers { Layer }
import ./ledger { Ledger }
import ./losses { Loss, cents_in, paid_by }
import ./money { Money }
import ./owed { misses_all, paid_on, recovered_by }
import ./years { Source }
import ./single_claims {
  are_single_claims, claims_above, each_claim, lists_above, lists_every_claim,
}

pub data Settled {
  ledger: Ledger,

  // The same claims, less what the layers pay on each. It's none if no layer is per claim, which
  // saves copying the year.
  remainders: List<Source>?,
}

pub fn settle(indexed: IndexedPlan, sources: [Source]) -> Settled {
  spec plan = indexed.plan
  claim identical(result.ledger.indexed, indexed)
  claim (result.remainders is not none) == plan.has_per_claim_layers()
  claim if result.remainders is none {
    result.ledger.met.is_empty() and result.ledger.recovered == 0
  }

  // The layers meet every claim. Each then has just what they don't pay on it, and is otherwise the
  // same, so losses are grouped and dated as they would be without them.
  spec singles = each_claim(sources)
  claim if result.remainders is some(left) {
    result.ledger.met == singles
      and differ_only_in_amounts(left, sources)
      and every i, single in singles {
        left[single.source].claims[single.start].amount.units
          == single.amount.units - plan.layers.sum(layer => paid_on(layer, singles[..i], single))
      }
  }

  // Nothing that these layers pay is left for the others to pay again, in all or by any day.
  claim if result.remainders is some(left) {
    left.sum(s => cents_in(s.claims)) + result.ledger.recovered.units
      == sources.sum(s => cents_in(s.claims))
  }

  claim if result.remainders is some(left) {
    every day: Day {
      left.sum(s => paid_by(s.claims, day)) + recovered_by(plan.layers, singles, day)
        <= sources.sum(s => paid_by(s.claims, day))
    }
  }

  var ledger = Ledger.new(indexed)
  if not indexed.plan.has_per_claim_layers() { return Settled { ledger, remainders: none } }

  var remainders = copy sources
  floors = indexed.floors(sources, per_claim: true)
  in_order = claims_above(sources, floors)

  // Those are some of the singles, in the same order, and the ones between them reach no layer.
  spec places = in_order.map(single => singles.find(single) else 0)
  proof only_misses_are_left_out(plan.layers, sources, floors, singles, in_order, places)
  for done, single in in_order {
    invariant identical(ledger.indexed, indexed) and ledger.met == singles[..after(places, done)]
    invariant differ_only_in_amounts(remainders, sources)
    invariant every i in after(places, done)..singles.size {
      remainders[singles[i].source].claims[singles[i].start].amount == singles[i].amount
    }

    invariant every i in 0..after(places, done) {
      remainders[singles[i].source].claims[singles[i].start].amount.units
        == singles[i].amount.units
          - plan.layers.sum(layer => paid_on(layer, singles[..i], singles[i]))
    }

    invariant remainders.sum(s => cents_in(s.claims)) + ledger.recovered.units
      == sources.sum(s => cents_in(s.claims))
    invariant every day: Day {
      remainders.sum(s => paid_by(s.claims, day))
          + recovered_by(plan.layers, singles[..after(places, done)], day)
        <= sources.sum(s => paid_by(s.claims, day))
    }

    spec at = places[done]
    spec next = after(places, done)
    proof gap_takes_nothing(plan.layers, singles, next, at)
    ledger.pass_over(proof_only(singles[next..at]))
    prove ledger.met == singles[..at] and singles[at] == single
    prove every i in 0..at {
      remainders[singles[i].source].claims[singles[i].start].amount.units
        == singles[i].amount.units
          - plan.layers.sum(layer => paid_on(layer, singles[..i], singles[i]))
    }

    split = ledger.settle(single)
    prove singles[..at + 1] == singles[..at] + [single]
    prove every day: Day {
      recovered_by(plan.layers, singles[..at + 1], day)
          - recovered_by(plan.layers, singles[..at], day)
        <= if single.claims[0].paid_on <= day { single.amount.units - split.kept.units } else { 0 }
    } by {
      owed.claim_is_paid_first(plan.layers, singles[..at], single, day)
    }

    prove every i in 0..singles.size {
      i == at or singles[i].source != single.source or singles[i].start != single.start
    }

    remainders[single.source].claims[single.start].amount = split.kept
  }

  spec rest = after(places, in_order.size)
  proof gap_takes_nothing(plan.layers, singles, rest, singles.size)
  ledger.pass_over(proof_only(singles[rest..]))
  Settled { ledger, remainders }
}

// The position that follows the first `count` of these.
spec fn after(places: [Int], count: Int) -> Int { (places.get(count - 1) else -1) + 1 }

// `singles` are all of the year's claims, and `picked` those above the floors, which are at
// `places` among them. The places rise, and every claim between two of them misses all the layers.
proof fn only_misses_are_left_out(
  layers: [Layer],
  sources: [Source],
  floors: [Money],
  singles: [Loss],
  picked: [Loss],
  places: [Int],
) {
  require floors.size == sources.size
  require every at, source in sources { is_floor(floors[at], layers, source.peril, true) }
  require are_single_claims(singles, sources) and lists_every_claim(singles, sources)
  require are_single_claims(picked, sources) and lists_above(picked, sources, floors)
  require places == picked.map(single => singles.find(single) else 0)
  claim every k, at in places {
    after(places, k) <= at < singles.size and singles[at] == picked[k]
  }

  claim every k, at in places {
    0 <= after(places, k) and every i in after(places, k)..at { misses_all(layers, singles[i]) }
  }

  claim 0 <= after(places, places.size) <= singles.size
  claim every i in after(places, places.size)..singles.size { misses_all(layers, singles[i]) }

  prove every a in picked {
    every b in singles {
      if a.source == b.source and a.start == b.start { a == b }
    }
  }

  prove every single in picked {
    any other in singles {
      other.source == single.source and other.start == single.start
    }
  }

  prove every k, at in places { 0 <= at < singles.size and singles[at] == picked[k] }
  prove every k in 0..places.size {
    every j in 0..k { places[j] < places[k] }
  }

  prove every single in singles { misses_all(layers, single) or picked.has(single) }
  prove every i, single in singles { misses_all(layers, single) or places.has(i) }
}

// The singles from `start` up to `end` reach no layer, so nothing is paid on them.
proof fn gap_takes_nothing(layers: [Layer], singles: [Loss], start: Int, end: Int) {
  require 0 <= start <= end <= singles.size,
    every i in start..end { misses_all(layers, singles[i]) }
  claim every i in start..end {
    layers.sum(layer => paid_on(layer, singles[..i], singles[i])) == 0
  }

  claim every day: Int {
    recovered_by(layers, singles[..end], day) == recovered_by(layers, singles[..start], day)
  }

  owed.misses_are_ignored(layers, singles[..start], singles[start..end])
}

spec fn differ_only_in_amounts(a: [Source], b: [Source]) -> Bool {
  a.size == b.size and every at in 0..a.size {
    a[at].name == b[at].name
      and a[at].peril == b[at].peril
      and a[at].kind == b[at].kind
      and a[at].claims.size == b[at].claims.size
      and every i in 0..a[at].claims.size {
        a[at].claims[i].minute == b[at].claims[i].minute
          and a[at].claims[i].paid_on == b[at].claims[i].paid_on
      }
  }
}
