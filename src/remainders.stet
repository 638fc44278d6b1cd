// What per-claim layers leave of a year's claims, straight from what owed.stet says that they pay.
// Claims hold `per_claim.settle` to this definition, and none of it is built.
import ./layers { Layer }
import ./losses { Loss, cents_in, paid_by }
import ./money { Money, max_amount }
import ./owed { all_fare_alike, misses_all, paid_for, paid_on, recovered_by, seen_by, slice_of }
import ./plans { Plan }
import ./single_claims { are_single_claims, is_one_claim }
import ./years { Claim, Source }

// The year's claims, once the layers have met these singles in this order.
pub spec fn remainders_after(layers: [Layer], sources: [Source], met: [Loss]) -> [Source] {
  // Losses are grouped and dated as they would be without per-claim layers.
  claim differ_only_in_amounts(result, sources)

  last = met.last() else return sources
  earlier = met[..met.size - 1]
  with_cents(remainders_after(layers, sources, earlier), last, remainder_of(layers, earlier, last))
}

// What the layers don't pay on a single that comes after these, in cents.
pub spec fn remainder_of(layers: [Layer], earlier: [Loss], single: Loss) -> Int {
  single.amount.units - layers.sum(layer => paid_on(layer, earlier, single))
}

// The same claims, with a new amount for the single's.
spec fn with_cents(sources: [Source], single: Loss, cents: Int) -> [Source] {
  claim differ_only_in_amounts(result, sources)

  source = sources.get(single.source) else return sources
  item = source.claims.get(single.start) else return sources
  if not (0 <= cents <= max_amount.units) { return sources }
  claims = source.claims.with_item_at(single.start, Claim { ..item, amount: Money.units(cents) })
  sources.with_item_at(single.source, Source { ..source, claims })
}

spec fn differ_only_in_amounts(a: [Source], b: [Source]) -> Bool {
  a.size == b.size and every at in 0..a.size {
    a[at].name == b[at].name
      and a[at].peril == b[at].peril
      and a[at].kind == b[at].kind
      and a[at].claims.size == b[at].claims.size
      and every i in 0..a[at].claims.size {
        a[at].claims[i].minute == b[at].claims[i].minute
          and a[at].claims[i].paid_on == b[at].claims[i].paid_on
      }
  }
}

// Each claim is left with just what the layers don't pay on it.
pub proof fn each_divides_exactly(plan: Plan, sources: [Source], met: [Loss]) {
  require are_single_claims(met, sources)

  spec left = remainders_after(plan.layers, sources, met)
  claim every i, single in met {
    left[single.source].claims[single.start].amount.units
      == remainder_of(plan.layers, met[..i], single)
  }

  if met.last() is some(last) {
    earlier = met[..met.size - 1]
    each_divides_exactly(plan, sources, earlier)
    remainder_fits(plan, earlier, last)
  }
}

// Nothing that these layers pay is left for the others to pay again, in all or by any day.
pub proof fn nothing_is_left_twice(plan: Plan, sources: [Source], met: [Loss], day: Int) {
  require are_single_claims(met, sources)

  spec left = remainders_after(plan.layers, sources, met)
  claim left.sum(s => cents_in(s.claims)) + plan.layers.sum(layer => paid_for(layer, met))
    == sources.sum(s => cents_in(s.claims))
  claim left.sum(s => paid_by(s.claims, day)) + recovered_by(plan.layers, met, day)
    <= sources.sum(s => paid_by(s.claims, day))

  if met.last() is some(last) {
    earlier = met[..met.size - 1]
    nothing_is_left_twice(plan, sources, earlier, day)
    remainder_fits(plan, earlier, last)
    is_whole_until_met(plan.layers, sources, earlier, last)
    owed.claim_is_paid_first(plan.layers, earlier, last, day)
    prove plan.layers.sum(layer => paid_for(layer, met))
      == plan.layers.sum(layer => paid_for(layer, earlier))
        + plan.layers.sum(layer => paid_on(layer, earlier, last))
  }
}

// A plan's layers don't overlap, so they never pay more than the claim.
proof fn remainder_fits(plan: Plan, earlier: [Loss], single: Loss) {
  claim 0 <= remainder_of(plan.layers, earlier, single) <= single.amount.units

  prove every layer in plan.layers {
    0
      <= paid_on(layer, earlier, single)
      <= slice_of(layer, seen_by(layer, single, single.amount.units))
  }

  owed.slices_fit(plan, plan.layers.size, single, single.amount.units)
}

proof fn is_whole_until_met(layers: [Layer], sources: [Source], met: [Loss], single: Loss) {
  require is_one_claim(single, sources)
  require every other in met { other.source != single.source or other.start != single.start }
  claim remainders_after(layers, sources, met)[single.source].claims[single.start]
    == single.claims[0]

  if met.size > 0 {
    is_whole_until_met(layers, sources, met[..met.size - 1], single)
  }
}

pub spec fn leaves_out_only_misses(picked: [Loss], singles: [Loss], layers: [Layer]) -> Bool {
  every single in picked { singles.has(single) }
    and every single in singles { misses_all(layers, single) or picked.has(single) }
}

// Leaving out singles that reach no layer changes neither what's owed nor what's left.
pub proof fn misses_change_nothing(
  layers: [Layer],
  sources: [Source],
  singles: [Loss],
  picked: [Loss],
) {
  require are_single_claims(singles, sources) and are_single_claims(picked, sources)
  require leaves_out_only_misses(picked, singles, layers)
  claim all_fare_alike(layers, singles, picked)
  claim remainders_after(layers, sources, singles) == remainders_after(layers, sources, picked)

  if singles.last() is some(last) {
    earlier = singles[..singles.size - 1]
    if picked.has(last) {
      // Both lists are in date order, so it ends them both.
      picked_earlier = picked[..picked.size - 1]
      prove picked[picked.size - 1] == last
      misses_change_nothing(layers, sources, earlier, picked_earlier)
      owed.next_loss_fares_alike(layers, earlier, picked_earlier, last)
    } else {
      misses_change_nothing(layers, sources, earlier, picked)
      owed.misses_are_ignored(layers, earlier, [last])
      is_whole_until_met(layers, sources, earlier, last)
      prove remainder_of(layers, earlier, last) == last.amount.units
    }
  }
}
