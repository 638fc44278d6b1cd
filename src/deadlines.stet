// Proves that deadlines change only when money moves, by comparing two plans that are otherwise the
// same. None of this is built.
import ./index { IndexedPlan }
import ./layers { Layer, price_of }
import ./losses { Loss }
import ./owed { charged_for, paid_for, paid_on, used_by }
import ./per_claim
import ./play { Year }
import ./years { Source }
import ./single_claims { each_claim }

spec fn differ_only_in_deadline(a: Layer, b: Layer) -> Bool {
  identical(a, Layer { ..b, settle_within_days: a.settle_within_days })
}

spec fn differ_only_in_deadlines(a: IndexedPlan, b: IndexedPlan) -> Bool {
  a.plan.hours_clause == b.plan.hours_clause
    and a.plan.layers.size == b.plan.layers.size
    and every i in 0..a.plan.layers.size {
      differ_only_in_deadline(a.plan.layers[i], b.plan.layers[i])
    }
}

pub proof fn only_dates_change(year: Year, a: IndexedPlan, b: IndexedPlan) {
  require differ_only_in_deadlines(a, b)

  // If the year is played to its end under both plans, as all of these calls then are,
  claim if year.play(a) returns one
      and year.play(b) returns other
      and per_claim.settle(a, year.sources) returns first
      and per_claim.settle(b, year.sources) returns _
      and losses.in_date_order(first.remainders else year.sources, a.plan.hours_clause) returns _ {
    // each layer pays and charges the same, and the funds close the same.
    one.reinstatements == other.reinstatements
      and one.course.closing == other.course.closing
      and every i in 0..a.plan.layers.size {
        one.usage[i].paid == other.usage[i].paid
          and price_of(a.plan.layers[i], one.usage[i].used.units)
            == price_of(b.plan.layers[i], other.usage[i].used.units)
      }
  }

  if year.play(a) returns one
      and year.play(b) returns other
      and per_claim.settle(a, year.sources) returns first
      and per_claim.settle(b, year.sources) returns _
      and losses.in_date_order(
        first.remainders else year.sources,
        a.plan.hours_clause,
      ) returns in_order {
    same_losses_are_met(year.sources, a, b)
    all_owe_alike(a, b, each_claim(year.sources))
    all_owe_alike(a, b, in_order)
    all_owe_alike(a, b, first.ledger.met + in_order)
    prove one.reinstatements == other.reinstatements
    prove one.premium == other.premium
    prove every i in 0..a.plan.layers.size { one.usage[i].paid == other.usage[i].paid }
    prove one.recovered == other.recovered
  }
}

// A layer's recoveries are dated by just its own terms and the losses that the plan meets. Those
// are the same under both plans, so one layer's deadline never moves another's.
pub proof fn same_losses_are_met(sources: [Source], a: IndexedPlan, b: IndexedPlan) {
  require differ_only_in_deadlines(a, b)
  claim if per_claim.settle(a, sources) returns one and per_claim.settle(b, sources) returns other {
    one.ledger.met == other.ledger.met and one.remainders == other.remainders
  }

  prove a.plan.has_per_claim_layers() == b.plan.has_per_claim_layers()

  if per_claim.settle(a, sources) returns one
      and per_claim.settle(b, sources) returns other
      and one.remainders is some(left)
      and other.remainders is some(right) {
    singles = each_claim(sources)
    prove every k, single in singles {
      a.plan.layers.sum(layer => paid_on(layer, singles[..k], single))
        == b.plan.layers.sum(layer => paid_on(layer, singles[..k], single))
    } by {
      prove every i in 0..a.plan.layers.size {
        paid_on(a.plan.layers[i], singles[..k], single)
          == paid_on(b.plan.layers[i], singles[..k], single)
      }
    }

    prove every single in singles {
      left[single.source].claims[single.start] == right[single.source].claims[single.start]
    }

    prove every at in 0..sources.size {
      every i in 0..sources[at].claims.size { left[at].claims[i] == right[at].claims[i] }
    }
  }
}

proof fn all_owe_alike(a: IndexedPlan, b: IndexedPlan, met: [Loss]) {
  require differ_only_in_deadlines(a, b)
  claim every i in 0..a.plan.layers.size { owe_alike(a.plan.layers[i], b.plan.layers[i], met) }
  claim charged_for(a.plan.layers, met) == charged_for(b.plan.layers, met)
}

spec fn owe_alike(a: Layer, b: Layer, met: [Loss]) -> Bool {
  used_by(a, met) == used_by(b, met)
    and paid_for(a, met) == paid_for(b, met)
    and price_of(a, used_by(a, met)) == price_of(b, used_by(b, met))
}
