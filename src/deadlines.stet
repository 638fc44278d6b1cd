// Proves that deadlines change only when money moves, by comparing two plans that are otherwise the
// same. None of this is built.
import ./index { IndexedPlan }
import ./layers { Layer }
import ./losses { Loss }
import ./owed { charged_for, paid_for, paid_on, used_by }
import ./play { Year }
import ./years { Source }
import ./reinstatements { price_of }
import ./remainders { remainder_of, remainders_after }
import ./single_claims { each_claim }

spec fn differ_only_in_deadline(a: Layer, b: Layer) -> Bool {
  identical(a, Layer { ..b, settle_within_days: a.settle_within_days })
}

spec fn differ_only_in_deadlines(a: IndexedPlan, b: IndexedPlan) -> Bool {
  a.plan.hours_clause == b.plan.hours_clause
    and a.plan.layers.size == b.plan.layers.size
    and every i in 0..a.plan.layers.size {
      differ_only_in_deadline(a.plan.layers[i], b.plan.layers[i])
    }
}

pub proof fn only_dates_change(year: Year, a: IndexedPlan, b: IndexedPlan) {
  require differ_only_in_deadlines(a, b)

  spec singles = each_claim(year.sources)
  spec left = remainders_after(a.plan.layers, year.sources, singles)

  // If the year is played to its end under both plans, as all of these calls then are,
  claim if year.play(a) returns one
      and year.play(b) returns other
      and losses.in_date_order(left, a.plan.hours_clause) returns _ {
    // each layer pays and charges the same, and the funds close the same.
    one.reinstatements == other.reinstatements
      and one.course.closing == other.course.closing
      and every i in 0..a.plan.layers.size {
        one.usage[i].paid == other.usage[i].paid
          and price_of(a.plan.layers[i], one.usage[i].used.units)
            == price_of(b.plan.layers[i], other.usage[i].used.units)
      }
  }

  if year.play(a) returns one
      and year.play(b) returns other
      and losses.in_date_order(left, a.plan.hours_clause) returns losses_met {
    same_losses_are_met(year.sources, singles, a, b)
    all_owe_alike(a, b, singles)
    all_owe_alike(a, b, losses_met)
    all_owe_alike(a, b, singles + losses_met)
    prove one.reinstatements == other.reinstatements
    prove one.premium == other.premium
    prove every i in 0..a.plan.layers.size { one.usage[i].paid == other.usage[i].paid }
    prove one.recovered == other.recovered
  }
}

// A layer's recoveries are dated by just its own terms and the losses that the plan meets. Those
// are the same under both plans, so one layer's deadline never moves another's.
pub proof fn same_losses_are_met(
  sources: [Source],
  singles: [Loss],
  a: IndexedPlan,
  b: IndexedPlan,
) {
  require differ_only_in_deadlines(a, b)
  claim remainders_after(a.plan.layers, sources, singles)
    == remainders_after(b.plan.layers, sources, singles)

  if singles.last() is some(last) {
    earlier = singles[..singles.size - 1]
    same_losses_are_met(sources, earlier, a, b)
    prove every i in 0..a.plan.layers.size {
      paid_on(a.plan.layers[i], earlier, last) == paid_on(b.plan.layers[i], earlier, last)
    }

    prove remainder_of(a.plan.layers, earlier, last) == remainder_of(b.plan.layers, earlier, last)
  }
}

proof fn all_owe_alike(a: IndexedPlan, b: IndexedPlan, met: [Loss]) {
  require differ_only_in_deadlines(a, b)
  claim every i in 0..a.plan.layers.size { owe_alike(a.plan.layers[i], b.plan.layers[i], met) }
  claim charged_for(a.plan.layers, met) == charged_for(b.plan.layers, met)
}

spec fn owe_alike(a: Layer, b: Layer, met: [Loss]) -> Bool {
  used_by(a, met) == used_by(b, met)
    and paid_for(a, met) == paid_for(b, met)
    and price_of(a, used_by(a, met)) == price_of(b, used_by(b, met))
}
