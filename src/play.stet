// Plays one year through one plan.
import json { Json }
import ./calendar { Day }
import ./cash { earned_by }
import ./covers { Usage }
import ./funds { Balance, Course, Flow, net, net_through }
import ./index { IndexedPlan }
import ./ledger { is_as_owed }
import ./losses { Loss, cents_in, paid_by }
import ./money { Amount, Money }
import ./owed { charged_for, fares_alike, most_to_reinstate, paid_for, recovered_by }
import ./per_claim
import ./plans { Plan }
import ./splits { Split }
import ./years { Source }
import ./remainders { nothing_is_left_twice, remainders_after }
import ./single_claims { each_claim }

pub data Insurer {
  opening_funds: Amount,
  yearly_income: Amount,  // This is after expenses, and before claims and reinsurance.
  minimum_funds: Amount = 0,
}

pub Insurer is Json

pub fn Insurer.is_short(self, balance: Money) -> Bool { balance < @minimum_funds }

// A year as every plan faces it.
pub type Year {
  pub readonly insurer: Insurer,
  pub readonly sources: List<Source>,
  flows: List<Flow>,
}
  claim net(@flows) == @insurer.yearly_income.units - @sources.sum(s => cents_in(s.claims))
  claim every day: Day {
    net_through(@flows, day)
      == earned_by(@insurer.yearly_income, day) - @sources.sum(s => paid_by(s.claims, day))
  }

pub fn Year.new(insurer: Insurer, take sources: List<Source>) -> Year {
  claim result.insurer == insurer and result.sources == old sources

  flows = cash.income_and_claims(insurer.yearly_income, sources)
  Year { insurer, sources, flows }
}

// The funds at the end of a day, in cents, if the plan's layers meet these losses.
spec fn funds_on(year: Year, plan: Plan, losses: [Loss], day: Int) -> Int {
  year.insurer.opening_funds.units
    + earned_by(year.insurer.yearly_income, day)
    - plan.layers.sum(layer => layer.premium.units)
    - year.sources.sum(source => paid_by(source.claims, day))
    + recovered_by(plan.layers, losses, day)
}

// A run holds many of these at once, so it has only figures, and none of the plan's terms.
pub data Outcome {
  kept: Money,
  recovered: Money,
  premium: Money,
  reinstatements: Money,
  usage: List<Usage>,  // There's one for each layer, in the plan's order.
  course: Course,
}

pub fn Outcome.claims(self) -> Money { @kept + @recovered }

pub fn Year.play(self, indexed: IndexedPlan) -> Outcome {
  @play_watched(indexed, (_, _) => {}, _ => {})
}

// Passes on each loss as it's divided: first the single claims that reach a per-claim layer, and
// then every loss as the per-loss layers see it. Then it passes on each day's funds. Each of the
// three is in date order. An Outcome doesn't keep these, since a run holds many Outcomes at once.
pub fn Year.play_watched(
  self,
  indexed: IndexedPlan,
  on_loss: fn(Loss, Split),
  on_balance: fn(Balance),
) -> Outcome {
  spec plan = indexed.plan

  // The layers first meet every claim by itself, and then the losses that the remainders make up.
  spec singles = each_claim(@sources)
  spec losses_met =
    losses.in_date_order(remainders_after(plan.layers, @sources, singles), plan.hours_clause)
  spec all_met = singles + losses_met

  // The insurer and its reinsurers pay the year's claims between them.
  claim result.kept.units + result.recovered.units == @sources.sum(s => cents_in(s.claims))
  claim result.kept >= 0

  // All that's recovered comes out of this plan's layers. None pays until its deductible is met, or
  // more than its limit and that again for each reinstatement.
  claim result.recovered == result.usage.sum(taken => taken.paid)
  claim result.usage.size == plan.layers.size
  claim every i, layer in plan.layers {
    taken = result.usage[i]
    taken.deducted <= layer.yearly_deductible
      and (taken.deducted == layer.yearly_deductible or taken.used == 0)
      and taken.paid <= taken.used
      and taken.used.units <= layer.limit.units * (1 + layer.reinstatement_percents.size)
  }

  // Each layer pays all that it owes, to the earliest losses first, until its cover is gone. For a
  // per-claim layer, that depends on nothing but its own terms and the year's claims.
  claim every i, layer in plan.layers {
    is_as_owed(result.usage[i], layer, if layer.per_claim { singles } else { losses_met })
  }

  // The insurer is charged the premiums, and the price of the cover that was restored.
  claim result.premium.units == plan.layers.sum(layer => layer.premium.units)
  claim result.reinstatements.units == charged_for(plan.layers, all_met)

  // That price is never more than all of the terms' percentages of the premiums.
  claim 0 <= result.reinstatements.units * 10_000 <= most_to_reinstate(plan.layers) by {
    owed.prices_are_within_terms(plan.layers, all_met)
  }

  // On no day have the reinsurers paid more than the insurer has, so claims never raise its funds.
  claim before funds.step(_, dated, _) {
    every day: Day {
      net_through(dated, day)
        <= earned_by(@insurer.yearly_income, day) - plan.layers.sum(layer => layer.premium.units)
    }
  }

  // Once everything is paid, the funds have changed by just the income and the cost.
  claim result.course.closing.units
    == @insurer.opening_funds.units
      + @insurer.yearly_income.units
      - result.kept.units
      - result.premium.units
      - result.reinstatements.units

  // The funds never fall below the low point, and its date is the first time that they reach it.
  spec opening = Balance { day: 0, funds: @insurer.opening_funds }
  claim result.course.lowest == opening
    or (result.course.lowest.funds < opening.funds
      and result.course.lowest.funds.units
        == funds_on(self, plan, all_met, result.course.lowest.day))
  claim every day: Day {
    result.course.lowest.funds.units <= funds_on(self, plan, all_met, day)
  }

  claim every day in 0..result.course.lowest.day {
    result.course.lowest.funds.units < funds_on(self, plan, all_met, day)
  }

  // The low within the year is the lowest of the opening funds and those of its 365 days.
  spec in_year = result.course.lowest_in_year
  claim in_year <= opening.funds
  claim every day in 0..365 { in_year.units <= funds_on(self, plan, all_met, day) }
  claim in_year == opening.funds
    or any day in 0..365 { in_year.units == funds_on(self, plan, all_met, day) }

  // A year that's short by 31 December, or that ends short, also runs short.
  claim if @insurer.is_short(in_year) or @insurer.is_short(result.course.closing) {
    @insurer.is_short(result.course.lowest.funds)
  }

  settled = per_claim.settle(indexed, @sources, on_loss)
  var ledger = take settled.ledger, kept: Money = 0
  left: [Source] = if settled.remainders is some(reduced) { reduced } else { @sources }
  spec paid_on_singles = ledger.recovered.units
  prove left == remainders_after(plan.layers, @sources, singles)
  prove paid_on_singles == plan.layers.sum(layer => paid_for(layer, singles))
  prove left.sum(s => cents_in(s.claims)) + paid_on_singles
      == @sources.sum(s => cents_in(s.claims)) by {
    nothing_is_left_twice(plan, @sources, singles, 0)
  }

  // Most losses aren't above their source's floor, and so reach no layer.
  floors = indexed.floors(left, per_claim: false)
  for done, loss in losses.in_date_order(left, indexed.plan.hours_clause) {
    invariant identical(ledger.indexed, indexed) and ledger.met == singles + losses_met[..done]
    invariant kept >= 0
      and kept.units + ledger.recovered.units - paid_on_singles
        == losses_met[..done].sum(l => l.amount.units)

    split = if loss.amount > floors[loss.source] {
      ledger.settle(loss)
    } else {
      ledger.pass_over(proof_only([loss]))
      Split { kept: loss.amount, hits: [] }
    }

    kept += split.kept
    on_loss(loss, split)
  }

  prove ledger.met == all_met
  prove every day: Day {
    recovered_by(plan.layers, all_met, day) <= @sources.sum(s => paid_by(s.claims, day))
  } by {
    nothing_is_left_twice(plan, @sources, singles, day)
    owed.recoveries_never_run_ahead(plan, singles, losses_met, day)
  }

  prove every layer in plan.layers {
    if layer.per_claim { fares_alike(layer, all_met, singles) }
  } by {
    if layer.per_claim { owed.later_are_ignored(layer, singles, losses_met) }
  }

  prove every layer in plan.layers {
    if not layer.per_claim { fares_alike(layer, all_met, losses_met) }
  } by {
    if not layer.per_claim { owed.earlier_are_ignored(layer, singles, losses_met) }
  }

  premium = indexed.plan.premium()
  flows = @flows + [Flow { day: 0, amount: -premium }] + ledger.flows
  prove every day: Day {
    @insurer.opening_funds.units + net_through(flows, day) == funds_on(self, plan, all_met, day)
  }

  Outcome {
    kept,
    recovered: ledger.recovered,
    premium,
    reinstatements: ledger.reinstatements,
    usage: ledger.covers.map(cover => cover.usage),
    course: funds.step(@insurer.opening_funds, flows, on_balance),
  }
}
