// Plays one year through one plan.
import json { Json }
import ./calendar { Day, day_of }
import ./cash
import ./funds { Balance, Course, Flow, net }
import ./layers { Cover }
import ./losses { Loss, cents_in }
import ./money { Amount, Money }
import ./plans { Plan, Split, Tower }
import ./years { Source }

pub data Insurer {
  opening_funds: Amount,
  yearly_income: Amount,  // This is after expenses, and before claims and reinsurance.
  minimum_funds: Amount = 0,
}

pub Insurer is Json

pub fn Insurer.is_short(self, balance: Money) -> Bool { balance < @minimum_funds }

// A year as every plan faces it.
pub type Year {
  pub readonly insurer: Insurer,
  pub readonly sources: List<Source>,
  flows: List<Flow>,
}
  claim net(@flows) == @insurer.yearly_income.units - @sources.sum(s => cents_in(s.claims))

pub fn Year.new(insurer: Insurer, take sources: List<Source>) -> Year {
  flows = cash.income_and_claims(insurer.yearly_income, sources)
  Year { insurer, sources, flows }
}

pub data Outcome {
  kept: Money,
  recovered: Money,
  premium: Money,
  reinstatements: Money,
  covers: List<Cover>,
  used_up_on: List<Day?>,  // For each layer, the date of the loss that took the last of its cover.
  course: Course,
}

pub fn Outcome.claims(self) -> Money { @kept + @recovered }

pub fn Year.play(self, plan: Plan) -> Outcome {
  @play_watched(plan, (_, _) => {}, _ => {})
}

// Passes on each loss as it's divided, and then each day's funds, both in date order. An Outcome
// doesn't keep these, since a run holds many Outcomes at once.
pub fn Year.play_watched(
  self,
  plan: Plan,
  on_loss: fn(Loss, Split),
  on_balance: fn(Balance),
) -> Outcome {
  // The insurer and its reinsurers pay the year's claims between them.
  claim result.kept.units + result.recovered.units == @sources.sum(s => cents_in(s.claims))
  claim result.kept >= 0

  // All that's recovered comes out of this plan's layers, whose own claims limit what they pay.
  claim result.recovered == result.covers.sum(cover => cover.paid)
  claim result.covers.size == plan.layers.size
  claim every i, cover in result.covers { cover.layer == plan.layers[i] }

  // Once everything is paid, the funds have changed by just the income and the cost.
  claim result.course.closing.units
    == @insurer.opening_funds.units
      + @insurer.yearly_income.units
      - result.kept.units
      - result.premium.units
      - result.reinstatements.units

  premium = plan.premium()
  var tower = Tower.new(plan), flows = @flows + [Flow { day: 0, amount: -premium }]
  var kept: Money = 0, recovered: Money = 0, reinstatements: Money = 0
  var used_up_on = List<Day?>.filled(plan.layers.size, none)
  in_order = losses.in_date_order(@sources, plan.hours_clause)
  for done, loss in in_order {
    invariant kept >= 0
      and kept.units + recovered.units == in_order[..done].sum(l => l.amount.units)
    invariant net(flows) == net(@flows) - premium.units + recovered.units - reinstatements.units

    split = tower.divide(loss.amount)
    kept += split.kept
    spec earlier = recovered
    for i, hit in split.hits {
      invariant recovered == earlier + split.hits[..i].sum(h => h.paid)
      invariant net(flows) == net(@flows) - premium.units + recovered.units - reinstatements.units

      if hit.used == 0 { continue }
      cover = tower.covers[i]
      used_before: Amount = cover.used - hit.used
      recovered += hit.paid
      reinstatements += cover.layer.cost_to_restore(used_before, hit.used)
      flows += cash.recoveries(cover.layer, used_before, loss, hit)
      if cover.is_used_up() { used_up_on[i] = day_of(loss.minute) }
    }

    on_loss(loss, split)
  }

  course = funds.step(@insurer.opening_funds, flows, on_balance)
  Outcome { kept, recovered, premium, reinstatements, covers: tower.covers, used_up_on, course }
}
