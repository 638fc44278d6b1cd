import ./layers { Layer }
import ./names
import ./samples { claim_on, layer_for, storm, unrelated }
import ./years { Claim }

fn storm_on(day: Day, amount: Amount) -> Source { storm("storm", "storm", [claim_on(day, amount)]) }

// The first storm costs 30 to keep and 20 to reinstate. The second finds the restored limit, and
// the third finds nothing. It's paid on day 130, while the second's 100 is still to come.
test "a run of storms uses up a layer, and the funds dip until the reinsurer pays" {
  layer = Layer {
    name: "cat",
    attachment: 30,
    limit: 100,
    premium: 20,
    recovery_days: 60,
    reinstatement_percents: [100],
  }

  year = Year.new(Insurer { opening_funds: 200, yearly_income: 365 }, [
    storm_on(120, 200),
    storm_on(20, 130),
    storm_on(100, 150),
  ])
  outcome = year.play(IndexedPlan(Plan { name: "one layer", layers: [layer] }))
  expect (outcome.kept, outcome.recovered, outcome.reinstatements) == (280, 200, 20)
  expect outcome.usage.map(taken => taken.used_up_on) == [some(100)]
  expect outcome.course.lowest == Balance { day: 130, funds: 200 - 20 + 131 - 480 + 80 }
  expect outcome.course.closing == 245
}

// The per-claim layer pays 60 of the claim of 100, but not until day 210. The other layer sees the
// remaining 40 as soon as the insurer has paid, and the price of reinstatement isn't added to it.
test "only the remainder climbs, even while the per-claim reinsurer hasn't paid" {
  cat = Layer { name: "cat", attachment: 10, limit: 500, premium: 0, recovery_days: 1 }
  risk = Layer {
    name: "risk",
    per_claim: true,
    attachment: 40,
    limit: 60,
    premium: 5,
    recovery_days: 200,
    reinstatement_percents: [100],
  }

  var changes = List<(Day, Money)>()
  year = Year.new(Insurer { opening_funds: 105, yearly_income: 0 }, [storm_on(0, 100)])
  _ = year.play_watched(
    IndexedPlan(Plan { name: "both", layers: [cat, risk] }),
    (_, _) => {},
    balance => changes.push((balance.day, balance.funds)),
  )
  changes.dedup_by(change => change.1)
  expect changes == [(0, 100), (10, 0), (11, 30), (210, 85)]
}

test "a watcher sees the claims that reach a per-claim layer, and then what's left of each loss" {
  plan = Plan { name: "each", layers: [layer_for([], 40, per_claim: true)] }
  year =
    Year.new(Insurer { opening_funds: 0, yearly_income: 0 }, [storm_on(0, 40), storm_on(1, 100)])
  var seen = List<(Bool, Money, Money)>()
  _ = year.play_watched(
    IndexedPlan(plan),
    (loss, split) => seen.push((loss.per_claim, loss.amount, split.kept)),
    _ => {},
  )
  expect seen == [(true, 100, 90), (false, 40, 40), (false, 90, 90)]
}

test "funds that are just at the minimum aren't short" {
  insurer = Insurer { opening_funds: 9, yearly_income: 0, minimum_funds: 5 }
  expect not insurer.is_short(5) and insurer.is_short(4.99)
}

// What follows is a slow model, written from README.md. It counts plain cents, hands out cover one
// cent at a time, and visits every day. Its inputs are small, so that they often tie and run out.
type Few = Int where 0 <= it <= 3
type Week = Int where 0 <= it <= 7
type Cents = Int where 0 <= it <= 60
type Hour = Int where 0 <= it <= 100

type SamplePeril = fire | gale | flood

// Storm 0 stands for an unrelated claim.
table peril_of(storm: Few) -> SamplePeril {
  0     => :fire
  1..=2 => :gale
  3     => :flood
}

data SampleClaim { storm: Few, hour: Hour, cents: Cents, delay: Few }

data SampleLayer {
  gap: Cents,
  width: Cents,
  unplaced: Few,
  premium: Cents,
  wait: Few,
  deadline: Week?,
  prices: List<Few>,
  deductible: Cents?,
  perils: List<SamplePeril>,  // None at all stands for every peril.
  per_claim: Bool,
}

data ModelLoss { storm: Few, hour: Int, claims: List<SampleClaim> }

fn model_losses(claims: [SampleClaim], hours: Int) -> List<ModelLoss> {
  var found = List<ModelLoss>()
  for item in claims.sorted_by(item => (item.hour, item.storm)) {
    open = found.find_last_where(loss => loss.storm == item.storm and item.hour < loss.hour + hours)
    if item.storm != 0 and open is some(i) {
      found[i].claims.push(item)
    } else {
      found.push(ModelLoss { storm: item.storm, hour: item.hour, claims: [item] })
    }
  }

  found
}

const model_days = 365

// The reinsurer pays on the first day that the claim has been paid and its wait or its time is up.
fn model_recovery_day(layer: Layer, loss: ModelLoss, item: SampleClaim) -> Int {
  paid_on = item.hour / 24 + item.delay
  for day in paid_on..paid_on + layer.recovery_days {
    if layer.settle_within_days is some(days) and day - loss.hour / 24 >= days { return day }
  }

  paid_on + layer.recovery_days
}

// `paid` has one figure for each loss.
data ModelLayer { deducted: Int, paid: List<Int>, charged: Int, used_up_on: Day? }

// Adds what the layer pays and charges to `by_day`.
fn model_layer(layer: Layer, in_order: [ModelLoss], edit by_day: List<Int>) -> ModelLayer {
  limit = layer.limit.units
  prices = layer.reinstatement_percents.map(percent => layer.premium.units * percent.units / 10_000)
  var restored = List.filled(prices.size, 0), available = limit
  var totals = ModelLayer {
    deducted: 0,
    paid: List.filled(in_order.size, 0),
    charged: 0,
    used_up_on: none,
  }

  for at, loss in in_order {
    if layer.perils is some(names) and not names.has(peril_of(loss.storm).name) { continue }
    var height = 0, used = 0
    for item in loss.claims.sorted_by(item => item.hour / 24 + item.delay) {
      for _ in 0..item.cents {
        height += 1
        if available == 0 or not (0 < height - layer.attachment.units <= limit) { continue }
        if totals.deducted < layer.yearly_deductible.units {
          totals.deducted += 1
          continue
        }

        used += 1
        share = layer.share_percent.units
        paid = used * share / 10_000 - (used - 1) * share / 10_000
        var charge = 0
        if restored.find_where(cents => cents < limit) is some(i) {
          restored[i] += 1
          charge = prices[i] * restored[i] / limit - prices[i] * (restored[i] - 1) / limit
        } else {
          available -= 1
        }

        totals.paid[at] += paid
        totals.charged += charge
        by_day[model_recovery_day(layer, loss, item)] += paid - charge
        if available == 0 { totals.used_up_on = loss.hour / 24 }
      }
    }
  }

  totals
}

// The per-claim layers go first, and the others see only what's left of each claim.
fn model_plan(plan: Plan, claims: [SampleClaim], edit by_day: List<Int>) -> List<ModelLayer> {
  singles = model_losses(claims, 0)
  var results = Map<Int, ModelLayer>(), left = singles.map(single => single.claims[0])
  for i, layer in plan.layers {
    if not layer.per_claim { continue }
    results[i] = model_layer(layer, singles, edit by_day)
    for at, paid in results[i].paid { left[at].cents -= paid }
  }

  in_order = model_losses(left, plan.hours_clause)
  for i, layer in plan.layers {
    if not layer.per_claim { results[i] = model_layer(layer, in_order, edit by_day) }
  }

  List.filled_by(plan.layers.size, i => results[i])
}

fn sample_plan(samples: [SampleLayer], hours_clause: Int) -> Plan {
  var stack = List<Layer>(), tops_by_kind = [[0; 3]; 2]
  for i, sample in samples {
    edit tops = tops_by_kind[if sample.per_claim { 1 } else { 0 }]
    covered = SamplePeril.all.filter(peril => sample.perils.is_empty() or sample.perils.has(peril))
    top = covered.map(peril => tops[Int(peril)]).max() else panic("a layer covers some peril")
    stack.push(Layer {
      name: "layer {i}",
      perils: layers.PerilNames.of(Set.of(sample.perils.map(peril => names.Name(peril.name)))),
      per_claim: sample.per_claim,
      attachment: Money.units(top + sample.gap),
      limit: Money.units(sample.width + 1),
      premium: Money.units(sample.premium),
      share_percent: layers.Percent.units(10_000 - 3333 * sample.unplaced),
      recovery_days: sample.wait,
      settle_within_days: sample.deadline,
      yearly_deductible: Money.units(sample.deductible else 0),
      reinstatement_percents: sample.prices.map(price => layers.Percent(50 * price)),
    })

    for peril in covered { tops[Int(peril)] = top + sample.gap + sample.width + 1 }
  }

  Plan { name: "sample", layers: stack, hours_clause }
}

fn sample_sources(claims: [SampleClaim]) -> List<Source> {
  List.filled_by(4, number => {
    own = claims
      .filter(item => item.storm == number)
      .sorted_by(item => item.hour)
      .map(item => Claim {
        minute: item.hour * 60,
        amount: Money.units(item.cents),
        paid_on: item.hour / 24 + item.delay,
      })

    peril = peril_of(number).name
    if number == 0 { unrelated(peril, own) } else { storm("{number}", peril, own) }
  })
}

// The funds at the end of each day, in cents. Income gives every day of the year a balance.
fn daily_funds(year: Year, plan: Plan) -> List<Int> {
  var by_day = List<Int>()
  _ = year.play_watched(
    IndexedPlan(plan),
    (_, _) => {},
    balance => by_day.push(balance.funds.units),
  )
  expect by_day.size == model_days
  by_day
}

test "a year matches the slow model" (
  claims: List<SampleClaim>,
  stack: List<SampleLayer>,
  hours: Hour,
  income: u16,
) {
  plan = sample_plan(stack, hours + 1)
  insurer = Insurer { opening_funds: 1, yearly_income: Money.units(income) }
  year = Year.new(insurer, sample_sources(claims))
  outcome = year.play(IndexedPlan(plan))

  var by_day =
    List.filled_by(model_days, day => Int(income) * (day + 1) / 365 - Int(income) * day / 365)
  by_day[0] -= stack.sum(layer => layer.premium)
  for item in claims { by_day[item.hour / 24 + item.delay] -= item.cents }
  expected = model_plan(plan, claims, edit by_day)
  paid = expected.map(layer => layer.paid.sum())

  expect outcome.usage.map(taken => taken.paid.units) == paid
  expect outcome.usage.map(taken => taken.deducted.units) == expected.map(layer => layer.deducted)
  for i, layer in expected { expect outcome.usage[i].used_up_on == layer.used_up_on }
  expect outcome.recovered.units == paid.sum()
  expect outcome.reinstatements.units == expected.sum(layer => layer.charged)
  expect outcome.kept.units == claims.sum(item => item.cents) - paid.sum()

  var cents = 100, lowest = Balance { day: 0, funds: 1 }
  played = daily_funds(year, plan)
  for day, change in by_day {
    cents += change
    expect played[day] == cents
    if cents < lowest.funds.units { lowest = Balance { day, funds: Money.units(cents) } }
  }

  expect outcome.course.lowest == lowest and outcome.course.closing.units == cents
}

test "a per-claim layer pays the same whatever the hours clause and the per-loss layers" (
  claims: List<SampleClaim>,
  stack: List<SampleLayer>,
  hours: Hour,
) {
  year = Year.new(Insurer { opening_funds: 0, yearly_income: 0 }, sample_sources(claims))
  plan = sample_plan(stack, hours + 1)
  alone = Plan { name: "alone", layers: plan.layers.filter(layer => layer.per_claim) }
  var usage = List<Usage>()
  for i, taken in year.play(IndexedPlan(plan)).usage {
    if plan.layers[i].per_claim { usage.push(taken) }
  }

  expect usage == year.play(IndexedPlan(alone)).usage
}

fn without_deadlines(plan: Plan) -> Plan {
  Plan { ..plan, layers: plan.layers.map(layer => Layer { ..layer, settle_within_days: none }) }
}

test "deadlines change only when money moves" (
  claims: List<SampleClaim>,
  stack: List<SampleLayer>,
  hours: Hour,
) {
  year = Year.new(Insurer { opening_funds: 0, yearly_income: 0 }, sample_sources(claims))
  plan = sample_plan(stack, hours + 1)
  (sooner, usual) = (year.play(IndexedPlan(plan)), year.play(IndexedPlan(without_deadlines(plan))))
  expect sooner.usage == usual.usage
  expect sooner.reinstatements == usual.reinstatements
  expect sooner.course.closing == usual.course.closing
}

// With no premiums, every recovery is money coming in, and only recoveries can raise the funds.
test "deadlines never delay a recovery, or put the reinsurers ahead of the insurer" (
  claims: List<SampleClaim>,
  stack: List<SampleLayer>,
  hours: Hour,
) {
  year = Year.new(Insurer { opening_funds: 0, yearly_income: 0 }, sample_sources(claims))
  plan = sample_plan(stack.map(layer => SampleLayer { ..layer, premium: 0 }), hours + 1)
  usual = daily_funds(year, without_deadlines(plan))
  for day, cents in daily_funds(year, plan) { expect usual[day] <= cents <= 0 }
}
