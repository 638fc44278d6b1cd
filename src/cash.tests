import ./calendar { Day }
import ./covers { Cover }
import ./losses { in_date_order }
import ./samples { claims_paid, storm }

fn gale(payments_by_day: [(Day, Amount)]) -> List<Source> {
  [storm("Gale 1", "Gale", claims_paid(payments_by_day))]
}

// Returns what comes back for a storm, after an earlier loss of the given size.
fn recovered(layer: Layer, earlier: Amount, sources: [Source]) -> List<(Day, Money)> {
  var cover = Cover.new(layer)
  used_before = cover.absorb(earlier, day: 0).used
  losses = in_date_order(sources, 72)
  hit = cover.absorb(losses[0].amount, day: 0)
  recoveries(layer, used_before, losses[0], hit).map(flow => (flow.day, flow.amount))
}

const slow_payer = Layer { name: "a", attachment: 10, limit: 50, premium: 5, recovery_days: 30 }

test "income is spread over the year to the cent, and claims are paid when they're due" {
  flows = income_and_claims(3.66, gale([(400, 7), (1, 2)]))
  expect flows.size == 366
  expect flows[0] == Flow { day: 0, amount: 0.01 } and flows[1] == Flow { day: 1, amount: -1.99 }
  expect flows[364..] == [Flow { day: 364, amount: 0.02 }, Flow { day: 400, amount: -7 }]
}

test "a reinsurer pays only after the insurer has paid into its layer" {
  expect recovered(slow_payer, 0, gale([(9, 100), (1, 8), (5, 12)])) == [(35, 10), (39, 40)]
}

test "a layer that's nearly used up pays the first of its slice" {
  expect recovered(slow_payer, 45, gale([(1, 20), (2, 20), (3, 20)])) == [(31, 10), (32, 5)]
}

test "a reinstatement's price comes off the recovery, until there's nothing left to restore" {
  layer = Layer { ..slow_payer, reinstatement_percents: [100] }
  expect recovered(layer, 40, gale([(1, 20), (2, 20), (3, 20)])) == [(31, 9), (32, 19), (33, 20)]
}

test "odd cents of a share aren't lost between payments" {
  layer = Layer { ..slow_payer, share_percent: 50 }
  expect recovered(layer, 0, gale([(1, 10.01), (2, 0.01)])) == [(32, 0.01)]
}

test "in the slice that finishes the deductible, the earliest payments are the deducted ones" {
  layer = Layer { ..slow_payer, yearly_deductible: 35, reinstatement_percents: [100] }
  expect recovered(layer, 20, gale([(3, 90), (1, 20), (2, 25)])) == [(32, 9), (33, 13.5)]
}

test "a deadline brings forward only the recoveries that would come after it" {
  layer = Layer { ..slow_payer, settle_within_days: 40 }
  expect recovered(layer, 0, gale([(4, 20), (24, 15)])) == [(34, 10), (40, 15)]
  expect recovered(layer, 0, gale([(9, 20), (10, 15), (11, 5)])) == [(39, 10), (40, 15), (40, 5)]
}

test "a claim that's paid after the deadline is repaid that day, and not in advance" {
  layer = Layer { ..slow_payer, settle_within_days: 40 }
  expect recovered(layer, 0, gale([(39, 20), (40, 15), (41, 5), (900, 1)]))
    == [(40, 10), (40, 15), (41, 5), (900, 1)]
}

test "a reinstatement's price moves with its recovery, even if it's the larger" {
  layer = Layer { ..slow_payer, settle_within_days: 0, reinstatement_percents: [100] }
  expect recovered(layer, 0, gale([(0, 20)])) == [(0, 9)]
  expect recovered(Layer { ..layer, premium: 150 }, 0, gale([(0, 20)])) == [(0, -20)]
}
