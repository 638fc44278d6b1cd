// When money moves: income, payments of claims, and what reinsurers pay back.
import ./calendar { days_in_year }
import ./funds { Flow, net, net_by_day }
import ./layers { Hit, Layer }
import ./losses { Loss, cents_in }
import ./money { Amount, Money, fraction_of }
import ./years { Claim, Source }

// The flows that are the same under every plan. Income arrives evenly through the year.
pub fn income_and_claims(income: Amount, sources: [Source]) -> List<Flow> {
  claim net(result) == income.units - sources.sum(source => cents_in(source.claims))

  var flows = List<Flow>(), received: Amount = 0
  for day in 0..days_in_year {
    invariant net(flows) == received.units and received.units == income.units * day / days_in_year

    due = fraction_of(income, day + 1, days_in_year)
    flows.push(Flow { day, amount: due - received })
    received = due
  }

  for source in sources { flows += payments(source.claims) }

  net_by_day(flows)
}

fn payments(claims: [Claim]) -> List<Flow> {
  claim net(result) == -cents_in(claims)

  claims.map(item => Flow { day: item.paid_on, amount: -item.amount })
}

// The insurer pays claims first. As its payments on a loss climb through a layer, the reinsurer
// pays it back, less the price of restoring that cover. `used_before` is what earlier losses used.
pub fn recoveries(layer: Layer, used_before: Amount, loss: Loss, hit: Hit) -> List<Flow> {
  require hit.used <= layer.slice(loss.amount), hit.paid == layer.share_of(hit.used)
  claim net(result) == hit.paid.units - layer.cost_to_restore(used_before, hit.used).units

  daily = net_by_day(payments(loss.claims))
  var flows = List<Flow>(), paid_out: Amount = 0, settled: Money = 0
  for i, payment in daily {
    invariant paid_out.units == -net(daily[..i]) and net(flows) == settled.units
    invariant settled
      == layer.share_of(min(layer.slice(paid_out), hit.used))
        - layer.cost_to_restore(used_before, min(layer.slice(paid_out), hit.used))

    paid_out -= payment.amount
    used = min(layer.slice(paid_out), hit.used)

    // This rounds the running total, and not each payment, so that no cent goes missing.
    due = layer.share_of(used) - layer.cost_to_restore(used_before, used)
    if due != settled {
      flows.push(Flow { day: payment.day + layer.recovery_days, amount: due - settled })
    }

    settled = due
  }

  flows
}
