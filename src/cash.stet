// When money moves: income, payments of claims, and what reinsurers pay back.
import ./calendar { Day, days_in_year }
import ./covers { Hit }
import ./funds { Flow, net, net_by_day, net_through }
import ./layers { Layer }
import ./losses { Loss, cents_in, paid_by }
import ./money { Amount, Money, fraction_of }
import ./owed { answered_through, cover_for, due_for, is_for, repaid_by }
import ./reinstatements { cost_to_restore }
import ./years { Claim, Source }

// The flows that are the same under every plan. Income arrives evenly through the year.
pub fn income_and_claims(income: Amount, sources: [Source]) -> List<Flow> {
  claim net(result) == income.units - sources.sum(source => cents_in(source.claims))
  claim every day: Day {
    net_through(result, day)
      == earned_by(income, day) - sources.sum(source => paid_by(source.claims, day))
  }

  var flows = List<Flow>(), received: Amount = 0
  for day in 0..days_in_year {
    invariant net(flows) == received.units and received.units == income.units * day / days_in_year
    invariant every through: Day {
      net_through(flows, through) == earned_by(income, min(through, day - 1))
    }

    due = fraction_of(income, day + 1, days_in_year)
    flows.push(Flow { day, amount: due - received })
    received = due
  }

  for source in sources { flows += payments(source.claims) }

  net_by_day(flows)
}

// How much of a year's income has arrived by the end of a day.
pub spec fn earned_by(income: Amount, day: Int) -> Int { income.units * min(day + 1, 365) / 365 }

fn payments(claims: [Claim]) -> List<Flow> {
  claim net(result) == -cents_in(claims)
  claim every day: Int { net_through(result, day) == -paid_by(claims, day) }

  claims.map(item => Flow { day: item.paid_on, amount: -item.amount })
}

// The insurer pays claims first. As its payments on a loss climb through a layer, the reinsurer
// pays it back, less the price of restoring that cover. `used_before` is what earlier losses used.
// If the loss finishes the deductible, its earliest payments in the layer are the deducted ones.
pub fn recoveries(layer: Layer, used_before: Amount, loss: Loss, hit: Hit) -> List<Flow> {
  require hit.deducted + hit.used <= layer.slice(loss.amount), hit.paid == layer.share_of(hit.used)
  proved require is_for(layer, loss) and hit.used > 0 and (hit.deducted == 0 or used_before == 0)

  // The loss used cover, so every earlier slice either was deducted or used cover too.
  spec sliced_before = layer.yearly_deductible.units - hit.deducted.units + used_before.units
  proved require hit.used.units == cover_for(layer, sliced_before, loss.amount.units)
  claim net(result) == hit.paid.units - cost_to_restore(layer, used_before, hit.used).units
  claim every day: Day {
    net_through(result, day) == repaid_by(layer, sliced_before, loss, day)
  }

  daily = net_by_day(payments(loss.claims))
  prove every payment in daily { payment.amount <= 0 }
  var flows = List<Flow>(), paid_out: Amount = 0, settled: Money = 0
  for i, payment in daily {
    invariant paid_out.units == -net(daily[..i]) and net(flows) == settled.units
    invariant settled
      == layer.share_of(used_so_far(layer, hit, paid_out))
        - cost_to_restore(layer, used_before, used_so_far(layer, hit, paid_out))
    invariant settled.units == due_for(layer, sliced_before, paid_out.units)
    invariant every day: Day {
      net_through(flows, day) == due_for(
        layer,
        sliced_before,
        -net_through(daily[..i], answered_through(layer, loss, day)),
      )
    }

    prove every day: Int {
      if payment.day <= day { net_through(daily[..i], day) == net(daily[..i]) }
    }

    paid_out -= payment.amount
    used = used_so_far(layer, hit, paid_out)
    prove paid_out.units == -net(daily[..i + 1])
    prove paid_out <= loss.amount

    // This rounds the running total, and not each payment, so that no cent goes missing.
    due = layer.share_of(used) - cost_to_restore(layer, used_before, used)
    prove due.units == due_for(layer, sliced_before, paid_out.units)
    if due != settled {
      flows.push(Flow { day: layer.recovery_day(loss, payment.day), amount: due - settled })
    }

    settled = due
  }

  flows
}

// How much of the hit's cover has been reached, once the insurer has paid this much of the loss.
fn used_so_far(layer: Layer, hit: Hit, paid_out: Amount) -> Amount {
  min(max(layer.slice(paid_out) - hit.deducted, 0), hit.used)
}
