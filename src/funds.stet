// Steps the insurer's funds through the days on which money moves.
import ./calendar { Day, days_in_year }
import ./money { Money }

// Money that comes in, or goes out if it's negative.
pub data Flow { day: Day, amount: Money }

// The funds at the end of a day.
pub data Balance { day: Day, funds: Money }

pub data Course {
  lowest: Balance,        // The opening funds count too, as day 0's.
  lowest_in_year: Money,  // The lowest so far, at the end of 31 December.
  closing: Money,
}

pub spec fn net(flows: [Flow]) -> Int { flows.sum(flow => flow.amount.units) }

pub spec fn net_through(flows: [Flow], day: Int) -> Int {
  flows.sum(flow => if flow.day <= day { flow.amount.units } else { 0 })
}

// Funds are judged at the end of each day, so the order of one day's payments doesn't matter.
// Calls `on_balance` for each day that has a flow, in order.
pub fn step(opening: Money, flows: [Flow], on_balance: fn(Balance)) -> Course {
  claim result.closing.units == opening.units + net(flows)

  // The funds are never lower than the low point, and they really do reach it.
  claim every day: Day {
    result.lowest.funds.units <= opening.units + net_through(flows, day)
  }

  claim result.lowest == Balance { day: 0, funds: opening }
    or result.lowest.funds.units == opening.units + net_through(flows, result.lowest.day)

  // The low point is dated by the first time that they reach it.
  claim result.lowest == Balance { day: 0, funds: opening } or result.lowest.funds < opening
  claim every day in 0..result.lowest.day {
    result.lowest.funds.units < opening.units + net_through(flows, day)
  }

  // The low within the year is the lowest of the opening funds and those of its 365 days.
  claim result.lowest_in_year <= opening
  claim every day in 0..365 {
    result.lowest_in_year.units <= opening.units + net_through(flows, day)
  }

  claim result.lowest_in_year == opening or any day in 0..365 {
    result.lowest_in_year.units == opening.units + net_through(flows, day)
  }

  claim result.lowest.funds <= result.lowest_in_year and result.lowest.funds <= result.closing

  daily = net_by_day(flows)
  var funds = opening, lowest = Balance { day: 0, funds }, lowest_in_year = opening
  for i, flow in daily {
    invariant funds.units == opening.units + net(daily[..i]) and lowest.funds <= funds
    invariant every day: Day {
      lowest.funds.units <= opening.units + net_through(daily[..i], day)
    }

    invariant lowest == Balance { day: 0, funds: opening }
      or (lowest.funds < opening and i > 0 and lowest.day <= daily[i - 1].day)
    invariant every day in 0..lowest.day {
      lowest.funds.units < opening.units + net_through(daily[..i], day)
    }

    invariant every day in 0..365 {
      lowest_in_year.units <= opening.units + net_through(daily[..i], day)
    }

    funds += flow.amount
    proof through_own_day(daily, i)

    balance = Balance { day: flow.day, funds }
    if funds < lowest.funds { lowest = balance }
    if flow.day < days_in_year { lowest_in_year = lowest.funds }
    on_balance(balance)
  }

  Course { lowest, lowest_in_year, closing: funds }
}

// Returns one flow for each day, in order.
pub fn net_by_day(flows: [Flow]) -> List<Flow> {
  claim is_daily(result) and net(result) == net(flows)
  claim every day: Int { net_through(result, day) == net_through(flows, day) }
  claim if flows.all(flow => flow.amount <= 0) { result.all(flow => flow.amount <= 0) }

  var sorted = copy flows, daily = List<Flow>()
  sorted.sort_by_int(flow => flow.day)
  for i, flow in sorted {
    invariant daily.is_empty() or (i > 0 and daily[daily.size - 1].day == sorted[i - 1].day)
    invariant every day: Int { net_through(daily, day) == net_through(sorted[..i], day) }

    if daily.size > 0 and daily[daily.size - 1].day == flow.day {
      daily[daily.size - 1].amount += flow.amount
    } else {
      daily.push(flow)
    }
  }

  daily
}

spec fn is_daily(flows: [Flow]) -> Bool {
  every j in 0..flows.size {
    every i in 0..j { flows[i].day < flows[j].day }
  }
}

// With one flow a day, the total through a flow's day is the running total up to that flow.
proof fn through_own_day(flows: [Flow], i: Int) {
  require is_daily(flows), 0 <= i < flows.size
  claim net_through(flows, flows[i].day) == net(flows[..i + 1])
}
