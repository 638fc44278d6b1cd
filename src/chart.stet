// Draws the lowest funds in each month of a year.
import unicode
import ./calendar { Month, days_in_year }
import ./funds { Balance }
import ./money { Money, exact }
import ./play { Insurer }

// `balances` are the year's, in date order, and `lowest` is its low point.
pub fn draw(insurer: Insurer, lowest: Balance, balances: [Balance]) -> Text {
  bars(insurer, lowest, period_lows(insurer.opening_funds, balances))
}

// A row of the chart: a month, or all the time after the year.
data Period { name: Text, low: Money }

// The opening funds count as January's, as they do for the year's low point.
fn period_lows(opening: Money, balances: [Balance]) -> List<Period> {
  // The lowest row is the lowest of the opening funds and the balances.
  claim any period in result { period.low <= opening }
  claim every balance in balances {
    any period in result { period.low <= balance.funds }
  }

  claim every period in result {
    period.low == opening or any balance in balances { period.low == balance.funds }
  }

  var periods = List<Period>(), current = Period { name: period_name(0), low: opening }
  var previous = Balance { day: 0, funds: opening }
  for balance in balances {
    name = period_name(balance.day)
    if name != current.name {
      periods.push(current)

      // After the year there are days when no money moves, and the funds stay where they were.
      low = if balance.day > previous.day + 1 { previous.funds } else { balance.funds }
      current = Period { name, low }
    }

    current.low = min(current.low, balance.funds)
    previous = balance
  }

  periods + [current]
}

const chart_width = 40

// Draws each month's lowest funds as a bar, to the left of the axis if they're negative.
fn bars(insurer: Insurer, lowest: Balance, periods: [Period]) -> Text {
  // The chart agrees with the low point that's printed above it.
  require periods.all(period => period.low >= lowest.funds),
    periods.has(Period { name: period_name(lowest.day), low: lowest.funds })

  deepest = max(-lowest.funds, 0)
  highest = max(periods.map(period => period.low).max() else panic("there's a January"), 0)
  span = deepest + highest
  var rows = List<List<Text>>()
  for Period { name, low } in periods {
    mark = if insurer.is_short(low) { "!" } else { "#" }
    left = mark.repeat(bar_length(max(-low, 0), span)).pad_start(bar_length(deepest, span))

    // Funds of 0 have no bar, but still need their mark if they're short.
    right = if low == 0 and insurer.is_short(low) { 1 } else { bar_length(max(low, 0), span) }
    rows.push([name, exact(low), "{left}|{mark.repeat(right)}"])
  }

  unicode.format_table(rows, [:left, :right, :left])
}

fn bar_length(amount: Money, span: Money) -> Int {
  if amount == 0 { return 0 }
  amount.units.mul_div(chart_width, span.units, :ceiling) else panic("the span includes the amount")
}

fn period_name(day: Size) -> Text {
  if day < days_in_year { Month.of(day).label } else { "Later" }
}
