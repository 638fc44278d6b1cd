// These read the chart from a whole report, which it has to agree with.
import ./calendar { day_text }
import ./index { IndexedPlan }
import ./layers { Layer }
import ./plans { Plan }
import ./play { Year }
import ./replay { report }
import ./samples { claim_on, unrelated }

fn chart_in(text: Str) -> Str {
  text.cut_text("Lowest funds in each month\n").1 else panic("there's no chart")
}

// Returns each row of the report's chart, as its month and its figure.
fn chart_rows(text: Str) -> List<Text> {
  chart_in(text).lines().map(row => row.words().list()[..2].join(" "))
}

test "January's lowest funds include the opening funds" {
  year = Year.new(Insurer { opening_funds: 100, yearly_income: 365 }, [])
  text = report(year, Plan { name: "Bare", layers: [] })
  expect text.contains("Funds are lowest on 1 Jan, at 100.00.")
  expect chart_rows(text)[..2] == ["Jan 100.00", "Feb 132.00"]
}

test "a month whose funds are 0 is marked if that's short" {
  year = Year.new(Insurer { opening_funds: 0, yearly_income: 365, minimum_funds: 5 }, [])
  expect report(year, Plan { name: "Bare", layers: [] }).contains("Jan    0.00  |!\n")
}

// The layer pays all of each claim that's above 10.
fn paying_after(recovery_days: Int) -> Plan {
  layer = Layer { name: "Cat", attachment: 10, limit: 1_000_000, premium: 0, recovery_days }
  Plan { name: "Plan", layers: [layer] }
}

test "funds that wait into the next year for a reinsurer are still low then" {
  fire = unrelated("Fire", [claim_on(354, 100)])
  year = Year.new(Insurer { opening_funds: 50, yearly_income: 0 }, [fire])
  expect chart_rows(report(year, paying_after(2)))[11..] == ["Dec -50.00", "Later -50.00"]
  expect chart_rows(report(year, paying_after(1)))[11..] == ["Dec -50.00", "Later 40.00"]
}

type SampleDay = Int where 0 <= it <= 400

test "the chart and the low point agree with the funds on every day" (
  fires: List<(SampleDay, u8)>,
  wait: SampleDay,
  opening: u8,
  minimum: u8,
  daily_income: Bool,
) {
  claims = fires.sorted().map(((day, amount)) => claim_on(day, Money(amount)))
  insurer = Insurer {
    opening_funds: Money(opening),
    yearly_income: if daily_income { 365 } else { 0 },
    minimum_funds: Money(minimum),
  }

  year = Year.new(insurer, [unrelated("Fire", claims)])
  text = report(year, paying_after(wait))

  last_payments = claims.map(item => item.paid_on + if item.amount > 10 { wait } else { 0 })
  var funds = insurer.opening_funds, lows = Map.of_pairs([(Text("Jan"), funds)])
  for day in 0..=max(364, last_payments.max() else 0) {
    if daily_income and day < 365 { funds += 1 }
    for item in claims {
      if item.paid_on == day { funds -= item.amount }
      if item.paid_on + wait == day { funds += max(item.amount - 10, 0) }
    }

    month = if day < 365 { Text(day_text(day).words().last() else never) } else { "Later" }
    lows[month] = min(lows.get(month) else funds, funds)
  }

  expect chart_rows(text) == lows.map((month, low) => "{month} {exact(low)}")
  expect text.contains(", at {exact(lows.values().min() else funds)}. ")
  expect chart_in(text).lines().map(row => row.contains("!"))
    == lows.map((_, low) => low < Money(minimum))

  // These are what `compare` judges the kinds of short by.
  course = year.play(IndexedPlan(paying_after(wait))).course
  expect course.lowest_in_year == lows.values()[..12].min() and course.closing == funds
}
