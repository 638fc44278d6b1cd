// The report that follows one year through one plan, to the cent.
import ./calendar { day_text }
import ./chart
import ./covers { Hit }
import ./funds { Balance }
import ./journal { Entry, Journal }
import ./money { exact }
import ./plans { Plan }
import ./play { Insurer, Outcome, Year }
import ./reinstatements { reinstatement_cost }
import ./tables { table_of }

pub fn report(year: Year, plan: Plan) -> Text {
  Journal { entries, balances, outcome } = journal.record(year, plan)
  lowest = outcome.course.lowest
  var sections: List<Text> = [loss_table(entries, plan, outcome)]
  if plan.layers.size > 0 { sections.push(layer_table(plan, outcome)) }
  sections.push(account(year.insurer, outcome))
  sections.push(low_point(year.insurer, lowest, balances))
  sections.push("Lowest funds in each month\n" + chart.draw(year.insurer, lowest, balances))
  sections.join("\n")
}

fn loss_table(entries: [Entry], plan: Plan, outcome: Outcome) -> Text {
  var rows: List<List<Text>> = [["Date", "Loss", "Claims", "Amount", "Insurer keeps"]]
  rows[0] += plan.layers.map(layer => Text(layer.name))
  for entry in entries {
    amount = entry.kept + entry.hits.sum(hit => hit.paid)
    var cells: List<Text> = [
      entry.date,
      entry.name,
      entry.claims.with_commas(),
      exact(amount),
      exact(entry.kept),
    ]

    cells += entry.hits.map(hit_text)
    rows.push(cells)
  }

  count = entries.sum(entry => entry.claims).with_commas()
  var totals: List<Text> = ["", "Total", count, exact(outcome.claims()), exact(outcome.kept)]
  totals += outcome.usage.map(taken => exact(taken.paid))
  rows.push(totals)
  table_of(rows, text_columns: 2)
}

fn hit_text(hit: Hit) -> Text {
  if hit.used == 0 { return "-" }
  if hit.is_last { "used up: {exact(hit.paid)}" } else { exact(hit.paid) }
}

fn layer_table(plan: Plan, outcome: Outcome) -> Text {
  has_deductible = plan.layers.any(layer => layer.yearly_deductible > 0)
  var heading: List<Text> = ["Layer", "Limit"]
  if has_deductible { heading.push("Deducted") }
  heading += ["Used", "Restored", "Price", "Used up on"]
  var rows: List<List<Text>> = [heading]
  for i, layer in plan.layers {
    taken = outcome.usage[i]
    var cells: List<Text> = [layer.name, exact(layer.limit)]
    if has_deductible { cells.push(exact(taken.deducted)) }
    cells += [
      exact(taken.used),
      exact(layer.restored(taken.used)),
      exact(reinstatement_cost(layer, taken.used)),
      taken.used_up_on.map(day => day_text(day)) else "-",
    ]

    rows.push(cells)
  }

  table_of(rows, text_columns: 1)
}

fn account(insurer: Insurer, outcome: Outcome) -> Text {
  rows: List<List<Text>> = [
    ["Opening funds", exact(insurer.opening_funds)],
    ["Income", exact(insurer.yearly_income)],
    ["Claims", exact(-outcome.claims())],
    ["Premium", exact(-outcome.premium)],
    ["Reinstatements", exact(-outcome.reinstatements)],
    ["Recovered", exact(outcome.recovered)],
    ["Closing funds", exact(outcome.course.closing)],
  ]

  table_of(rows, text_columns: 1)
}

fn low_point(insurer: Insurer, lowest: Balance, balances: [Balance]) -> Text {
  verdict = if not insurer.is_short(lowest.funds) {
    "They never run short."
  } else if insurer.is_short(insurer.opening_funds) {
    "They're short from the start."
  } else {
    first = balances.first_where(balance => insurer.is_short(balance.funds))
      else panic("the low point is one of the balances")
    "They first run short on {day_text(first.day)}."
  }

  "Funds are lowest on {day_text(lowest.day)}, at {exact(lowest.funds)}. {verdict}\n"
}
