// The report that sets the plans side by side. Its averages are in whole units of money.
import ./calendar { day_text }
import ./money { Money, exact }
import ./play { Insurer }
import ./study { Study }
import ./summary { Summary, Total, likely_range, too_close_to_call }
import ./tables { table_of }

const periods = [10, 100, 200]

pub fn report(study: Study, summaries: [Summary]) -> Text {
  insurer = study.insurer
  claims = average(summaries[0].kept + summaries[0].recovered, study.years)
  played = study.years.with_commas() + if study.years == 1 { " year" } else { " years" }
  var sections: List<Text> = [
    "{played} from seed {study.seed}. Claims average {claims} a year.\n",
    "Cost in an average year\n" + cost_table(summaries, study.years),
    "Lowest funds (they open at {funds_text(insurer, insurer.opening_funds)}, "
      + "and are short below {funds_text(insurer, insurer.minimum_funds)})\n"
      + funds_table(insurer, summaries, study.years),
  ]

  if summaries.any(each_plan => each_plan.layers.size > 0) {
    sections.push("When protection runs out\n" + layer_table(summaries, study.years))
  }

  if summaries.size > 1 {
    sections.push("From cheapest to dearest\n" + ranking(summaries, study.years))
  }

  sections.join("\n")
}

fn cost_table(summaries: [Summary], years: Int) -> Text {
  var rows: List<List<Text>> = [
    ["Plan", "Premium", "Reinstatements", "Recovered", "Net cost", "Claims kept"],
  ]

  for row in summaries {
    totals = [row.premium, row.reinstatements, row.recovered, row.net_cost(), row.kept]
    rows.push([Text(row.plan.name)] + totals.map(total => average(total, years)))
  }

  table_of(rows, text_columns: 1)
}

fn funds_table(insurer: Insurer, summaries: [Summary], years: Int) -> Text {
  var heading: List<Text> = ["Plan", "Runs short", "95% range", "By 31 Dec", "Ends short"]
  heading += periods.map(period => "1 in {period}")
  heading += ["Worst", "In year"]
  var rows: List<List<Text>> = [heading]
  for row in summaries {
    (low, high) = likely_range(row.years_short(), years)
    var cells: List<Text> = [
      row.plan.name,
      part_of(row.years_short(), years),
      "{percent(low)} to {percent(high)}",
      part_of(row.years_short_by_31_dec, years),
      part_of(row.years_ending_short, years),
    ]

    cells += periods.map(
      period => row.low_once_in(period).map(funds => funds_text(insurer, funds)) else "-"
    )
    cells += [funds_text(insurer, row.lows[0].funds), "{row.lows[0].year}"]
    rows.push(cells)
  }

  table_of(rows, text_columns: 1)
}

fn layer_table(summaries: [Summary], years: Int) -> Text {
  var rows: List<List<Text>> = [
    ["Plan", "Layer", "Average paid", "Hit", "Used up", "Median date", "First in year"],
  ]

  for row in summaries {
    for i, layer in row.layers {
      rows.push([
        row.plan.name,
        row.plan.layers[i].name,
        average(layer.paid, years),
        part_of(layer.years_hit, years),
        part_of(layer.used_up_on.size, years),
        layer.median_day_used_up().map(day => day_text(day)) else "-",
        layer.first_year_used_up.map(year => "{year}") else "-",
      ])
    }
  }

  table_of(rows, text_columns: 2)
}

// Sets each plan against the safest of those that cost no more.
fn ranking(summaries: [Summary], years: Int) -> Text {
  by_cost = summaries.sorted_by(row => (row.net_cost(), row.years_short()))
  var rows: List<List<Text>> = [[by_cost[0].plan.name, "costs least"]], safest = 0
  for i in 1..by_cost.size {
    (row, rival) = (by_cost[i], by_cost[safest])
    extra =
      "costs {average(row.net_cost() - rival.net_cost(), years)} a year more than {rival.plan.name}"
    remark = if too_close_to_call(row.short_years, rival.short_years) {
      " (too close to call)"
    } else {
      ""
    }

    if row.years_short() < rival.years_short() {
      change = "from {part_of(rival.years_short(), years)} to {part_of(row.years_short(), years)}"
      rows.push([row.plan.name, "{extra}, and cuts short years {change}{remark}"])
      safest = i
    } else {
      rows.push([row.plan.name, "{extra}, and runs short no less often{remark}"])
    }
  }

  table_of(rows, text_columns: 2)
}

fn average(total: Total, years: Int) -> Text {
  Int(total.div_round(i128(years) * 100, :half_even) else panic("there's at least one year"))
    .with_commas()
}

// Funds are read against the minimum, so they keep their cents if it has any.
fn funds_text(insurer: Insurer, funds: Money) -> Text {
  if insurer.minimum_funds.units % 100 == 0 { whole(funds) } else { exact(funds) }
}

// This rounds down, so that funds a few cents below zero don't look like zero.
fn whole(funds: Money) -> Text { funds.to_int(:floor).with_commas() }

fn part_of(count: Int, years: Int) -> Text { percent(F64(count) / F64(years)) }

// A rare event isn't rounded to never, nor a likely one to always.
fn percent(chance: F64) -> Text {
  if 0.0 < chance < 0.0001 { return "<0.01%" }
  if 0.9999 < chance < 1.0 { return ">99.99%" }
  "{(chance * 100.0).to_fixed(2)}%"
}
