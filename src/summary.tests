import ./index { IndexedPlan }
import ./layers { Layer }
import ./money { Amount }
import ./play { Year }
import ./samples { claims_paid, small_study, unrelated }

test "a summary agrees with playing each year by itself" {
  sample = study.read(small_study)
  summary = summarize(sample)[1]
  var played = List<Outcome>()
  for number in 1..=300 {
    played.push(sample.year(number).play(IndexedPlan(sample.plans[1])))
  }

  expect summary.kept == played.sum(outcome => outcome.kept.units)
  expect summary.kept + summary.recovered + summary.net_cost()
    == played.sum(outcome => (outcome.kept + outcome.premium + outcome.reinstatements).units)
  expect summary.recovered == summary.layers[0].paid + summary.layers[1].paid

  lows = played.map(outcome => outcome.course.lowest.funds)
  expect summary.years_short() == lows.count(low => low < 0) and summary.years_short() > 0
  expect summary.short_years.list().all(year => lows[year - 1] < 0)
  expect summary.lows[0].funds == lows.min() and lows[summary.lows[0].year - 1] == lows.min()
  tenth = summary.low_once_in(10) else panic("300 years are enough")
  expect lows.count(low => low <= tenth) == 30
  expect summary.low_once_in(300) == lows.min() and summary.low_once_in(301) is none

  low_layer = summary.layers[0]
  days = played.filter_map(outcome => outcome.usage[0].used_up_on).map(day => Day(day))
  expect low_layer.years_hit == played.count(outcome => outcome.usage[0].paid > 0)
  expect low_layer.used_up_on == days.sorted() and days.size > 0
  expect low_layer.first_year_used_up
    == played.find_where(outcome => outcome.usage[0].paid == 600).map(i => i + 1)
}

// Plays one year with these payments, from funds of 100 and with a minimum of 50. The layer pays
// back all of a claim that's above 30, ten days later. Returns the counts of "Runs short",
// "By 31 Dec" and "Ends short".
fn kinds_of_short(payments: [(Day, Amount)]) -> (Int, Int, Int) {
  insurer = Insurer { opening_funds: 100, yearly_income: 0, minimum_funds: 50 }
  layer = Layer { name: "Cat", attachment: 30, limit: 100, premium: 0, recovery_days: 10 }
  plan = Plan { name: "Plan", layers: [layer] }
  claims = claims_paid(payments)
  year = Year.new(insurer, [unrelated("Fire", claims)])
  var summary = Summary { plan, layers: [LayerSummary {}] }
  summary.add(insurer, 1, year.play(IndexedPlan(plan)))
  (summary.years_short(), summary.years_short_by_31_dec, summary.years_ending_short)
}

test "a short year may be of both kinds, of one or of neither" {
  expect kinds_of_short([(364, 30), (364, 20.01)]) == (1, 1, 1)
  expect kinds_of_short([(364, 51)]) == (1, 1, 0)
  expect kinds_of_short([(364, 30), (365, 20.01)]) == (1, 0, 1)
  expect kinds_of_short([(365, 51)]) == (1, 0, 0)
}

test "funds exactly at the minimum are no kind of short" {
  expect kinds_of_short([(364, 30), (364, 20)]) == (0, 0, 0)
}

test "a year is short by 31 December even if its low point comes later" {
  expect kinds_of_short([(5, 51), (400, 100)]) == (1, 1, 1)
}

test "a year in which a layer only deducts isn't a hit" {
  insurer = Insurer { opening_funds: 100, yearly_income: 0 }
  layer = Layer { name: "Run", attachment: 30, limit: 100, premium: 0, yearly_deductible: 20 }
  plan = Plan { name: "Plan", layers: [layer] }
  amount: Amount = each(50, 50.01)
  claims = claims_paid([(0, amount)])
  year = Year.new(insurer, [unrelated("Fire", claims)])
  var summary = Summary { plan, layers: [LayerSummary {}] }
  summary.add(insurer, 1, year.play(IndexedPlan(plan)))
  expect summary.layers[0].years_hit == if amount == 50 { 0 } else { 1 }
}

// The rival's short years come first, and overlap the plan's by `both`.
fn is_close(only_rival: Size, only_this: Size, both: Size) -> Bool {
  var rival = BitSet.new(), this = BitSet.new()
  _ = rival.add_range(1, 1 + only_rival + both)
  _ = this.add_range(1 + only_rival, 1 + only_rival + both + only_this)
  too_close_to_call(this, rival)
}

test "a close call goes by the years in which just one plan runs short" {
  both = each(0, 1, 1000)
  expect is_close(0, 0, both)
  expect is_close(4, 0, both) and is_close(0, 4, both) and is_close(12, 4, both)
  expect not is_close(5, 0, both) and not is_close(0, 5, both) and not is_close(13, 4, both)
  expect is_close(501_000, 499_000, both) and not is_close(501_001, 498_999, both)
}

test "the median date" {
  expect LayerSummary {}.median_day_used_up() is none
  expect LayerSummary { used_up_on: [1, 5, 9] }.median_day_used_up() == 5
  expect LayerSummary { used_up_on: [1, 5, 8, 9] }.median_day_used_up() == 5
}

fn range_text(count: Int, trials: Int) -> Text {
  (low, high) = likely_range(count, trials)
  "{low.to_fixed(4)} {high.to_fixed(4)}"
}

test "the likely range matches Newcombe's published examples" {
  expect range_text(81, 263) == "0.2553 0.3662"
  expect range_text(15, 148) == "0.0624 0.1605"
  expect range_text(0, 20) == "0.0000 0.1611"
  expect range_text(20, 20) == "0.8389 1.0000"
}
