import ./samples { small_study }

test "a summary agrees with playing each year by itself" {
  sample = study.read(small_study)
  summary = summarize(sample)[1]
  var played = List<Outcome>()
  for number in 1..=300 { played.push(sample.year(number).play(sample.plans[1])) }

  expect summary.kept == played.sum(outcome => outcome.kept.units)
  expect summary.kept + summary.recovered + summary.net_cost()
    == played.sum(outcome => (outcome.kept + outcome.premium + outcome.reinstatements).units)
  expect summary.recovered == summary.layers[0].paid + summary.layers[1].paid

  lows = played.map(outcome => outcome.course.lowest.funds)
  expect summary.years_short == lows.count(low => low < 0) and summary.years_short > 0
  expect summary.lows[0].funds == lows.min() and lows[summary.lows[0].year - 1] == lows.min()
  tenth = summary.low_once_in(10) else panic("300 years are enough")
  expect lows.count(low => low <= tenth) == 30
  expect summary.low_once_in(300) == lows.min() and summary.low_once_in(301) is none

  low_layer = summary.layers[0]
  days = played.filter_map(outcome => outcome.used_up_on[0])
  expect low_layer.years_hit == played.count(outcome => outcome.covers[0].paid > 0)
  expect low_layer.used_up_on == days.sorted() and days.size > 0
  expect low_layer.first_year_used_up
    == played.find_where(outcome => outcome.covers[0].paid == 600).map(i => i + 1)
}

test "the median date" {
  expect LayerSummary {}.median_day_used_up() is none
  expect LayerSummary { used_up_on: [1, 5, 9] }.median_day_used_up() == 5
  expect LayerSummary { used_up_on: [1, 5, 8, 9] }.median_day_used_up() == 5
}

fn range_text(count: Int, trials: Int) -> Text {
  (low, high) = likely_range(count, trials)
  "{low.to_fixed(4)} {high.to_fixed(4)}"
}

test "the likely range matches Newcombe's published examples" {
  expect range_text(81, 263) == "0.2553 0.3662"
  expect range_text(15, 148) == "0.0624 0.1605"
  expect range_text(0, 20) == "0.0000 0.1611"
  expect range_text(20, 20) == "0.8389 1.0000"
}
