// Adds up how a plan did over many years.
import bitset { BitSet }
import ./calendar { Day }
import ./money { Money }
import ./plans { Plan }
import ./play { Insurer, Outcome }
import ./study { Study }
import ./years { YearNumber }

// A sum of cents over all the years, which may be more than a Money holds.
pub type Total = i128

pub data LayerSummary {
  years_hit: Int = 0,
  paid: Total = 0,
  used_up_on: List<Day> = [],  // There's one for each year that used the layer up.
  first_year_used_up: YearNumber? = none,
}

pub data Low { funds: Money, year: YearNumber }

pub data Summary {
  plan: Plan,
  layers: List<LayerSummary>,
  kept: Total = 0,
  recovered: Total = 0,
  premium: Total = 0,
  reinstatements: Total = 0,
  short_years: BitSet = BitSet.new(),  // The numbers of the years that ran short.
  years_short_by_31_dec: Int = 0,
  years_ending_short: Int = 0,
  lows: List<Low> = [],  // There's one for each year. `summarize` puts the worst first.
}

// Returns a summary for each of the study's plans.
pub fn summarize(study: Study) -> List<Summary> {
  var summaries = study.plans.map(plan => Summary {
    plan,
    layers: List.filled(plan.layers.size, LayerSummary {}),
  })

  study.each_year((year, outcomes) => {
    for i, outcome in outcomes { summaries[i].add(study.insurer, year, outcome) }
  })

  for edit summary in summaries {
    summary.lows.sort_by_int(low => low.funds.units)
    for edit layer in summary.layers { layer.used_up_on.sort() }
  }

  summaries
}

fn Summary.add(edit self, insurer: Insurer, year: YearNumber, outcome: Outcome) {
  // Each kind of short counts the year once if its funds are below the minimum, and otherwise not.
  spec minimum = insurer.minimum_funds
  claim every other: YearNumber {
    @short_years.has(other)
      == ((old @short_years).has(other)
        or (other == year and outcome.course.lowest.funds < minimum))
  }

  claim @years_short_by_31_dec - old @years_short_by_31_dec
    == if outcome.course.lowest_in_year < minimum { 1 } else { 0 }
  claim @years_ending_short - old @years_ending_short
    == if outcome.course.closing < minimum { 1 } else { 0 }

  @kept += outcome.kept.units
  @recovered += outcome.recovered.units
  @premium += outcome.premium.units
  @reinstatements += outcome.reinstatements.units
  lowest = outcome.course.lowest.funds
  @lows.push(Low { funds: lowest, year })
  if insurer.is_short(lowest) { @short_years.add(year) }
  if insurer.is_short(outcome.course.lowest_in_year) { @years_short_by_31_dec += 1 }
  if insurer.is_short(outcome.course.closing) { @years_ending_short += 1 }
  for i, taken in outcome.usage {
    if taken.used == 0 { continue }
    edit layer = @layers[i]
    layer.years_hit += 1
    layer.paid += taken.paid.units
    if taken.used_up_on is some(day) {
      layer.used_up_on.push(day)
      if layer.first_year_used_up is none { layer.first_year_used_up = year }
    }
  }
}

// What the cover cost, less what it paid back.
pub fn Summary.net_cost(self) -> Total { @premium + @reinstatements - @recovered }

pub fn Summary.years_short(self) -> Int { @short_years.count() }

// Two plans faced the same years, so only a year in which just one of them runs short tells them
// apart. If neither were safer, each such year would be a coin toss, and a lead of up to two
// standard deviations could well be luck.
pub fn too_close_to_call(short_years: BitSet, rival_short_years: BitSet) -> Bool {
  both = short_years.count_shared(rival_short_years)
  only_rival = i128(rival_short_years.count() - both)
  only_this = i128(short_years.count() - both)
  lead = only_rival - only_this
  lead * lead <= 4 * (only_rival + only_this)
}

// Returns the low that one year in `period` reaches or passes, or none if too few were played.
pub fn Summary.low_once_in(self, period: Int) -> Money? {
  rank = @lows.size / period
  if rank == 0 { none } else { @lows[rank - 1].funds }
}

// Of two middle dates, this is the earlier.
pub fn LayerSummary.median_day_used_up(self) -> Day? {
  if @used_up_on.is_empty() { none } else { @used_up_on[(@used_up_on.size - 1) / 2] }
}

// Returns Wilson's 95% interval for a chance that came up `count` times in `trials`.
pub fn likely_range(count: Int, trials: Int) -> (F64, F64) {
  require 0 <= count <= trials, trials > 0

  z = 1.96
  (hits, n) = (F64(count), F64(trials))
  center = (hits + z * z / 2.0) / (n + z * z)
  reach = z * (hits * (n - hits) / n + z * z / 4.0).sqrt() / (n + z * z)

  // The ends are exact in these two cases, where rounding would leave them a little off.
  (
    if count == 0 { 0.0 } else { center - reach },
    if count == trials { 1.0 } else { center + reach },
  )
}
