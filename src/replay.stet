// The report that follows one year through one plan, to the cent.
import ./calendar { day_of, day_text }
import ./chart
import ./funds { Balance }
import ./index { IndexedPlan }
import ./layers { Hit, no_hit }
import ./losses { Loss }
import ./money { Money, exact }
import ./plans { Plan }
import ./play { Insurer, Outcome, Year }
import ./splits { LayerHit, Split }
import ./tables { table_of }
import ./years { Source }

// A row of the table of losses, which may stand for several of them.
data Entry { date: Text, name: Text, claims: Int, kept: Money, hits: List<Hit> }

pub fn report(year: Year, plan: Plan) -> Text {
  var entries = List<Entry>(), small_count = 0, small_total: Money = 0
  var balances = List<Balance>()
  indexed = IndexedPlan(plan)
  var by_claim = ClaimHits()
  shared = shared_names(year.sources)
  outcome = year.play_watched(
    indexed,
    (loss, split) => {
      if loss.per_claim {
        by_claim[(loss.source, loss.start)] = split.hits
      } else if is_notable(loss, split, by_claim) {
        date = day_text(day_of(loss.minute))
        hits = whole_hits(plan, loss, split, by_claim)
        name = row_name(loss, shared)
        entries.push(Entry { date, name, claims: loss.claims.size, kept: split.kept, hits })
      } else {
        small_count += 1
        small_total += split.kept
      }
    },
    balance => balances.push(balance),
  )

  if small_count > 0 {
    hits = List.filled(plan.layers.size, no_hit)
    entries.push(Entry {
      date: "",
      name: "Other claims",
      claims: small_count,
      kept: small_total,
      hits,
    })
  }

  var sections: List<Text> = [loss_table(entries, plan, outcome)]
  if plan.layers.size > 0 { sections.push(layer_table(plan, outcome)) }
  sections.push(account(year.insurer, outcome))
  sections.push(low_point(year.insurer, outcome.course.lowest, balances))
  sections.push(
    "Lowest funds in each month\n" + chart.draw(year.insurer, outcome.course.lowest, balances)
  )
  sections.join("\n")
}

// The names that both one of the year's storms and a peril without storms go by.
fn shared_names(sources: [Source]) -> Set<Text> {
  var unrelated = Set<Text>(), shared = Set<Text>()
  for source in sources {
    if source.kind == :unrelated { unrelated.add(source.name) }
  }

  for source in sources {
    if source.kind == :storm and unrelated.has(source.name) { shared.add(source.name) }
  }

  shared
}

// A storm's name ends in its number, so one that's marked can't be another storm's.
fn row_name(loss: Loss, shared: Set<Text>) -> Text {
  if loss.kind == :unrelated and shared.has(loss.name) {
    "{loss.name} (unrelated)"
  } else {
    loss.name
  }
}

// What each claim that reaches a per-claim layer takes from the layers, by its source and its
// position there.
type ClaimHits = Map<(Int, Int), List<LayerHit>>

// Returns what the whole loss took from each of the plan's layers, including those that are per
// claim.
fn whole_hits(plan: Plan, loss: Loss, split: Split, by_claim: ClaimHits) -> List<Hit> {
  var totals = List.filled(plan.layers.size, no_hit)
  for LayerHit { at, hit } in split.hits { totals[at] = hit }
  for position in loss.start..loss.start + loss.claims.size {
    hits = by_claim.get((loss.source, position)) else continue
    for LayerHit { at, hit } in hits {
      edit total = totals[at]
      total.deducted += hit.deducted
      total.used += hit.used
      total.paid += hit.paid
      if hit.is_last { total.is_last = true }
    }
  }

  totals
}

// A storm has a row of its own, and so does a claim that reaches a layer of either kind, even one
// that deducts its slice or is used up.
fn is_notable(loss: Loss, split: Split, by_claim: ClaimHits) -> Bool {
  loss.kind == :storm or split.hits.size > 0 or by_claim.has((loss.source, loss.start))
}

fn loss_table(entries: [Entry], plan: Plan, outcome: Outcome) -> Text {
  var rows: List<List<Text>> = [["Date", "Loss", "Claims", "Amount", "Insurer keeps"]]
  rows[0] += plan.layers.map(layer => Text(layer.name))
  for entry in entries {
    amount = entry.kept + entry.hits.sum(hit => hit.paid)
    var cells: List<Text> = [
      entry.date,
      entry.name,
      entry.claims.with_commas(),
      exact(amount),
      exact(entry.kept),
    ]

    cells += entry.hits.map(hit_text)
    rows.push(cells)
  }

  count = entries.sum(entry => entry.claims).with_commas()
  var totals: List<Text> = ["", "Total", count, exact(outcome.claims()), exact(outcome.kept)]
  totals += outcome.usage.map(taken => exact(taken.paid))
  rows.push(totals)
  table_of(rows, text_columns: 2)
}

fn hit_text(hit: Hit) -> Text {
  if hit.used == 0 { return "-" }
  if hit.is_last { "used up: {exact(hit.paid)}" } else { exact(hit.paid) }
}

fn layer_table(plan: Plan, outcome: Outcome) -> Text {
  var rows: List<List<Text>> = [
    ["Layer", "Limit", "Deducted", "Used", "Restored", "Price", "Used up on"],
  ]
  for i, layer in plan.layers {
    taken = outcome.usage[i]
    rows.push([
      layer.name,
      exact(layer.limit),
      exact(taken.deducted),
      exact(taken.used),
      exact(layer.restored(taken.used)),
      exact(layer.reinstatement_cost(taken.used)),
      taken.used_up_on.map(day => day_text(day)) else "-",
    ])
  }

  if plan.layers.all(layer => layer.yearly_deductible == 0) {
    column = rows[0].find("Deducted") else panic("it's one of the headings")
    for edit row in rows { _ = row.remove(column) }
  }

  table_of(rows, text_columns: 1)
}

fn account(insurer: Insurer, outcome: Outcome) -> Text {
  rows: List<List<Text>> = [
    ["Opening funds", exact(insurer.opening_funds)],
    ["Income", exact(insurer.yearly_income)],
    ["Claims", exact(-outcome.claims())],
    ["Premium", exact(-outcome.premium)],
    ["Reinstatements", exact(-outcome.reinstatements)],
    ["Recovered", exact(outcome.recovered)],
    ["Closing funds", exact(outcome.course.closing)],
  ]

  table_of(rows, text_columns: 1)
}

fn low_point(insurer: Insurer, lowest: Balance, balances: [Balance]) -> Text {
  verdict = if not insurer.is_short(lowest.funds) {
    "They never run short."
  } else if insurer.is_short(insurer.opening_funds) {
    "They're short from the start."
  } else {
    first = balances.first_where(balance => insurer.is_short(balance.funds))
      else panic("the low point is one of the balances")
    "They first run short on {day_text(first.day)}."
  }

  "Funds are lowest on {day_text(lowest.day)}, at {exact(lowest.funds)}. {verdict}\n"
}
