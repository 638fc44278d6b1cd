// Plays one year through one plan, and keeps what happened on the way for `replay` to show.
import ./calendar { day_of, day_text }
import ./covers { Hit }
import ./funds { Balance }
import ./index { IndexedPlan }
import ./losses { Loss }
import ./money { Money }
import ./plans { Plan }
import ./play { Outcome, Year }
import ./splits { LayerHit, Split }
import ./years { Source }

pub data Journal { entries: List<Entry>, balances: List<Balance>, outcome: Outcome }

// A row of the table of losses, which may stand for several of them. It has a hit for each layer.
pub data Entry { date: Text, name: Text, claims: Int, kept: Money, hits: List<Hit> }

pub fn record(year: Year, plan: Plan) -> Journal {
  shared = shared_names(year.sources)
  var entries = List<Entry>(), balances = List<Balance>(), by_claim = ClaimHits()

  // The unrelated claims that reach no layer, however large they are.
  var others = Entry { date: "", name: "Other claims", claims: 0, kept: 0, hits: no_hits(plan) }
  outcome = year.play_watched(
    IndexedPlan(plan),
    (loss, split) => {
      if loss.per_claim {
        by_claim[(loss.source, loss.start)] = split.hits
      } else if is_notable(loss, split, by_claim) {
        date = day_text(day_of(loss.minute))
        hits = whole_hits(plan, loss, split, by_claim)
        name = row_name(loss, shared)
        entries.push(Entry { date, name, claims: loss.claims.size, kept: split.kept, hits })
      } else {
        others.claims += 1
        others.kept += split.kept
      }
    },
    balance => balances.push(balance),
  )

  if others.claims > 0 { entries.push(others) }
  Journal { entries, balances, outcome }
}

const no_hit = Hit { deducted: 0, used: 0, paid: 0, is_last: false }

fn no_hits(plan: Plan) -> List<Hit> { List.filled(plan.layers.size, no_hit) }

// The names that both one of the year's storms and a peril without storms go by.
fn shared_names(sources: [Source]) -> Set<Text> {
  var unrelated = Set<Text>(), shared = Set<Text>()
  for source in sources {
    if source.kind == :unrelated { unrelated.add(source.name) }
  }

  for source in sources {
    if source.kind == :storm and unrelated.has(source.name) { shared.add(source.name) }
  }

  shared
}

// A storm's name ends in its number, so one that's marked can't be another storm's.
fn row_name(loss: Loss, shared: Set<Text>) -> Text {
  if loss.kind == :unrelated and shared.has(loss.name) {
    "{loss.name} (unrelated)"
  } else {
    loss.name
  }
}

// What each claim that reaches a per-claim layer takes from the layers, by its source and its
// position there.
type ClaimHits = Map<(Int, Int), List<LayerHit>>

// Returns what the whole loss took from each of the plan's layers, including those that are per
// claim.
fn whole_hits(plan: Plan, loss: Loss, split: Split, by_claim: ClaimHits) -> List<Hit> {
  var totals = no_hits(plan)
  for LayerHit { at, hit } in split.hits { totals[at] = hit }
  for position in loss.start..loss.start + loss.claims.size {
    hits = by_claim.get((loss.source, position)) else continue
    for LayerHit { at, hit } in hits {
      edit total = totals[at]
      total.deducted += hit.deducted
      total.used += hit.used
      total.paid += hit.paid
      if hit.is_last { total.is_last = true }
    }
  }

  totals
}

// A storm has a row of its own, and so does a claim that reaches a layer of either kind, even one
// that deducts its slice or is used up.
fn is_notable(loss: Loss, split: Split, by_claim: ClaimHits) -> Bool {
  loss.kind == :storm or split.hits.size > 0 or by_claim.has((loss.source, loss.start))
}
