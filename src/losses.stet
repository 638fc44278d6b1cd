// Groups a year's claims into the losses that layers respond to.
import ./calendar { Day, Minute, minutes_in_hour }
import ./money { Amount, Money }
import ./years { Claim, Kind, Source }

// The hours clause: how long a stretch of one storm may count as a single loss.
pub type Hours = Int where 1 <= it <= 365 * 24

// A stretch of one storm, or one unrelated claim. It's dated by its first claim. To a per-claim
// layer, every claim is a loss by itself.
pub type Loss {
  pub readonly name: Str,
  pub readonly peril: Str,
  pub readonly kind: Kind,
  pub readonly minute: Minute,
  pub readonly amount: Amount,
  pub readonly claims: [Claim],
  pub readonly source: Size,     // Where its source is among the year's.
  pub readonly start: Size,      // Where its first claim is among that source's.
  pub readonly per_claim: Bool,  // Which kind of layer it's for.
}
  claim @amount.units == cents_in(@claims)

// One claim by itself, as a per-claim layer sees it. `at` is where its source is among the year's.
pub fn single_claim(source: Source, at: Size, start: Size) -> Loss {
  require start < source.claims.size

  item = source.claims[start]
  Loss {
    name: source.name,
    peril: source.peril,
    kind: source.kind,
    minute: item.minute,
    amount: item.amount,
    claims: source.claims[start..start + 1],
    source: at,
    start,
    per_claim: true,
  }
}

// Returns the losses in date order. Those of the same minute are in the order of their sources.
pub fn in_date_order(sources: [Source], hours: Hours) -> List<Loss> {
  claim every i in 1..result.size { result[i - 1].minute <= result[i].minute }
  claim every i in 1..result.size {
    if result[i - 1].minute == result[i].minute { result[i - 1].source <= result[i].source }
  }

  claim result.sum(loss => loss.amount.units) == sources.sum(source => cents_in(source.claims))
  claim every day: Day {
    result.sum(loss => paid_by(loss.claims, day))
      == sources.sum(source => paid_by(source.claims, day))
  }

  claim every loss in result { obeys_hours_clause(loss, hours) and not loss.per_claim }

  // Each loss is of one source, and a source's losses hold each of its claims exactly once.
  claim every loss in result { is_from(loss, sources) }
  claim every at in 0..sources.size {
    every item: Claim {
      times_counted(result, at, item) == sources[at].claims.count_of(item)
    }
  }

  // A storm isn't cut into more losses than its hours clause needs, as each costs a retention.
  claim every j in 0..result.size {
    every i in 0..j { are_apart(result[i], result[j], hours) }
  }

  var losses = List<Loss>()
  losses.reserve(sources.sum(source => if source.kind == :storm { 1 } else { source.claims.size }))
  for at, source in sources {
    invariant every loss in losses { is_from(loss, sources) and loss.source < at }
    invariant every loss in losses { obeys_hours_clause(loss, hours) and not loss.per_claim }

    minutes = match source.kind {
      :storm => hours * minutes_in_hour
      :unrelated => 0
    }

    spec earlier = losses.sum(loss => loss.amount.units)
    spec before = losses
    windows = cut_into_windows(source.claims, minutes)
    var start: Size = 0
    for i, claims in windows {
      invariant losses.sum(loss => loss.amount.units)
        == earlier + cents_in(windows[..i].flat_map(w => w))
      invariant every day: Day {
        losses.sum(loss => paid_by(loss.claims, day))
          == before.sum(loss => paid_by(loss.claims, day))
            + paid_by(windows[..i].flat_map(w => w), day)
      }

      invariant losses.size == before.size + i
      invariant every k in 0..before.size { losses[k] == before[k] }
      invariant every k in before.size..losses.size {
        losses[k].source == at and losses[k].minute == windows[k - before.size][0].minute
      }

      invariant every other in 0..sources.size {
        every item: Claim {
          times_counted(losses, other, item)
            == times_counted(before, other, item)
              + if other == at { windows[..i].flat_map(w => w).count_of(item) } else { 0 }
        }
      }

      amount = claims.sum(item => item.amount)
      losses.push(Loss {
        name: source.name,
        peril: source.peril,
        kind: source.kind,
        minute: claims[0].minute,
        amount,
        claims,
        source: at,
        start,
        per_claim: false,
      })

      start += claims.size
    }
  }

  losses.sort_by(loss => (loss.minute, loss.source))
  losses
}

// Each window opens at the first claim that's not in an earlier one. A window of no minutes holds
// only the claim that opens it.
fn cut_into_windows(claims: [Claim], minutes: Size) -> List<[Claim]> {
  proved require every i in 1..claims.size { claims[i - 1].minute <= claims[i].minute }

  // No claim is lost, or counted twice.
  claim result.flat_map(window => window) == claims

  // No window runs over its time.
  claim every window in result { window.size > 0 and is_within(window, minutes) }

  // No window is closed early.
  claim every j in 0..result.size {
    every i in 0..j { result[j][0].minute - result[i][0].minute >= minutes }
  }

  var windows = List<[Claim]>(), start = 0
  while start < claims.size {
    invariant if start < claims.size {
      every window in windows {
        window.size > 0 and claims[start].minute - window[0].minute >= minutes
      }
    }

    var end = start + 1
    while end < claims.size and claims[end].minute - claims[start].minute < minutes { end += 1 }

    windows.push(claims[start..end])
    start = end
  }

  windows
}

spec fn is_within(window: [Claim], minutes: Int) -> Bool {
  every i in 1..window.size { 0 <= window[i].minute - window[0].minute < minutes }
}

pub spec fn cents_in(claims: [Claim]) -> Int { claims.sum(item => item.amount.units) }

// How much of these claims the insurer has paid by the end of a day.
pub spec fn paid_by(claims: [Claim], day: Int) -> Int {
  claims.sum(item => if item.paid_on <= day { item.amount.units } else { 0 })
}

spec fn obeys_hours_clause(loss: Loss, hours: Int) -> Bool {
  loss.claims.size > 0
    and loss.minute == loss.claims[0].minute
    and is_within(loss.claims, if loss.kind == :storm { hours * 60 } else { 0 })
}

pub spec fn is_from(loss: Loss, sources: [Source]) -> Bool {
  sources.get(loss.source) is some(source)
    and loss.name == source.name
    and loss.peril == source.peril
    and loss.kind == source.kind
}

// How often the claim appears in the losses of the source that's at this position.
spec fn times_counted(losses: [Loss], source: Int, item: Claim) -> Int {
  losses.sum(loss => if loss.source == source { loss.claims.count_of(item) } else { 0 })
}

spec fn are_apart(a: Loss, b: Loss, hours: Int) -> Bool {
  if a.source == b.source and a.kind == :storm and b.kind == :storm {
    max(a.minute - b.minute, b.minute - a.minute) >= hours * 60
  } else {
    true
  }
}
