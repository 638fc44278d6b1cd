// Groups a year's claims into the losses that layers respond to.
import ./calendar { Minute, minutes_in_hour }
import ./money { Amount }
import ./years { Claim, Kind, Source }

// The hours clause: how long a stretch of one storm may count as a single loss.
pub type Hours = Int where 1 <= it <= 365 * 24

// A stretch of one storm, or one unrelated claim. It's dated by its first claim.
pub type Loss {
  pub readonly name: Str,
  pub readonly kind: Kind,
  pub readonly minute: Minute,
  pub readonly amount: Amount,
  pub readonly claims: [Claim],
}
  claim @amount.units == cents_in(@claims)

// Returns the losses in date order. Those of the same minute are in the order of their sources.
pub fn in_date_order(sources: [Source], hours: Hours) -> List<Loss> {
  claim every i in 1..result.size { result[i - 1].minute <= result[i].minute }
  claim result.sum(loss => loss.amount.units) == sources.sum(source => cents_in(source.claims))
  claim every loss in result { obeys_hours_clause(loss, hours) }

  var losses = List<Loss>()
  for source in sources {
    minutes = match source.kind {
      :storm => hours * minutes_in_hour
      :unrelated => 0
    }

    spec earlier = losses.sum(loss => loss.amount.units)
    windows = cut_into_windows(source.claims, minutes)
    for i, claims in windows {
      invariant losses.sum(loss => loss.amount.units)
        == earlier + cents_in(windows[..i].flat_map(w => w))

      amount = claims.sum(item => item.amount)
      losses.push(Loss {
        name: source.name,
        kind: source.kind,
        minute: claims[0].minute,
        amount,
        claims,
      })
    }
  }

  losses.sort_by_int(loss => loss.minute)
  losses
}

// Each window opens at the first claim that's not in an earlier one. A window of no minutes holds
// only the claim that opens it.
fn cut_into_windows(claims: [Claim], minutes: Size) -> List<[Claim]> {
  // No claim is lost, or counted twice.
  claim result.flat_map(window => window) == claims

  // No window runs over its time.
  claim every window in result { window.size > 0 and is_within(window, minutes) }

  var windows = List<[Claim]>(), start = 0
  while start < claims.size {
    var end = start + 1
    while end < claims.size and claims[end].minute - claims[start].minute < minutes { end += 1 }

    windows.push(claims[start..end])
    start = end
  }

  windows
}

spec fn is_within(window: [Claim], minutes: Int) -> Bool {
  every i in 1..window.size { window[i].minute - window[0].minute < minutes }
}

pub spec fn cents_in(claims: [Claim]) -> Int { claims.sum(item => item.amount.units) }

spec fn obeys_hours_clause(loss: Loss, hours: Int) -> Bool {
  loss.claims.size > 0
    and loss.minute == loss.claims[0].minute
    and is_within(loss.claims, if loss.kind == :storm { hours * 60 } else { 0 })
}
