// Small studies, and parts of years and plans, for tests to share.
import ./calendar { Day, Minute }
import ./layers { Layer, PerilNames }
import ./money { Amount }
import ./names { Name }
import ./years { Claim, Source }

pub fn storm(name: Str, peril: Str, claims: [Claim]) -> Source {
  Source { name, peril, kind: :storm, claims }
}

pub fn unrelated(peril: Str, claims: [Claim]) -> Source {
  Source { name: peril, peril, kind: :unrelated, claims }
}

// A claim that's paid ten days later.
pub fn claim_on(day: Day, amount: Amount) -> Claim {
  Claim { minute: day * 1440, amount, paid_on: day + 10 }
}

// Claims of the year's first minute, which are paid on these days.
pub fn claims_paid(payments: [(Day, Amount)]) -> List<Claim> {
  payments.map(((paid_on, amount)) => Claim { minute: 0, amount, paid_on })
}

// Each claim is for 1, so a loss's amount is the number of its claims.
pub fn claims_at(minutes: [Minute]) -> List<Claim> {
  minutes.map(minute => Claim { minute, amount: 1, paid_on: 0 })
}

pub const fifty_over_ten = Layer { name: "first", attachment: 10, limit: 50, premium: 8 }

// A layer of 10. With no perils, it covers them all.
pub fn layer_for(perils: [Name], attachment: Amount, per_claim: Bool = false) -> Layer {
  names = PerilNames.of(Set.of(perils))
  Layer {
    name: "{perils} {attachment}",
    perils: names,
    per_claim,
    attachment,
    limit: 10,
    premium: 1,
  }
}

pub const small_study = `
  {
    "seed": 5,
    "years": 300,
    "insurer": {"opening_funds": 1000, "yearly_income": 1460},
    "perils": [
      {"name": "Gale", "per_year": 2, "season": {"from": "1 Sep", "to": "30 Nov"},
       "storm": {"claims": {"kind": "uniform", "min": 1, "max": 5},
                 "hours": {"kind": "fixed", "value": 100}},
       "size": {"kind": "exponential", "mean": 200},
       "delay_days": {"kind": "uniform", "min": 0, "max": 90}},
      {"name": "Leak", "per_year": 3,
       "size": {"kind": "fixed", "value": 12.34},
       "delay_days": {"kind": "fixed", "value": 7}}
    ],
    "plans": [
      {"name": "Bare", "layers": []},
      {"name": "Covered", "layers": [
        {"name": "Low", "attachment": 200, "limit": 300, "premium": 300,
         "reinstatement_percents": [100], "recovery_days": 10},
        {"name": "High", "attachment": 500, "limit": 1000, "premium": 150, "share_percent": 80}
      ]}
    ]
  }
  `

// With no perils, nothing is left to chance. The premium leaves on the first day, when the first 1
// of income arrives.
pub const calm_study = `
  {"years": 10, "perils": [],
   "insurer": {"opening_funds": 100, "yearly_income": 365, "minimum_funds": 50},
   "plans": [{"name": "Dear", "layers": [{"name": "Cat", "attachment": 5, "limit": 9, "premium": 60}]},
             {"name": "Bare", "layers": []}]}
  `
