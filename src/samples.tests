// Small studies for tests to share.
pub const small_study = `
  {
    "seed": 5,
    "years": 300,
    "insurer": {"opening_funds": 1000, "yearly_income": 1460},
    "perils": [
      {"name": "Gale", "per_year": 2, "season": {"from": "1 Sep", "to": "30 Nov"},
       "storm": {"claims": {"kind": "uniform", "min": 1, "max": 5},
                 "hours": {"kind": "fixed", "value": 100}},
       "size": {"kind": "exponential", "mean": 200},
       "delay_days": {"kind": "uniform", "min": 0, "max": 90}},
      {"name": "Leak", "per_year": 3,
       "size": {"kind": "fixed", "value": 12.34},
       "delay_days": {"kind": "fixed", "value": 7}}
    ],
    "plans": [
      {"name": "Bare", "layers": []},
      {"name": "Covered", "layers": [
        {"name": "Low", "attachment": 200, "limit": 300, "premium": 300,
         "reinstatement_percents": [100], "recovery_days": 10},
        {"name": "High", "attachment": 500, "limit": 1000, "premium": 150, "share_percent": 80}
      ]}
    ]
  }
  `

// With no perils, nothing is left to chance. The premium leaves on the first day, when the first 1
// of income arrives.
pub const calm_study = `
  {"years": 10, "perils": [],
   "insurer": {"opening_funds": 100, "yearly_income": 365, "minimum_funds": 50},
   "plans": [{"name": "Dear", "layers": [{"name": "Cat", "attachment": 5, "limit": 9, "premium": 60}]},
             {"name": "Bare", "layers": []}]}
  `
