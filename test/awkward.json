{
  "years": 300,
  "insurer": { "opening_funds": 40.01, "yearly_income": 70.07, "minimum_funds": 15.5 },
  "perils": [
    {
      "name": "Squall",
      "per_year": 3,
      "swing": 0.8,
      "season": { "from": "30 Dec", "to": "2 Jan" },
      "storm": {
        "claims": { "kind": "uniform", "min": 0, "max": 8 },
        "hours": { "kind": "exponential", "mean": 90 }
      },
      "size": { "kind": "exponential", "mean": 4, "cap": 12 },
      "delay_days": { "kind": "exponential", "mean": 150 }
    },
    {
      "name": "Squall 2",
      "per_year": 6,
      "size": { "kind": "pareto", "min": 0.5, "shape": 0.9, "cap": 40 },
      "delay_days": { "kind": "uniform", "min": 0, "max": 3 }
    }
  ],
  "plans": [
    {
      "name": "Odd shares",
      "hours_clause": 5,
      "layers": [
        { "name": "Sliver", "attachment": 2, "limit": 0.03, "premium": 0.07, "share_percent": 33.33,
          "reinstatement_percents": [100, 0, 250.5] },
        { "name": "Dear", "attachment": 2.03, "limit": 4, "premium": 9.99, "share_percent": 61.5,
          "reinstatement_percents": [300, 33.33], "recovery_days": 1 },
        { "name": "Slow", "attachment": 11, "limit": 20, "premium": 3, "recovery_days": 400 }
      ]
    },
    { "name": "Bare", "layers": [] },
    {
      "name": "Ground up",
      "layers": [
        { "name": "All", "attachment": 0, "limit": 15, "premium": 21,
          "reinstatement_percents": [50, 50], "recovery_days": 45 }
      ]
    },
    {
      "name": "Mixed",
      "hours_clause": 30,
      "layers": [
        { "name": "Leaks", "perils": ["Squall 2"], "attachment": 1.5, "limit": 3, "premium": 0.99,
          "yearly_deductible": 0.77, "reinstatement_percents": [120] },
        { "name": "Each squall", "perils": ["Squall"], "per_claim": true, "attachment": 0, "limit": 2.5,
          "premium": 7, "yearly_deductible": 3.01, "reinstatement_percents": [0, 33.33, 500, 0, 0],
          "recovery_days": 90 },
        { "name": "Squalls", "perils": ["Squall"], "attachment": 1, "limit": 6, "premium": 2,
          "yearly_deductible": 9, "share_percent": 77.77, "recovery_days": 2 },
        { "name": "Each", "per_claim": true, "attachment": 2.5, "limit": 8, "premium": 4.44,
          "share_percent": 33.33, "reinstatement_percents": [100] },
        { "name": "Both", "perils": ["Squall 2", "Squall"], "attachment": 7, "limit": 12, "premium": 1 }
      ]
    },
    {
      "name": "Deadlines",
      "hours_clause": 30,
      "layers": [
        { "name": "Each", "per_claim": true, "attachment": 0, "limit": 2.5, "premium": 3,
          "reinstatement_percents": [0, 300, 0, 0, 0, 0, 0, 0, 0, 0, 0, 0, 0, 0, 0, 0, 0, 0, 0, 0],
          "recovery_days": 90, "settle_within_days": 120 },
        { "name": "At once", "attachment": 1, "limit": 6, "premium": 2, "yearly_deductible": 1.11,
          "share_percent": 77.77, "reinstatement_percents": [400, 0, 0, 0],
          "recovery_days": 2, "settle_within_days": 0 },
        { "name": "Slow", "attachment": 7, "limit": 40, "premium": 1,
          "recovery_days": 400, "settle_within_days": 200 }
      ]
    }
  ]
}
