{
  "seed": 2027,
  "years": 10000,
  "insurer": { "opening_funds": 35000000, "yearly_income": 36000000, "minimum_funds": 0 },
  "perils": [
    {
      "name": "Hurricane",
      "per_year": 0.7,
      "swing": 0.6,
      "season": { "from": "1 Jul", "to": "31 Oct" },
      "storm": {
        "claims": { "kind": "lognormal", "mean": 500, "sd": 650, "cap": 6000 },
        "hours": { "kind": "uniform", "min": 12, "max": 96 }
      },
      "size": { "kind": "lognormal", "mean": 24000, "sd": 45000, "cap": 750000 },
      "delay_days": { "kind": "lognormal", "mean": 60, "sd": 45 }
    },
    {
      "name": "Winter gale",
      "per_year": 2.2,
      "swing": 0.4,
      "season": { "from": "1 Nov", "to": "15 Mar" },
      "storm": {
        "claims": { "kind": "pareto", "min": 100, "shape": 1.4, "cap": 6000 },
        "hours": { "kind": "uniform", "min": 6, "max": 48 }
      },
      "size": { "kind": "lognormal", "mean": 8000, "sd": 12000, "cap": 750000 },
      "delay_days": { "kind": "lognormal", "mean": 35, "sd": 25 }
    },
    {
      "name": "Large fire",
      "per_year": 3,
      "size": { "kind": "pareto", "min": 500000, "shape": 1.6, "cap": 15000000 },
      "delay_days": { "kind": "uniform", "min": 60, "max": 300 }
    },
    {
      "name": "Everyday",
      "per_year": 600,
      "size": { "kind": "exponential", "mean": 15000 },
      "delay_days": { "kind": "exponential", "mean": 25 }
    }
  ],
  "plans": [
    {
      "name": "Tower",
      "hours_clause": 96,
      "layers": [
        { "name": "First", "attachment": 10000000, "limit": 15000000, "premium": 2400000,
          "reinstatement_percents": [100], "recovery_days": 30 },
        { "name": "Second", "attachment": 25000000, "limit": 35000000, "premium": 1900000,
          "reinstatement_percents": [100], "recovery_days": 30 },
        { "name": "Top", "attachment": 60000000, "limit": 80000000, "premium": 900000,
          "share_percent": 90, "recovery_days": 45 }
      ]
    },
    {
      "name": "With fire",
      "hours_clause": 96,
      "layers": [
        { "name": "Fire", "perils": ["Large fire"], "per_claim": true,
          "attachment": 2000000, "limit": 13000000, "premium": 1100000,
          "reinstatement_percents": [0, 100], "recovery_days": 30 },
        { "name": "First", "attachment": 10000000, "limit": 15000000, "premium": 2400000,
          "reinstatement_percents": [100], "recovery_days": 30 },
        { "name": "Second", "attachment": 25000000, "limit": 35000000, "premium": 1900000,
          "reinstatement_percents": [100], "recovery_days": 30 },
        { "name": "Top", "attachment": 60000000, "limit": 80000000, "premium": 900000,
          "share_percent": 90, "recovery_days": 45 }
      ]
    },
    {
      "name": "Programme",
      "hours_clause": 96,
      "layers": [
        { "name": "Fire", "perils": ["Large fire"], "per_claim": true,
          "attachment": 2000000, "limit": 13000000, "premium": 1100000,
          "reinstatement_percents": [0, 100], "recovery_days": 30 },
        { "name": "Storm run", "perils": ["Hurricane", "Winter gale"], "yearly_deductible": 8000000,
          "attachment": 2000000, "limit": 8000000, "premium": 2500000,
          "reinstatement_percents": [0, 0], "recovery_days": 30 },
        { "name": "First", "attachment": 10000000, "limit": 15000000, "premium": 2400000,
          "reinstatement_percents": [100], "recovery_days": 30 },
        { "name": "Second", "attachment": 25000000, "limit": 35000000, "premium": 1900000,
          "reinstatement_percents": [100], "recovery_days": 30 },
        { "name": "Top", "attachment": 60000000, "limit": 80000000, "premium": 900000,
          "share_percent": 90, "recovery_days": 45 }
      ]
    }
  ]
}
