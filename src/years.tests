import ./distributions { Fixed, Pareto, Uniform }

fn always_draws(value: Quantity) -> Distribution { :fixed(Fixed { value }) }

fn fire() -> Peril {
  Peril {
    name: "fire",
    per_year: 20.0,
    storm: none,
    size: :uniform(Uniform { min: 100.0, max: 900.0 }),
    delay_days: always_draws(30.0),
  }
}

fn gale() -> Peril {
  Peril {
    ..fire(),
    name: "gale",
    per_year: 3.0,
    season: json.try_decode<Season>(`{"from": "1 Dec", "to": "31 Jan"}`) else panic("a season"),
    storm: StormShape { claims: always_draws(5.0), hours: always_draws(10.0) },
  }
}

test "a seed gives the same year again, and other seeds and years differ" {
  perils = [gale(), fire()]
  expect generate(perils, 7, 3) == generate(perils, 7, 3)
  expect generate(perils, 7, 3) != generate(perils, 7, 4)
  expect generate(perils, 7, 4) != generate(perils, 8, 3)
}

test "changing one peril leaves the others' claims alone" (seed: Int, year: YearNumber) {
  usual = generate([gale(), fire()], seed, year)
  stormier = generate([Peril { ..gale(), per_year: 9.0 }, fire()], seed, year)
  expect usual.last() == stormier.last()
}

test "storms keep to their season, length, size and delay" (seed: Int, year: YearNumber) {
  for i, storm in generate([gale()], seed, year) {
    expect storm.name == "gale {i + 1}" and storm.kind == :storm and storm.claims.size == 5
    expect storm.claims[4].minute - storm.claims[0].minute < 600
    expect storm.claims[0].minute < 31 * 1440 + 600 or storm.claims[0].minute >= 334 * 1440
    expect storm.claims.all(item => 100 <= item.amount <= 900)
    expect storm.claims.all(item => item.paid_on == item.minute / 1440 + 30)
  }
}

// A swing of s makes the variance of the count rate + (rate * s)^2, which is 5.25 here.
test "a swing bunches storms into bad years, and keeps their average" {
  perils = [Peril { ..gale(), swing: 0.5 }]
  var total = 0, squares = 0
  for year in 1..=10_000 {
    count = generate(perils, 1, year).size
    total += count
    squares += count * count
  }

  expect 29_100 <= total <= 30_900
  expect 48_500 <= squares - total * total / 10_000 <= 56_500
}

test "a storm that brings no claims isn't listed" {
  shape = StormShape { claims: always_draws(0.4), hours: always_draws(0.0) }
  expect generate([Peril { ..gale(), storm: shape }], 1, 1).is_empty()
}

test "a year that's too large to count is refused, and not cut down" {
  wild = Distribution.pareto(Pareto { min: 1.0, shape: 0.0001, cap: none })
  huge = always_draws(1e15)
  expect generate([Peril { ..fire(), size: wild }], 1, 2) fails TooLarge {
    year: 2,
    peril: "fire",
    excess: :money,
  }

  expect generate([Peril { ..fire(), size: huge }], 1, 1) fails TooLarge { excess: :money, .. }
  expect generate([Peril { ..fire(), delay_days: wild }], 1, 1) fails TooLarge { excess: :time, .. }

  crowded = Peril { ..gale(), per_year: 50.0, storm: StormShape { claims: huge, hours: huge } }
  expect generate([crowded], 1, 1) fails TooLarge { excess: :claims, .. }
  endless = Peril { ..crowded, storm: StormShape { claims: always_draws(1.0), hours: huge } }
  expect generate([endless], 1, 1) fails TooLarge { excess: :time, .. }
}
