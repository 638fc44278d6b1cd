import ./distributions { Fixed, Lognormal, Pareto, Uniform }

fn always_draws(value: Quantity) -> Distribution { :fixed(Fixed { value }) }

fn fire() -> Peril {
  Peril {
    name: "fire",
    per_year: 20.0,
    storm: none,
    size: :uniform(Uniform { min: 100.0, max: 900.0 }),
    delay_days: always_draws(30.0),
  }
}

fn season(from: Str, to: Str) -> Season {
  json.try_decode<Season>("\{\"from\": \"{from}\", \"to\": \"{to}\"}") else panic("a season")
}

fn gale() -> Peril {
  Peril {
    ..fire(),
    name: "gale",
    per_year: 3.0,
    season: season("1 Dec", "31 Jan"),
    storm: StormShape { claims: always_draws(5.0), hours: always_draws(10.0) },
  }
}

test "a seed gives the same year again, and other seeds and years differ" {
  perils = [gale(), fire()]
  expect generate(perils, 7, 3) == generate(perils, 7, 3)
  expect generate(perils, 7, 3) != generate(perils, 7, 4)
  expect generate(perils, 7, 4) != generate(perils, 8, 3)
}

test "changing one peril leaves the others' claims alone" (seed: Int, year: YearNumber) {
  usual = generate([gale(), fire()], seed, year)
  stormier = generate([Peril { ..gale(), per_year: 9.0 }, fire()], seed, year)
  expect usual.last() == stormier.last()
}

test "storms keep to their season, length, size and delay" (seed: Int, year: YearNumber) {
  for i, storm in generate([gale()], seed, year) {
    expect storm.name == "gale {i + 1}" and storm.kind == :storm and storm.claims.size == 5
    expect storm.claims[4].minute - storm.claims[0].minute < 600
    expect storm.claims[0].minute < 31 * 1440 + 600 or storm.claims[0].minute >= 334 * 1440
    expect storm.claims.all(item => 100 <= item.amount <= 900)
    expect storm.claims.all(item => item.paid_on == item.minute / 1440 + 30)
  }
}

// A swing of s makes the variance of the count rate + (rate * s)^2, which is 5.25 here.
test "a swing bunches storms into bad years, and keeps their average" {
  perils = [Peril { ..gale(), swing: 0.5 }]
  var total = 0, squares = 0
  for year in 1..=10_000 {
    count = generate(perils, 1, year).size
    total += count
    squares += count * count
  }

  expect 29_100 <= total <= 30_900
  expect 48_500 <= squares - total * total / 10_000 <= 56_500
}

test "a storm that brings no claims isn't listed" {
  shape = StormShape { claims: always_draws(0.4), hours: always_draws(0.0) }
  expect generate([Peril { ..gale(), storm: shape }], 1, 1).is_empty()
}

test "nor is a peril that doesn't happen" {
  expect generate([Peril { ..fire(), per_year: 0.0 }], 1, 1).is_empty()
}

test "a year that's too large to count is refused, and not cut down" {
  wild = Distribution.pareto(Pareto { min: 1.0, shape: 0.0001, cap: none })
  huge = always_draws(1e15)
  expect generate([Peril { ..fire(), size: wild }], 1, 2) fails TooLarge {
    year: 2,
    peril: "fire",
    excess: :money,
  }

  expect generate([Peril { ..fire(), size: huge }], 1, 1) fails TooLarge { excess: :money, .. }
  expect generate([Peril { ..fire(), delay_days: wild }], 1, 1) fails TooLarge { excess: :time, .. }

  crowded = Peril { ..gale(), per_year: 50.0, storm: StormShape { claims: huge, hours: huge } }
  expect generate([crowded], 1, 1) fails TooLarge { excess: :claims, .. }
  endless = Peril { ..crowded, storm: StormShape { claims: always_draws(1.0), hours: huge } }
  expect generate([endless], 1, 1) fails TooLarge { excess: :time, .. }
}

test "a lognormal whose variance is too large for a float stops the run, even with a cap" {
  size = Distribution.lognormal(Lognormal { mean: 8.6e-307, sd: 1.0, cap: 0.0 })
  expect generate([Peril { ..fire(), size }], 1, 1) fails TooLarge { excess: :money, .. }
}

test "the limits on claims and money are for the whole year, and can be reached" {
  var rng = random.new(1), room = Room { claims: 3, money: 30 }
  peril = Peril { ..fire(), size: always_draws(10.0) }
  expect peril.draw_claims([1, 2, 3], edit room, edit rng).size == 3
  expect room == Room { claims: 0, money: 0 }
  expect peril.draw_claims([4], edit room, edit rng) fails Excess.claims

  // This comes to about 6e14 a year, so one fits and two don't.
  half = Peril { ..fire(), per_year: 1000.0, size: always_draws(6e11) }
  expect generate([half], 1, 1) succeeds
  expect generate([half, half], 1, 1) fails TooLarge { excess: :money, .. }
}

test "draws are rounded to the nearest cent, day and claim" {
  (drawn, nearest) = each((2.4, 2), (2.6, 3), (3.0, 3))
  peril = Peril {
    ..gale(),
    storm: StormShape { claims: always_draws(drawn), hours: always_draws(0.0) },
    size: always_draws(drawn / 100.0),
    delay_days: always_draws(drawn),
  }

  claims = generate([peril], 1, 1)[0].claims
  expect claims.size == nearest
  expect claims.all(item => item.amount.units == nearest)
  expect claims.all(item => item.paid_on == item.minute / 1440 + nearest)
}

test "adding a peril at the end leaves the others' claims alone" (seed: Int, year: YearNumber) {
  usual = generate([gale()], seed, year)
  expect generate([gale(), fire()], seed, year)[..usual.size] == usual
}

test "storms are numbered in the order that they start" {
  shape = StormShape { claims: between(0.0, 2.0), hours: always_draws(0.0) }
  storms = generate([Peril { ..gale(), per_year: 100.0, storm: shape }], 1, 1)
  expect storms.size > 50 and storms.map(storm => storm.claims[0].minute).is_sorted()
  for i, storm in storms { expect storm.name == "gale {i + 1}" }
}

// The tests from here on have fixed seeds, and allow four standard errors of their samples.
fn between(min: Quantity, max: Quantity) -> Distribution { :uniform(Uniform { min, max }) }

// Expects every value to be one of `choices`, and each of those to be as common as the others.
fn expect_even_spread(values: [Int], choices: [Int]) {
  expect values.size >= 100 * choices.size and values.all(value => choices.has(value))
  expected = F64(values.size) / F64(choices.size)
  for choice in choices {
    expect (F64(values.count(value => value == choice)) - expected).abs() < 4.0 * expected.sqrt()
  }
}

// Expects the correlation of the pairs to be about 0.
fn expect_unrelated(pairs: [(Int, Int)]) {
  n = F64(pairs.size)
  (x, y) = (F64(pairs.sum(pair => pair.0)) / n, F64(pairs.sum(pair => pair.1)) / n)
  offsets = pairs.map(((a, b)) => (F64(a) - x, F64(b) - y))
  spread = (offsets.sum(((a, _)) => a * a) * offsets.sum(((_, b)) => b * b)).sqrt()
  expect (offsets.sum(((a, b)) => a * b) / spread).abs() < 4.0 / n.sqrt()
}

test "perils, years and seeds don't move together" {
  perils = List.filled_by(4, i => Peril { ..fire(), name: "fire {i}", per_year: 3.0, swing: 0.5 })
  var counts = List<List<Int>>()
  for year in 1..=2000 {
    sources = generate(perils[..3], 1, year) + generate(perils[3..], 2, year)
    counts.push(perils.map(peril => {
      sources.sum(source => if source.peril == peril.name { source.claims.size } else { 0 })
    }))
  }

  for a in 0..4 {
    for b in 0..4 {
      if a < b { expect_unrelated(counts.map(year => (year[a], year[b]))) }
      expect_unrelated(List.filled_by(counts.size - 1, i => (counts[i][a], counts[i + 1][b])))
    }
  }
}

test "events start evenly through their season, by day and by hour" {
  (months, days) = each(
    (season("1 Feb", "4 Feb"), List.filled_by(4, i => 31 + i)),
    (season("30 Dec", "3 Jan"), List.filled_by(5, i => (363 + i) % 365)),
    (whole_year, List.filled_by(365, i => Int(i))),
  )
  brief = StormShape { claims: always_draws(1.0), hours: always_draws(0.0) }
  peril = Peril { ..fire(), per_year: 40_000.0, season: months, storm: each(none, some(brief)) }
  claims = generate([peril], 1, 1).flat_map(source => source.claims)
  expect_even_spread(claims.map(item => item.minute / 1440), days)
  expect_even_spread(claims.map(item => item.minute / 60 % 24), List.filled_by(24, i => i))
}

// With this many claims, the first is at the minute that the storm starts.
test "a storm's claims fall evenly over its length" {
  shape = StormShape { claims: always_draws(20_000.0), hours: always_draws(1.5) }
  claims = generate([Peril { ..gale(), storm: shape }], 1, 1)[0].claims
  expect_even_spread(claims.map(item => item.minute - claims[0].minute), List.filled_by(90, i => i))
}

test "a storm that starts in the year keeps its claims past 31 December" {
  shape = StormShape { claims: always_draws(20_000.0), hours: always_draws(48.0) }
  peril = Peril { ..gale(), season: season("31 Dec", "31 Dec"), storm: shape }
  days = generate([peril], 1, 1)[0].claims.map(item => item.minute / 1440)
  expect days.size == 20_000 and days.min() == 364 and days.max() == 366
}

test "each storm draws its own number of claims and its own length" {
  shape = StormShape { claims: between(99.5, 103.5), hours: between(0.0, 4.0) }
  storms = generate([Peril { ..gale(), per_year: 600.0, storm: shape }], 1, 1)
  sizes = storms.map(storm => Int(storm.claims.size))
  hours =
    storms.map(storm => (storm.claims[storm.claims.size - 1].minute - storm.claims[0].minute) / 60)
  expect_even_spread(sizes, [100, 101, 102, 103])
  expect_even_spread(hours, [0, 1, 2, 3])
  expect_unrelated(List.filled_by(storms.size, i => (sizes[i], hours[i])))

  // No two storms share their draws.
  expect Set.of(storms.map(storm => storm.claims.sum(item => item.amount.units))).size
    > storms.size * 99 / 100
}

test "each claim draws its own size and its own delay" {
  peril = Peril {
    ..fire(),
    per_year: 5000.0,
    size: between(0.005, 0.045),
    delay_days: between(0.5, 3.5),
  }

  claims = generate([peril], 1, 1)[0].claims
  pairs = claims.map(item => (item.amount.units, item.paid_on - item.minute / 1440))
  expect_even_spread(pairs.map(pair => pair.0), [1, 2, 3, 4])
  expect_even_spread(pairs.map(pair => pair.1), [1, 2, 3])
  expect_unrelated(pairs)
}
