// The seeds are fixed. Each tolerance is about four standard errors of its sample.
const sample_size = 100_000

fn sample(text: Str) -> List<F64> {
  distribution = json.decode_strict<Distribution>(text)
  var rng = random.new(1), values = List<F64>()
  for _ in 0..sample_size { values.push(distribution.draw(edit rng)) }
  values
}

fn mean(values: [F64]) -> F64 { values.sum() / F64(values.size) }

fn variance(values: [F64]) -> F64 { mean(values.map(x => x * x)) - mean(values).powi(2) }

fn part_above(values: [F64], level: F64) -> F64 {
  F64(values.count(x => x > level)) / F64(values.size)
}

fn is_near(value: F64, expected: F64, tolerance: F64) -> Bool {
  (value - expected).abs() <= tolerance
}

test "fixed and uniform draws stay in their ranges" {
  expect sample(`{"kind": "fixed", "value": 7.5}`).all(x => x == 7.5)
  values = sample(`{"kind": "uniform", "min": 10, "max": 30}`)
  expect values.all(x => 10.0 <= x <= 30.0)
  expect is_near(part_above(values, 25.0), 0.25, 0.006)
}

test "an exponential has its mean and its tail" {
  values = sample(`{"kind": "exponential", "mean": 40}`)
  expect is_near(mean(values), 40.0, 0.5)
  expect is_near(part_above(values, 80.0), 0.1353, 0.005)
}

test "a lognormal's mean and sd are those of the draws, and not of their logarithms" {
  values = sample(`{"kind": "lognormal", "mean": 100, "sd": 50}`)
  expect is_near(mean(values), 100.0, 0.65)
  expect is_near(variance(values).sqrt(), 50.0, 0.85)
}

test "a Pareto's tail falls by its shape, and piles up at the cap" {
  values = sample(`{"kind": "pareto", "min": 10, "shape": 2, "cap": 50}`)
  expect values.all(x => 10.0 <= x <= 50.0)
  expect is_near(part_above(values, 20.0), 0.25, 0.006)
  expect is_near(part_above(values, 49.9999), 0.04, 0.0025)
}

test "a Poisson count's mean and variance are both its rate" {
  var rng = random.new(1), counts = List<F64>()
  for _ in 0..sample_size {
    counts.push(F64(poisson(2.5, 100, edit rng) else panic("too many")))
  }

  expect is_near(mean(counts), 2.5, 0.02)
  expect is_near(variance(counts), 2.5, 0.05)
  expect poisson(0.0, 0, edit rng) == 0
  expect poisson(1e15, 100, edit rng) is none
}

test "impossible parameters are refused" {
  text = each(
    `{"kind": "uniform", "min": 2, "max": 1}`,
    `{"kind": "fixed", "value": -1}`,
    `{"kind": "fixed", "value": "NaN"}`,
    `{"kind": "lognormal", "mean": 0, "sd": 1}`,
    `{"kind": "pareto", "min": 1, "shape": 0}`,
    `{"kind": "pareto", "min": 25, "shape": 2, "cap": 0}`,
    `{"kind": "normal", "mean": 1, "sd": 1}`,
  )
  expect json.decode_strict<Distribution>(text) fails json.Error { .. }
}

test "a draw above its cap counts as the cap, and the others are left alone" {
  (curve, lowest_cap) = each(
    (`"kind": "exponential", "mean": 40`, 0),
    (`"kind": "lognormal", "mean": 40, "sd": 30`, 0),
    (`"kind": "pareto", "min": 25, "shape": 2`, 25),
  )
  cap = each(lowest_cap, 50)
  uncapped = sample("\{{curve}}")
  expect part_above(uncapped, 50.0) > 0.2
  expect sample("\{{curve}, \"cap\": {cap}}") == uncapped.map(x => min(x, F64(cap)))
}

// A normal curve with this mean and sd would have a half above 100, and 0.023 above 200.
test "a lognormal leans to the right" {
  values = sample(`{"kind": "lognormal", "mean": 100, "sd": 50}`)
  expect is_near(part_above(values, 100.0), 0.4066, 0.006)
  expect is_near(part_above(values, 200.0), 0.0442, 0.0026)
}

// This goes by what the study says, so it covers any kind of distribution that has these fields.
data Bounds { min: F64?, max: F64?, cap: F64? }
Bounds is Json

test "a distribution that's accepted draws within all of its own bounds" (
  distribution: Distribution,
  seed: Int,
) {
  bounds = json.decode<Bounds>(json.encode(distribution))
  var rng = random.new(seed)
  for _ in 0..20 {
    value = distribution.draw(edit rng)

    // Only a variance that's too large for a float gives no number, and that stops the run.
    if value.is_nan() {
      expect distribution is :lognormal(curve) and curve.sd / curve.mean > 1e154
      continue
    }

    if bounds.min is some(lowest) { expect value >= lowest }
    if bounds.max is some(highest) { expect value <= highest }
    if bounds.cap is some(highest) { expect value <= highest }
  }
}
