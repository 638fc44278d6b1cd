// The distributions that sizes, counts and delays are drawn from.
import json { Json }
import random { Rng }

pub type Quantity = F64 where 0.0 <= it <= 1e15, "must be from 0 to 1e15"
pub type Positive = F64 where 0.0 < it <= 1e15, "must be above 0, and at most 1e15"

pub type Distribution =
  | fixed(Fixed)
  | uniform(Uniform)
  | exponential(Exponential)
  | lognormal(Lognormal)
  | pareto(Pareto)

// A draw that's above a `cap` counts as the cap, as a claim above a policy's limit does.
pub data Fixed { value: Quantity }
pub data Uniform { min: Quantity, max: Quantity } where min <= max, "min is above max"
pub data Exponential { mean: Positive, cap: Quantity? }
pub data Lognormal { mean: Positive, sd: Quantity, cap: Quantity? }

pub data Pareto { min: Positive, shape: Positive, cap: Quantity? }
  where min <= (cap else min), "cap is below min"

pub Distribution is Json { tag = :member("kind") }

// A heavy tail with no cap can give any size of number, even infinity, so callers check the range.
pub fn Distribution.draw(self, edit rng: Rng) -> F64 {
  match self {
    :fixed(fixed) => fixed.value
    :uniform(range) => range.min + (range.max - range.min) * rng.float()
    :exponential(curve) => capped(curve.mean * exponential(edit rng), curve.cap)
    :lognormal(curve) => capped(curve.mean * swing(curve.sd / curve.mean, edit rng), curve.cap)
    :pareto(curve) => capped(curve.min * (exponential(edit rng) / curve.shape).exp(), curve.cap)
  }
}

fn capped(value: F64, cap: Quantity?) -> F64 {
  if cap is some(highest) and value > highest { highest } else { value }
}

// Draws from the exponential distribution whose mean is 1.
fn exponential(edit rng: Rng) -> F64 { -(1.0 - rng.float()).ln() }

// Draws a lognormal factor whose mean is 1, and whose standard deviation is `sd`.
pub fn swing(sd: F64, edit rng: Rng) -> F64 {
  variance = (1.0 + sd * sd).ln()
  (variance.sqrt() * rng.normal() - variance / 2.0).exp()
}

// Draws how many events happen, when `mean` are expected. Returns none if it's more than `most`.
pub fn poisson(mean: F64, most: Size, edit rng: Rng) -> Size? {
  var count = 0, time = exponential(edit rng)
  while time < mean {
    if count == most { return none }
    count += 1
    time += exponential(edit rng)
  }

  count
}
