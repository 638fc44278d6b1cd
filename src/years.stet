// Generates a year of storms and claims from a seed. Nothing here knows about cover, so no plan can
// change the years that it faces.
import json { Json }
import random { Rng }
import ./calendar {
  Day, Minute, Season, day_of, max_days, minutes_in_day, minutes_in_hour, whole_year,
}
import ./distributions { Distribution, Quantity, poisson, swing }
import ./money { Amount, Money, max_amount }
import ./names { Name }

// A year is held in memory, so a runaway count has to be refused before it fills that.
pub const max_claims_in_year = 10_000_000

pub type YearNumber = Int where it >= 1

// Something that causes claims. With `storm`, each of its events is a storm of many claims.
// Without, each is one claim that's unrelated to any other.
pub data Peril {
  name: Name,
  per_year: Quantity,
  swing: Quantity = 0.0,  // How much `per_year` varies between years, as a part of itself.
  season: Season = whole_year,
  storm: StormShape?,
  size: Distribution,
  delay_days: Distribution,
}

pub data StormShape { claims: Distribution, hours: Distribution }

pub Peril is Json

pub data Claim { minute: Minute, amount: Amount, paid_on: Day }

pub type Kind = storm | unrelated

// One storm's claims, or all the claims of a peril that has no storms. A claim is kept in just one
// Source, which is why it can't belong to two storms.
pub data Source { name: Text, peril: Text, kind: Kind, claims: List<Claim> }
  where every i in 1..claims.size { claims[i - 1].minute <= claims[i].minute }

pub table Excess | message: Str {
  claims         | "more than 10,000,000 claims or storms in the year"
  money          | "the year's claims come to more than 1e15"
  time           | "a delay or a storm of more than 1e9 days"
}

pub data TooLarge { year: YearNumber, peril: Text, excess: Excess }

// What a year still has room for.
type Room { claims: Size = max_claims_in_year, money: Amount = max_amount }

// A year depends only on these arguments, so it can be replayed without the years before it. Each
// peril has a generator of its own, so changing one leaves the others' claims as they were. One
// that brings no claims has no Source, so it costs the plans nothing.
pub fn generate(perils: [Peril], seed: Int, year: YearNumber) -> List<Source> {
  var seeds = random.stream(seed, year), room = Room {}, sources = List<Source>()
  for peril in perils {
    var rng = random.new(seeds.next())
    sources += peril.draw_sources(edit room, edit rng) catch excess {
      fail TooLarge { year, peril: peril.name, excess }
    }
  }

  sources
}

fn Peril.draw_sources(self, edit room: Room, edit rng: Rng) -> List<Source> {
  starts = @draw_starts(edit rng)
  if starts.is_empty() { return [] }
  shape = @storm else return [
    Source {
      name: @name,
      peril: @name,
      kind: :unrelated,
      claims: @draw_claims(starts, edit room, edit rng),
    },
  ]

  var storms = List<Source>()
  for start in starts {
    minutes = shape.draw_minutes(start, edit rng)
    if minutes.is_empty() { continue }
    claims = @draw_claims(minutes, edit room, edit rng)
    storms.push(Source { name: "{@name} {storms.size + 1}", peril: @name, kind: :storm, claims })
  }

  storms
}

// Returns when each of the year's events starts, in order.
fn Peril.draw_starts(self, edit rng: Rng) -> List<Minute> {
  rate = @per_year * swing(@swing, edit rng)
  count = poisson(rate, max_claims_in_year, edit rng) else fail Excess.claims
  var starts = List<Minute>()
  for _ in 0..count { starts.push(@season.minute(rng.below(@season.minutes()))) }
  starts.sort()
  starts
}

// Returns when each of a storm's claims arises, in order.
fn StormShape.draw_minutes(self, start: Minute, edit rng: Rng) -> List<Minute> {
  count = @claims.draw(edit rng).round().to_int(0, max_claims_in_year) else fail Excess.claims
  length = (@hours.draw(edit rng) * F64(minutes_in_hour)).ceil()
      .to_int(0, max_days * minutes_in_day)
    else fail Excess.time
  var minutes = List<Minute>()
  for _ in 0..count {
    minutes.push(if length == 0 { start } else { start + rng.below(length) })
  }

  minutes.sort()
  minutes
}

fn Peril.draw_claims(self, minutes: [Minute], edit room: Room, edit rng: Rng) -> List<Claim> {
  room.claims = Size.of(room.claims - minutes.size) else fail Excess.claims
  var claims = List<Claim>()
  claims.reserve(minutes.size)
  for minute in minutes {
    cents =
      (@size.draw(edit rng) * 100.0).round().to_int(0, room.money.units) else fail Excess.money
    amount = Money.units(cents)
    room.money -= amount
    delay = @delay_days.draw(edit rng).round().to_int(0, max_days) else fail Excess.time
    claims.push(Claim { minute, amount, paid_on: day_of(minute) + delay })
  }

  claims
}
