// A study file: the insurer, its perils and the plans to compare.
import cores
import json { Json }
import ./index { IndexedPlan }
import ./names { are_distinct }
import ./plans { Plan }
import ./play { Insurer, Outcome, Year }
import ./years { Peril, YearNumber }

pub type YearCount = Int where it >= 1

pub data Study {
  seed: Int = 1,
  years: YearCount = 10_000,
  insurer: Insurer,
  perils: List<Peril>,
  plans: List<Plan>,
}
  where plans.size > 0, "there must be at least one plan",
    are_distinct(plans, plan => plan.name), "two plans have the same name",
    are_distinct(perils, peril => peril.name), "two perils have the same name"

pub Study is Json

pub data UnknownPeril { plan: Size, layer: Size, name: Text }

pub UnknownPeril is Shown {
  fn text(self) -> Text {
    "\"plans[{@plan}].layers[{@layer}].perils\": no peril is named {@name}"
  }
}

// An unknown field or peril is refused, since a misspelled term would silently change the cover.
pub fn read(text: [u8]) -> Study {
  study = json.decode_strict<Study>(text, accepts_non_finite: false)
  known = Set.of(study.perils.map(peril => peril.name))
  for i, plan in study.plans {
    for j, layer in plan.layers {
      names = layer.perils else continue
      for name in names {
        if not known.has(name) { fail UnknownPeril { plan: i, layer: j, name } }
      }
    }
  }

  study
}

pub fn Study.year(self, number: YearNumber) -> Year {
  Year.new(@insurer, years.generate(@perils, @seed, number))
}

// A study whose plans are ready to play.
type IndexedStudy { study: read Study, plans: List<IndexedPlan> }
  claim @plans.size == @study.plans.size
  claim every i, plan in @study.plans { identical(@plans[i].plan, plan) }

// A year is generated once, and every plan plays that same value.
fn IndexedStudy.outcomes(self, number: YearNumber) -> List<Outcome> {
  claim if succeeds {
    every outcome in result { outcome.claims() == result[0].claims() }
  }

  // Each plan's outcome is that of this year, which is drawn from the perils and the seed alone.
  claim if succeeds {
    result.size == @plans.size and every i, plan in @plans {
      result[i]
        == Year.new(@study.insurer, years.generate(@study.perils, @study.seed, number)).play(plan)
    }
  }

  year = @study.year(number)
  @plans.map(plan => year.play(plan))
}

// This is enough years to keep the cores busy, and few enough to hold their outcomes in memory.
const batch_size = 256

// Plays the years on all cores, and passes them to `handle` in order, with each plan's outcome.
pub fn Study.each_year<E>(self, handle: fn(YearNumber, [Outcome]) fails E) {
  indexed = IndexedStudy { study: self, plans: @plans.map(plan => IndexedPlan(plan)) }
  var done = 0
  while done < @years {
    numbers = List.filled_by(min(batch_size, @years - done), i => done + i + 1)
    for i, outcomes in cores.map(numbers, number => indexed.outcomes(number)) {
      handle(numbers[i], outcomes)
    }

    done += numbers.size
  }
}
