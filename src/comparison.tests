import bitset { BitSet }
import ./layers { Layer }
import ./plans { Plan }
import ./play { Insurer }
import ./summary { Summary }

// A plan that was played for 100 years, and ran short in a row of them.
fn played(name: Str, yearly_cost: Int, years_short: Size, from_year: Size = 1) -> Summary {
  Summary {
    plan: Plan { name, layers: [] },
    layers: [],
    premium: yearly_cost * 10_000,
    short_years: BitSet.of(List.filled_by(years_short, i => from_year + i)),
  }
}

test "each plan is set against the safest cheaper one" {
  summaries = [played("d", 40, 3), played("c", 25, 9), played("b", 10, 5), played("a", 0, 20)]
  expect ranking(summaries, 100).lines() == [
    "a  costs least",
    "b  costs 10 a year more than a, and cuts short years from 20.00% to 5.00%",
    "c  costs 15 a year more than b, and runs short no less often (too close to call)",
    "d  costs 30 a year more than b, and cuts short years from 5.00% to 3.00% (too close to call)",
  ]
}

test "the same counts of short years are a close call only if they're different years" {
  line = "b  costs 10 a year more than a, and cuts short years from 12.00% to 4.00%"
  expect ranking([played("a", 0, 12), played("b", 10, 4)], 100).lines()[1] == line
  expect ranking([played("a", 0, 12), played("b", 10, 4, from_year: 13)], 100).lines()[1]
    == "{line} (too close to call)"
}

test "a plan that's safer by too little to call is still the next one's rival" {
  expect ranking([played("a", 0, 6), played("b", 10, 5), played("c", 20, 10)], 100).lines() == [
    "a  costs least",
    "b  costs 10 a year more than a, and cuts short years from 6.00% to 5.00% (too close to call)",
    "c  costs 10 a year more than b, and runs short no less often",
  ]
}

test "of two plans that cost the same, the safer comes first" {
  expect ranking([played("a", 5, 2), played("b", 5, 1)], 100).starts_with("b  costs least")
}

test "rounding doesn't hide a risk" {
  expect part_of(0, 1_000_000) == "0.00%" and part_of(1, 1_000_000) == "<0.01%"
  expect part_of(999_999, 1_000_000) == ">99.99%" and part_of(7, 7) == "100.00%"
  expect whole(-0.01) == "-1"
}

// These are small, so that funds are often within a unit of the minimum.
type Quarters = Int where 0 <= it <= 12

fn figure(text: Str) -> Money { Money.read(text) else panic("{text} isn't a figure") }

test "the printed funds are below the printed minimum just when they're short" (
  opening: Quarters,
  minimum: Quarters,
  premium: Quarters,
) {
  insurer = Insurer {
    opening_funds: Money.units(25 * opening),
    yearly_income: 0,
    minimum_funds: Money.units(25 * minimum),
  }

  layer = Layer { name: "Cat", attachment: 0, limit: 1, premium: Money.units(25 * premium) }
  calm = Study { years: 200, insurer, perils: [], plans: [Plan { name: "A", layers: [layer] }] }
  lines = report(calm, summary.summarize(calm)).lines()
  at = lines.find_where(line => line.starts_with("Lowest funds")) else panic("there's no heading")
  heading = lines[at].replace(",", "").replace(")", "").words().map(word => Text(word))
  expect figure(heading[heading.size - 1]) == insurer.minimum_funds

  var shown: List<(Money, Money)> = [(figure(heading[5]), insurer.opening_funds)]
  for cell in lines[at + 2].words().list()[7..11] {
    shown.push((figure(cell), insurer.opening_funds - layer.premium))
  }

  for (printed, funds) in shown {
    expect funds - 1 < printed <= funds
    expect (printed < insurer.minimum_funds) == (funds < insurer.minimum_funds)
  }
}
