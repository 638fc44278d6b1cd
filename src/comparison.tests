import ./plans { Plan }
import ./summary { Summary }

// A plan that was played for 100 years.
fn played(name: Str, yearly_cost: Int, years_short: Int) -> Summary {
  Summary {
    plan: Plan { name, layers: [] },
    layers: [],
    premium: yearly_cost * 10_000,
    years_short,
  }
}

test "each plan is set against the safest cheaper one" {
  summaries = [played("d", 40, 3), played("c", 25, 9), played("b", 10, 5), played("a", 0, 20)]
  expect ranking(summaries, 100).lines() == [
    "a  costs least",
    "b  costs 10 a year more than a, and cuts short years from 20.00% to 5.00%",
    "c  costs 15 a year more than b, and runs short no less often",
    "d  costs 30 a year more than b, and cuts short years from 5.00% to 3.00%",
  ]
}

test "of two plans that cost the same, the safer comes first" {
  expect ranking([played("a", 5, 2), played("b", 5, 1)], 100).starts_with("b  costs least")
}

test "rounding doesn't hide a risk" {
  expect part_of(0, 1_000_000) == "0.00%" and part_of(1, 1_000_000) == "<0.01%"
  expect part_of(999_999, 1_000_000) == ">99.99%" and part_of(7, 7) == "100.00%"
  expect whole(-0.01) == "-1"
}
