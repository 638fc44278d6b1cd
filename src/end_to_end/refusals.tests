// Studies that are refused, and those that only just aren't. study.tests tries many more messages.
import server/scenarios { run_command }
import /src/main { expect_output, expect_refusal, with_study }
import /src/money { Money }
import /src/samples { small_study }
import ./studies { field, fixed, insurer, layer, peril, plan, study_of }

fn hurricane_and_fire(only_plan: Str) -> Text {
  study_of(
    insurer: insurer(opening_funds: 100, yearly_income: 100),
    perils: ["Hurricane", "Fire"].map(
      name => peril(name, per_year: 1.0, size: fixed(10), delay_days: 0)
    ),
    plans: [only_plan],
  )
}

test "a misspelled peril is refused by name" with scenarios {
  cat = layer("Cat", [`"perils": ["Fire", "Huricane"], "attachment": 5, "limit": 10, "premium": 1`])
  text = hurricane_and_fire(plan("Typo", [cat]))
  expect_refusal(text, `"plans[0].layers[0].perils": no peril is named Huricane`)
}

// D shares a peril with A, whose top is 15.
fn with_last_layer_at(attachment: Money) -> Text {
  hurricane_and_fire(plan("Twice", [
    layer("A", [`"perils": ["Fire"], "attachment": 5, "limit": 10, "premium": 1`]),
    layer("B", [`"perils": ["Hurricane"], "attachment": 0, "limit": 5, "premium": 1`]),
    layer("C", [`"per_claim": true, "attachment": 0, "limit": 5, "premium": 1`]),
    layer("D", [field("attachment", attachment), `"limit": 10, "premium": 1`]),
  ]))
}

test "an overlap is refused even with other layers between" with scenarios {
  expect_refusal(
    with_last_layer_at(14.99),
    `"plans[0]": each layer must attach at or above the top of the one before it, `
      + `among those of its kind (per claim or per loss) that share a peril`,
  )

  with_study(with_last_layer_at(15), () => {
    expect run_command("compare study.json").exit_code == 0
  })
}

test "a bad deadline exits with 2, and names the field" with scenarios {
  text = `
    {"years": 1, "insurer": {"opening_funds": 100, "yearly_income": 0},
     "perils": [
       {"name": "Fire", "per_year": 1, "size": {"kind": "fixed", "value": 50},
        "delay_days": {"kind": "fixed", "value": 0}}],
     "plans": [
       {"name": "Plan", "layers": [
         {"name": "Cat", "attachment": 10, "limit": 40, "premium": 5, "settle_within_days": -1}]}]}
    `
  (days, reason) =
    each(("-1", "must be 0 to 1000000000"), ("1.5", "must be a whole number"), ("null", "is null"))
  expect_refusal(text.replace("-1", days), `"plans[0].layers[0].settle_within_days": ` + reason)
}

fn with_no_cover(only_peril: Str) -> Text {
  study_of(
    seed: 1,
    years: 1,
    insurer: insurer(opening_funds: 1000, yearly_income: 730),
    perils: [only_peril],
    plans: [plan("Bare", [])],
  )
}

test "a Pareto's cap below its min is refused" with scenarios {
  size = `{"kind": "pareto", "min": 500000, "shape": 1.6, "cap": 15}`
  text = with_no_cover(peril("Large fire", per_year: 3.0, size: size, delay_days: 10))
  expect_refusal(text, `"perils[0].size": cap is below min`)
}

test "such a cap is refused even in a peril that never happens" with scenarios {
  storm = `
    "storm": {"claims": {"kind": "pareto", "min": 100, "shape": 1.4, "cap": 99.99},
              "hours": {"kind": "fixed", "value": 12}}
    `
  text = with_no_cover(peril("Gale", per_year: 0.0, size: fixed(10), delay_days: 10, more: [storm]))
  expect_refusal(text, `"perils[0].storm.claims": cap is below min`, "claims study.json 1")
}

test "a cap may equal a Pareto's min, or be below another curve's mean" with scenarios {
  text = `
    {"seed": 1, "years": 4, "insurer": {"opening_funds": 1000, "yearly_income": 730},
     "perils": [
       {"name": "Fire", "per_year": 2,
        "size": {"kind": "pareto", "min": 300, "shape": 1.6, "cap": 300},
        "delay_days": {"kind": "fixed", "value": 10}},
       {"name": "Theft", "per_year": 3,
        "size": {"kind": "lognormal", "mean": 200, "sd": 50, "cap": 40},
        "delay_days": {"kind": "exponential", "mean": 30, "cap": 5}}],
     "plans": [
       {"name": "Cover", "layers": [
         {"name": "First", "attachment": 100, "limit": 150, "premium": 60,
          "reinstatement_percents": [100], "recovery_days": 30}]}]}
    `
  expected = """
    year,plan,claims,kept,recovered,premium,reinstatements,lowest_funds,lowest_day,closing_funds,runs_short,layers_used_up
    1,Cover,680.00,380.00,300.00,60.00,60.00,942.00,1,1230.00,0,1
    2,Cover,680.00,380.00,300.00,60.00,60.00,874.00,262,1230.00,0,1
    3,Cover,680.00,380.00,300.00,60.00,60.00,926.00,333,1230.00,0,1
    4,Cover,600.00,300.00,300.00,60.00,60.00,726.00,43,1310.00,0,1

    """
  expect_output(text, "years study.json", expected)
}

test "a name that ends in a right-to-left mark is told that it has one" with scenarios {
  text = small_study.replace("Leak", `\u05e1\u05e2\u05e8\u05d4\u200f`)
  expect_refusal(text, `"perils[1].name": has an invisible or control character`)
}
