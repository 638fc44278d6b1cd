// Writes the JSON of studies that differ in only a few figures, or that repeat a part many times.
// It doesn't use the program's own types, so the names and defaults of their fields are tested too.
// `more` is any further fields, as in `"per_claim": true`.
import json
import /src/money { Money }

pub fn study_of(
  seed: Int? = none,
  years: Int? = none,
  insurer: Str,
  perils: [Text],
  plans: [Text],
) -> Text {
  var fields: List<Text> = [field("insurer", insurer), list("perils", perils), list("plans", plans)]
  if seed is some(number) { fields.push(field("seed", number)) }
  if years is some(count) { fields.push(field("years", count)) }
  object(fields)
}

pub fn insurer(opening_funds: Money, yearly_income: Money, more: [Text] = []) -> Text {
  object([field("opening_funds", opening_funds), field("yearly_income", yearly_income)] + more)
}

pub fn peril(name: Str, per_year: F64, size: Str, delay_days: Int, more: [Text] = []) -> Text {
  delay = field("delay_days", fixed(delay_days))
  named(name, [field("per_year", per_year), field("size", size), delay] + more)
}

pub fn fixed(value: Int) -> Text { object([`"kind": "fixed"`, field("value", value)]) }

pub fn uniform(low: Int, high: Int) -> Text {
  object([`"kind": "uniform"`, field("min", low), field("max", high)])
}

// A peril's field, for a season of one day.
pub fn only_on(date: Str) -> Text {
  field("season", object([field("from", quoted(date)), field("to", quoted(date))]))
}

pub fn plan(name: Str, layers: [Text], more: [Text] = []) -> Text {
  named(name, [list("layers", layers)] + more)
}

pub fn layer(name: Str, terms: [Text]) -> Text { named(name, terms) }

pub fn deadline(days: Int) -> Text { field("settle_within_days", days) }

pub fn covering(perils: [Text]) -> Text { list("perils", perils.map(name => quoted(name))) }

fn named(name: Str, fields: [Text]) -> Text { object([field("name", quoted(name))] + fields) }

fn object(fields: [Text]) -> Text { "\{{fields.join(", ")}}" }

fn list(name: Str, items: [Text]) -> Text { field(name, "[{items.join(", ")}]") }

pub fn field<T: Shown>(name: Str, value: T) -> Text { "{quoted(name)}: {value}" }

fn quoted(text: Str) -> Text { json.encode(Text(text)) }
