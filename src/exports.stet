// The figures behind the reports, as CSV and to the cent.
import csv
import ./calendar { day_of, time_text }
import ./play { Outcome }
import ./study { Study }
import ./years { Source, YearNumber }

// The writer for people would quote just the rows that have negative funds, and a tool such as awk
// would then misread the worst years. The only text here is the names in the user's own study.
fn writer() -> csv.Writer { csv.Writer.for_programs(',', line_ending: :lf) }

pub const years_header = "year,plan,claims,kept,recovered,premium,reinstatements,"
  + "lowest_funds,lowest_day,closing_funds,runs_short,layers_used_up\n"

// Returns a row for each plan. Days count from 1 here, so that 1 January is day 1.
pub fn year_rows(study: Study, year: YearNumber, outcomes: [Outcome]) -> Text {
  var out = writer()
  for i, outcome in outcomes {
    lowest = outcome.course.lowest
    cells: List<Text> = [
      "{year}",
      study.plans[i].name,
      "{outcome.claims()}",
      "{outcome.kept}",
      "{outcome.recovered}",
      "{outcome.premium}",
      "{outcome.reinstatements}",
      "{lowest.funds}",
      "{lowest.day + 1}",
      "{outcome.course.closing}",
      if study.insurer.is_short(lowest.funds) { "1" } else { "0" },
      "{outcome.usage.count(taken => taken.used_up_on is not none)}",
    ]

    out.write_row(cells)
  }

  out.take_text()
}

// Passes on a header, and then each claim of the year, storm by storm and peril by peril.
pub fn write_claims<E>(sources: [Source], add: fn([u8]) fails E) {
  add("source,kind,day,time,amount,paid_day\n")
  var out = writer()
  for source in sources {
    for item in source.claims {
      cells: List<Text> = [
        source.name,
        source.kind.name,
        "{day_of(item.minute) + 1}",
        time_text(item.minute),
        "{item.amount}",
        "{item.paid_on + 1}",
      ]

      out.write_row(cells)
      add(out.take_text())
    }
  }
}
