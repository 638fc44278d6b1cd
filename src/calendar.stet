// The simulated year, which always has 365 days. Days and minutes count from its start.
import json { Json }

pub const days_in_year = 365
pub const minutes_in_hour = 60
pub const minutes_in_day = 24 * minutes_in_hour

// This is far beyond any real delay, and keeps the sum of a few of them in range.
pub const max_days = 1_000_000_000

pub type Days = Int where 0 <= it <= max_days
pub type Day = Size
pub type Minute = Size
pub type DayOfYear = Int where 0 <= it < days_in_year

pub table Month | label: Str | days: Int {
  january       | "Jan"      | 31
  february      | "Feb"      | 28
  march         | "Mar"      | 31
  april         | "Apr"      | 30
  may           | "May"      | 31
  june          | "Jun"      | 30
  july          | "Jul"      | 31
  august        | "Aug"      | 31
  september     | "Sep"      | 30
  october       | "Oct"      | 31
  november      | "Nov"      | 30
  december      | "Dec"      | 31
}

pub fn Month.first_day(self) -> DayOfYear { Month.all[..Int(self)].sum(month => month.days) }

pub fn Month.of(day: DayOfYear) -> Month {
  Month.all.last_where(month => month.first_day() <= day) else panic("January starts on day 0")
}

// A date that comes every year, written as "14 Sep".
pub data Date { day: DayOfYear }

pub Date is Shown {
  fn text(self) -> Text {
    month = Month.of(@day)
    "{@day - month.first_day() + 1} {month.label}"
  }
}

pub Date is FromText {
  misfit = "must be a date such as 14 Sep, in a year of 365 days"

  fn read(text: Str) -> Date? {
    (digits, some(label)) = text.cut(' ') else return none
    month = try Month.all.first_where(month => month.label == label)
    number = try digits.parse_digits(10)
    if not (1 <= number <= month.days) { return none }
    Date { day: month.first_day() + Int(number) - 1 }
  }
}

// Returns "14 Sep", or "3 Feb +1y" for a day in the following year.
pub fn day_text(day: Day) -> Text {
  date = Date { day: day % days_in_year }
  if day < days_in_year { "{date}" } else { "{date} +{day / days_in_year}y" }
}

pub fn day_of(minute: Minute) -> Day { minute / minutes_in_day }

// Returns the time of day, such as "07:05".
pub fn time_text(minute: Minute) -> Text {
  hour = minute % minutes_in_day / minutes_in_hour
  "{hour.zero_pad(2)}:{(minute % minutes_in_hour).zero_pad(2)}"
}

// Both ends are included. A season from 1 Oct to 31 Mar is the two ends of the same year.
pub data Season { from: Date, to: Date }

pub Season is Json

pub const whole_year = Season { from: Date { day: 0 }, to: Date { day: days_in_year - 1 } }

pub fn Season.minutes(self) -> Int {
  ((@to.day - @from.day).floor_mod(days_in_year) + 1) * minutes_in_day
}

// Returns the minute of the year that's this far into the season.
pub fn Season.minute(self, offset: Size) -> Minute {
  (@from.day * minutes_in_day + offset) % (days_in_year * minutes_in_day)
}
