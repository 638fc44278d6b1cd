test "days are named by their dates" {
  expect day_text(0) == "1 Jan"
  expect day_text(58) == "28 Feb"
  expect day_text(59) == "1 Mar"
  expect day_text(364) == "31 Dec"
  expect day_text(365) == "1 Jan +1y"
  expect day_text(3 * 365 + 31) == "1 Feb +3y"
}

test "every date reads back" {
  for day in 0..days_in_year { expect Date.read(day_text(day)) == Date { day } }
}

test "a date that isn't in the year is refused" {
  expect Date.read(each("", "Jan", "0 Jan", "29 Feb", "31 Apr", "1 January", "-1 Jan")) is none
}

test "a season may wrap around the new year" {
  winter = json.decode<Season>(`{"from": "31 Dec", "to": "2 Jan"}`)
  expect winter.minutes() == 3 * 1440
  expect day_of(winter.minute(1439)) == 364
  expect winter.minute(1440) == 0
  expect day_of(winter.minute(winter.minutes() - 1)) == 1
  expect whole_year.minutes() == 365 * 1440
}
