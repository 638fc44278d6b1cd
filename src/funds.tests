fn flows_of(pairs: [(Day, Money)]) -> List<Flow> {
  pairs.map(((day, amount)) => Flow { day, amount })
}

test "the low point is found whatever order the flows come in" {
  var seen = List<Money>()
  course = step(100, flows_of([(9, 70), (5, -130), (2, 10)]), balance => seen.push(balance.funds))
  expect course.lowest == Balance { day: 5, funds: -20 }
  expect course.closing == 50
  expect seen == [110, -20, 50]
}

test "money that leaves and comes back on one day makes no dip" {
  expect step(100, flows_of([(3, -500), (3, 499)]), _ => {}).lowest == Balance { day: 3, funds: 99 }
}

test "of two equal lows, the first is reported" {
  expect step(0, flows_of([(1, -5), (2, 5), (3, -5)]), _ => {}).lowest.day == 1
}

test "funds that never fall are lowest when they open" {
  expect step(7, [], _ => {})
    == Course { lowest: Balance { day: 0, funds: 7 }, lowest_in_year: 7, closing: 7 }
  expect step(7, flows_of([(0, 1), (4, 1)]), _ => {}).lowest == Balance { day: 0, funds: 7 }
}

test "the low within the year counts the opening funds and 31 December, and nothing later" {
  expect step(7, flows_of([(0, 1), (365, -20)]), _ => {}).lowest_in_year == 7
  expect step(7, flows_of([(364, -1), (365, -20)]), _ => {}).lowest_in_year == 6
  expect step(7, flows_of([(5, -3), (6, 9), (729, -20)]), _ => {}).lowest_in_year == 4
}
