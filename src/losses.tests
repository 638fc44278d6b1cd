import ./samples { claims_at, storm, unrelated }

fn described(sources: [Source], hours: Hours) -> List<Text> {
  in_date_order(sources, hours).map(loss => "{loss.name} at {loss.minute}: {loss.amount}")
}

test "a storm is one loss until its hours have passed" {
  storm = storm("a", "a", claims_at([10, 11, 69, 70, 129, 500]))
  expect described([storm], 1) == ["a at 10: 3.00", "a at 70: 2.00", "a at 500: 1.00"]
  expect described([storm], 72) == ["a at 10: 6.00"]
}

test "storms that overlap don't share claims, or take in unrelated ones" {
  sources = [
    storm("a", "a", claims_at([20, 40])),
    storm("b", "b", claims_at([10, 30])),
    unrelated("fire", claims_at([20, 20])),
  ]
  expect described(sources, 72)
    == ["b at 10: 2.00", "a at 20: 2.00", "fire at 20: 1.00", "fire at 20: 1.00"]
}

test "a year with no claims has no losses" {
  expect described([unrelated("fire", claims_at([]))], 72).is_empty()
}
