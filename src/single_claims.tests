import ./samples { claims_at, storm, unrelated }

test "single claims go by their own minutes, with ties as they're listed" {
  sources = [storm("a", "a", claims_at([10, 30, 30])), unrelated("fire", claims_at([10, 20, 30]))]
  expect claims_above(sources, [0, 0]).map(single => "{single.name} {single.start}")
    == ["a 0", "fire 0", "fire 1", "a 1", "a 2", "fire 2"]
}

test "a claim is left out unless it's above its own source's floor" {
  sources = [storm("a", "a", claims_at([10, 30])), unrelated("fire", claims_at([20]))]
  expect claims_above(sources, [1, 0.99]).map(single => single.minute) == [20]
  expect claims_above(sources, [0.99, 1]).map(single => single.minute) == [10, 30]
}
