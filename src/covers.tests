import ./calendar { days_in_year, max_days }
import ./money { max_amount }
import ./samples { fifty_over_ten }

fn payments(layer: Layer, losses: [Amount]) -> List<Amount> {
  var cover = Cover.new(layer), paid = List<Amount>()
  for loss in losses { paid.push(cover.absorb(loss, day: 0).paid) }
  paid
}

test "a layer pays only its slice" {
  expect payments(fifty_over_ten, [0, 10, 10.01]) == [0, 0, 0.01]
  expect payments(fifty_over_ten, [60]) == [50]
  expect payments(fifty_over_ten, [max_amount]) == [50]
}

test "without reinstatements, the limit has to last the year" {
  expect payments(fifty_over_ten, [40, 40, 40]) == [30, 20, 0]
}

test "a reinstatement restores one limit, a part at a time" {
  layer = Layer { ..fifty_over_ten, reinstatement_percents: [100] }
  expect payments(layer, [500, 500, 500]) == [50, 50, 0]
  expect payments(layer, [30, 30, 30, 500, 500]) == [20, 20, 20, 40, 0]
}

test "a layer is used up on the day of the loss that takes the last of its cover" {
  var cover = Cover.new(fifty_over_ten)
  expect not cover.absorb(59.99, day: 3).is_last and cover.usage.used_up_on is none
  expect cover.absorb(10.01, day: 5).is_last and cover.usage.used_up_on == 5
  expect not cover.absorb(60, day: 8).is_last and cover.usage.used_up_on == 5
}

test "a layer may be used up on the last day of the longest storm" {
  var cover = Cover.new(fifty_over_ten)
  last_day = days_in_year + max_days
  expect cover.absorb(60, last_day).is_last and cover.usage.used_up_on == last_day
}

test "a share is rounded down, and uses up the whole slice" {
  layer = Layer { ..fifty_over_ten, share_percent: 50 }
  expect payments(layer, [10.03, 500, 500]) == [0.01, 24.98, 0]
}

const after_120 = Layer {
  name: "run",
  attachment: 50,
  limit: 100,
  premium: 8,
  yearly_deductible: 120,
}

test "a slice is cut to the limit before it's deducted, and what's deducted uses no cover" {
  expect payments(after_120, [400, 110, 90, 400, 400]) == [0, 40, 40, 20, 0]
}

test "a slice counts toward the deductible in full, whatever the share" {
  expect payments(Layer { ..after_120, share_percent: 50 }, [400, 110, 90]) == [0, 20, 20]
}

test "a layer pays from the first cent after its deductible" {
  expect payments(after_120, [150, 70, 50.01]) == [0, 0, 0.01]
}
