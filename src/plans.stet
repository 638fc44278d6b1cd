// A cover plan, and how it divides each loss between the insurer and its reinsurers.
import json { Json }
import ./layers { Cover, Hit, Layer }
import ./losses { Hours }
import ./money { Amount, Money, max_amount }
import ./names { Name, are_distinct }

pub data Plan { name: Name, layers: List<Layer>, hours_clause: Hours = 72 }
  where is_stacked(layers), "each layer must attach at or above the top of the one before it",
    has_countable_cost(layers), "the layers' premiums are too large to count",
    are_distinct(layers, layer => layer.name), "two layers have the same name"

pub Plan is Json

fn is_stacked(layers: [Layer]) -> Bool {
  every i in 1..layers.size {
    layers[i - 1].attachment + layers[i - 1].limit <= layers[i].attachment
  }
}

fn has_countable_cost(layers: [Layer]) -> Bool {
  var total: Amount = 0
  for layer in layers {
    total = Amount.of(total + layer.highest_cost()) else return false
  }

  true
}

pub fn Plan.premium(self) -> Amount { @layers.sum(layer => layer.premium) }

// Who pays for one loss. There's a hit for each layer of the plan, even if it's for nothing.
pub data Split { kept: Money, hits: List<Hit> }

// A plan's layers partway through a year, from the lowest to the highest.
pub type Tower { pub readonly covers: List<Cover> }
  claim every i in 1..@covers.size {
    @covers[i - 1].layer.attachment + @covers[i - 1].layer.limit <= @covers[i].layer.attachment
  }

pub fn Tower.new(plan: Plan) -> Tower {
  claim result.covers.size == plan.layers.size
  claim every i, cover in result.covers {
    cover.layer == plan.layers[i] and cover.deducted == 0 and cover.used == 0
  }

  claim result.covers.sum(cover => cover.paid) == 0

  Tower { covers: plan.layers.map(layer => Cover.new(layer)) }
}

pub fn Tower.divide(edit self, loss: Amount) -> Split {
  claim result.kept + result.hits.sum(hit => hit.paid) == loss

  // The insurer never makes money from a loss, as it would if two layers paid for the same part.
  claim result.kept >= 0

  // Each layer pays what it owes, and is used up by just that much.
  claim result.hits.size == @covers.size == (old @covers).size
  claim every i, hit in result.hits { took(old @covers[i], loss, hit, @covers[i]) }
  claim @covers.sum(cover => cover.paid)
    == (old @covers).sum(cover => cover.paid) + loss - result.kept

  spec before = @covers
  var split = Split { kept: loss, hits: [] }
  for i in 0..@covers.size {
    invariant split.hits.size == i and @covers.size == before.size
    invariant split.kept + split.hits.sum(hit => hit.paid) == loss

    // The layers so far have paid no more than the top of the last, which the next starts above.
    invariant if i > 0 {
      loss - split.kept <= before[i - 1].layer.attachment + before[i - 1].layer.limit
    }

    hit = @covers[i].absorb(loss)
    split.kept -= hit.paid
    split.hits.push(hit)
  }

  split
}

// Says that the layer deducted what it still could from its slice of the loss, used as much of the
// rest as it had cover for, and paid its share.
spec fn took(before: Cover, loss: Amount, hit: Hit, after: Cover) -> Bool {
  layer = before.layer
  cover_left = layer.limit.units * (1 + layer.reinstatement_percents.size) - before.used.units
  slice = min(max(loss.units - layer.attachment.units, 0), layer.limit.units)
  hit.deducted.units == min(slice, layer.yearly_deductible.units - before.deducted.units)
    and hit.used.units == min(slice - hit.deducted.units, cover_left)
    and hit.paid.units == hit.used.units * layer.share_percent.units / 10_000
    and after.layer == layer
    and after.deducted.units == before.deducted.units + hit.deducted.units
    and after.used.units == before.used.units + hit.used.units
    and after.paid.units == before.paid.units + hit.paid.units
}
