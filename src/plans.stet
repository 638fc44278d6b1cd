// A cover plan, and how it divides each loss between the insurer and its reinsurers.
import json { Json }
import ./calendar { day_of }
import ./index { IndexedPlan }
import ./layers { Cover, Hit, Layer, Usage }
import ./losses { Hours, Loss }
import ./money { Amount, Money, max_amount }
import ./names { Name, are_distinct }
import ./owed { fits_below, never_overlap, reaches, seen_by, slice_of }

pub data Plan { name: Name, layers: List<Layer>, hours_clause: Hours = 72 }
  where is_stacked(layers),
    "each layer must attach at or above the top of the one before it, among those of its kind (per claim or per loss) that share a peril",
    has_countable_cost(layers), "the layers' premiums are too large to count",
    are_distinct(layers, layer => layer.name), "two layers have the same name"

pub Plan is Json

fn is_stacked(layers: [Layer]) -> Bool {
  claim result == (never_overlap(layers, false) and never_overlap(layers, true))

  is_kind_stacked(layers, per_claim: false) and is_kind_stacked(layers, per_claim: true)
}

// This keeps the top so far for each peril, since there may be too many layers to try every pair.
fn is_kind_stacked(layers: [Layer], per_claim: Bool) -> Bool {
  claim result == never_overlap(layers, per_claim)

  var top_by_peril = Map<Name, Money>(), top_for_all: Money = 0, highest: Money = 0
  for at, layer in layers {
    invariant every j in 0..at {
      every i in 0..j {
        if layers[j].per_claim == per_claim { fits_below(layers[i], layers[j]) }
      }
    }

    // Each figure is at or above the top of every layer so far that it stands for,
    invariant every i in 0..at {
      if layers[i].per_claim == per_claim {
        layers[i].attachment + layers[i].limit <= highest
          and if layers[i].perils is some(names) {
            every name in names {
              layers[i].attachment + layers[i].limit <= (top_by_peril.get(name) else 0)
            }
          } else {
            layers[i].attachment + layers[i].limit <= top_for_all
          }
      }
    }

    // and is the top of one of them.
    invariant highest == 0 or any i in 0..at {
      layers[i].per_claim == per_claim and layers[i].attachment + layers[i].limit == highest
    }

    invariant top_for_all == 0 or any i in 0..at {
      layers[i].per_claim == per_claim
        and layers[i].perils is none
        and layers[i].attachment + layers[i].limit == top_for_all
    }

    invariant every name, top in top_by_peril {
      any i in 0..at {
        layers[i].per_claim == per_claim
          and layers[i].perils is some(names)
          and names.has(name)
          and layers[i].attachment + layers[i].limit == top
      }
    }

    if layer.per_claim != per_claim { continue }
    top = layer.attachment + layer.limit
    if layer.perils is some(names) {
      if layer.attachment < top_for_all { return false }
      if names.any(name => layer.attachment < (top_by_peril.get(name) else 0)) { return false }
      for name in names { top_by_peril[name] = top }
    } else {
      if layer.attachment < highest { return false }
      top_for_all = top
    }

    highest = max(highest, top)
  }

  true
}

fn has_countable_cost(layers: [Layer]) -> Bool {
  var total: Amount = 0
  for layer in layers {
    total = Amount.of(total + layer.highest_cost()) else return false
  }

  true
}

pub fn Plan.premium(self) -> Amount { @layers.sum(layer => layer.premium) }

pub fn Plan.has_per_claim_layers(self) -> Bool { @layers.any(layer => layer.per_claim) }

// Who pays for one loss. Each layer that has a slice of it is listed by its position in the plan,
// even if it pays nothing.
pub data Split { kept: Money, hits: List<(Size, Hit)> }

// A plan's layers partway through a year, in the plan's order.
pub type Tower { pub readonly indexed: read IndexedPlan, pub readonly covers: List<Cover> }
  claim @covers.size == @indexed.plan.layers.size
  claim every i, cover in @covers { identical(cover.layer, @indexed.plan.layers[i]) }

pub fn Tower.new(indexed: IndexedPlan) -> Tower {
  claim result.covers.size == indexed.plan.layers.size
  claim every i, cover in result.covers {
    identical(cover.layer, indexed.plan.layers[i]) and cover.usage == Usage {}
  }

  claim result.covers.sum(cover => cover.usage.paid) == 0

  Tower { indexed, covers: indexed.plan.layers.map(layer => Cover.new(layer)) }
}

pub fn Tower.divide(edit self, loss: Loss) -> Split {
  claim result.kept + result.hits.sum(((_, hit)) => hit.paid) == loss.amount

  // The insurer never makes money from a loss, as it would if two layers paid for the same part.
  claim result.kept >= 0

  // Each layer pays what it owes, and is used up by just that much. Those that the loss reaches are
  // listed once each, and the others are left as they were.
  claim @covers.size == (old @covers).size
  claim identical(@indexed, old @indexed) and lists_reached(result.hits, @indexed.plan.layers, loss)
  claim every entry in result.hits { took(old @covers[entry.0], loss, entry.1, @covers[entry.0]) }
  claim every i, cover in @covers {
    reaches(old @covers[i].layer, loss) or identical(cover, old @covers[i])
  }

  claim @covers.sum(cover => cover.usage.paid)
    == (old @covers).sum(cover => cover.usage.paid) + loss.amount - result.kept

  spec before = @covers
  spec layers = @indexed.plan.layers
  var split = Split { kept: loss.amount, hits: [] }
  reached = @indexed.reached_by(loss)
  spec found = reached.list()
  split.hits.reserve(reached.size())
  for i in 0..reached.size() {
    invariant split.hits.size == i and @covers.size == before.size
    invariant every k in 0..i {
      split.hits[k].0 == found[k]
        and took(before[found[k]], loss, split.hits[k].1, @covers[found[k]])
    }

    invariant every k in i..found.size { identical(@covers[found[k]], before[found[k]]) }

    at = reached.get(i)
    prove at == found[i]
    hit = @covers[at].absorb(loss.amount, day_of(loss.minute))
    prove took(before[at], loss, hit, @covers[at])
    split.kept -= hit.paid
    split.hits.push((at, hit))
  }

  prove lists_reached(split.hits, layers, loss)
  spec slices = layers.map(layer => slice_of(layer, seen_by(layer, loss, loss.amount.units)))
  prove every entry in split.hits { entry.1.paid.units <= (slices.get(entry.0) else 0) }
  prove split.hits.sum(((_, hit)) => hit.paid).units <= slices.sum() by {
    sum_over_hits(split.hits, slices)
  }

  prove slices.sum() <= loss.amount.units by {
    owed.slices_fit(@indexed.plan, layers.size, loss, loss.amount.units)
  }

  split
}

// Says that there's one hit for each layer that the loss reaches, and no other.
pub spec fn lists_reached(hits: [(Size, Hit)], layers: [Layer], loss: Loss) -> Bool {
  every entry in hits { entry.0 < layers.size and reaches(layers[entry.0], loss) }
    and every at, layer in layers {
      if reaches(layer, loss) {
        any entry in hits { entry.0 == at }
      }
    }
    and every j in 0..hits.size {
      every i in 0..j { hits[i].0 != hits[j].0 }
    }
}

// A figure that's 0 for each layer that a loss misses can be added up over just its hits.
pub proof fn sum_over_hits(hits: [(Size, Hit)], figures: [Int]) {
  require every entry in hits { entry.0 < figures.size }
  require every j in 0..hits.size {
    every i in 0..j { hits[i].0 != hits[j].0 }
  }

  require every at, figure in figures {
    figure == 0 or any entry in hits { entry.0 == at }
  }

  claim hits.sum(entry => figures.get(entry.0) else 0) == figures.sum()

  if hits.last() is some(last) {
    sum_over_hits(hits[..hits.size - 1], figures.with_item_at(last.0, 0))
  }
}

// Says that the layer deducted what it still could from its slice of the loss, used as much of the
// rest as it had cover for, and paid its share.
spec fn took(before: Cover, loss: Loss, hit: Hit, after: Cover) -> Bool {
  layer = before.layer
  cover_left = layer.limit.units * (1 + layer.reinstatement_percents.size) - before.usage.used.units
  slice =
    min(max(seen_by(layer, loss, loss.amount.units) - layer.attachment.units, 0), layer.limit.units)
  hit.deducted.units == min(slice, layer.yearly_deductible.units - before.usage.deducted.units)
    and hit.used.units == min(slice - hit.deducted.units, cover_left)
    and hit.paid.units == hit.used.units * layer.share_percent.units / 10_000
    and hit.is_last == (0 < hit.used.units == cover_left)
    and identical(after.layer, layer)
    and after.usage.deducted.units == before.usage.deducted.units + hit.deducted.units
    and after.usage.used.units == before.usage.used.units + hit.used.units
    and after.usage.paid.units == before.usage.paid.units + hit.paid.units
    and after.usage.used_up_on
      == if hit.is_last { some(loss.minute / 1440) } else { before.usage.used_up_on }
}
