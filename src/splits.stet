// Divides one loss between the insurer and a plan's layers.
import ./calendar { day_of }
import ./covers { Cover, Hit }
import ./index { IndexedPlan }
import ./layers { Layer }
import ./losses { Loss }
import ./money { Money }
import ./owed { reaches, seen_by, slice_of }

// Who pays for one loss. Each layer that has a slice of it is listed, even if it pays nothing.
pub data Split { kept: Money, hits: List<LayerHit> }

pub data LayerHit {
  at: Size,  // Where the layer is among the plan's.
  hit: Hit,
}

// `covers` has each of the plan's layers, in order, as the earlier losses left it.
pub fn divide(loss: Loss, indexed: IndexedPlan, edit covers: List<Cover>) -> Split {
  proved require covers.size == indexed.plan.layers.size
  proved require every i, cover in covers { identical(cover.layer, indexed.plan.layers[i]) }
  claim result.kept + result.hits.sum(entry => entry.hit.paid) == loss.amount

  // The insurer never makes money from a loss, as it would if two layers paid for the same part.
  claim result.kept >= 0

  // Each layer pays what it owes, and is used up by just that much. Those that the loss reaches are
  // listed once each, and the others are left as they were.
  claim covers.size == (old covers).size
  claim lists_reached(result.hits, indexed.plan.layers, loss)
  claim every entry in result.hits {
    took(old covers[entry.at], loss, entry.hit, covers[entry.at])
  }

  claim every i, cover in covers {
    reaches(old covers[i].layer, loss) or identical(cover, old covers[i])
  }

  claim covers.sum(cover => cover.usage.paid)
    == (old covers).sum(cover => cover.usage.paid) + loss.amount - result.kept

  spec before = covers
  spec layers = indexed.plan.layers
  var split = Split { kept: loss.amount, hits: [] }
  reached = indexed.reached_by(loss)
  spec found = reached.list()
  split.hits.reserve(reached.size())
  for i in 0..reached.size() {
    invariant split.hits.size == i and covers.size == before.size
    invariant every k in 0..i {
      split.hits[k].at == found[k]
        and took(before[found[k]], loss, split.hits[k].hit, covers[found[k]])
    }

    invariant every k in i..found.size { identical(covers[found[k]], before[found[k]]) }

    at = reached.get(i)
    prove at == found[i]
    hit = covers[at].absorb(loss.amount, day_of(loss.minute))
    prove took(before[at], loss, hit, covers[at])
    split.kept -= hit.paid
    split.hits.push(LayerHit { at, hit })
  }

  prove lists_reached(split.hits, layers, loss)
  spec slices = layers.map(layer => slice_of(layer, seen_by(layer, loss, loss.amount.units)))
  prove every entry in split.hits { entry.hit.paid.units <= (slices.get(entry.at) else 0) }
  prove split.hits.sum(entry => entry.hit.paid).units <= slices.sum() by {
    sum_over_hits(split.hits, slices)
  }

  prove slices.sum() <= loss.amount.units by {
    owed.slices_fit(indexed.plan, layers.size, loss, loss.amount.units)
  }

  split
}

// Says that there's one hit for each layer that the loss reaches, and no other.
pub spec fn lists_reached(hits: [LayerHit], layers: [Layer], loss: Loss) -> Bool {
  every entry in hits { entry.at < layers.size and reaches(layers[entry.at], loss) }
    and every at, layer in layers {
      if reaches(layer, loss) {
        any entry in hits { entry.at == at }
      }
    }
    and every j in 0..hits.size {
      every i in 0..j { hits[i].at != hits[j].at }
    }
}

// A figure that's 0 for each layer that a loss misses can be added up over just its hits.
pub proof fn sum_over_hits(hits: [LayerHit], figures: [Int]) {
  require every entry in hits { entry.at < figures.size }
  require every j in 0..hits.size {
    every i in 0..j { hits[i].at != hits[j].at }
  }

  require every at, figure in figures {
    figure == 0 or any entry in hits { entry.at == at }
  }

  claim hits.sum(entry => figures.get(entry.at) else 0) == figures.sum()

  if hits.last() is some(last) {
    sum_over_hits(hits[..hits.size - 1], figures.with_item_at(last.at, 0))
  }
}

// Says that the layer deducted what it still could from its slice of the loss, used as much of the
// rest as it had cover for, and paid its share.
spec fn took(before: Cover, loss: Loss, hit: Hit, after: Cover) -> Bool {
  layer = before.layer
  cover_left = layer.limit.units * (1 + layer.reinstatement_percents.size) - before.usage.used.units
  slice =
    min(max(seen_by(layer, loss, loss.amount.units) - layer.attachment.units, 0), layer.limit.units)
  hit.deducted.units == min(slice, layer.yearly_deductible.units - before.usage.deducted.units)
    and hit.used.units == min(slice - hit.deducted.units, cover_left)
    and hit.paid.units == hit.used.units * layer.share_percent.units / 10_000
    and hit.is_last == (0 < hit.used.units == cover_left)
    and identical(after.layer, layer)
    and after.usage.deducted.units == before.usage.deducted.units + hit.deducted.units
    and after.usage.used.units == before.usage.used.units + hit.used.units
    and after.usage.paid.units == before.usage.paid.units + hit.paid.units
    and after.usage.used_up_on
      == if hit.is_last { some(loss.minute / 1440) } else { before.usage.used_up_on }
}
