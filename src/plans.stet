// A cover plan, and the rules for a valid one.
import json { Json }
import ./layers { Layer }
import ./losses { Hours }
import ./money { Amount, Money }
import ./names { Name, are_distinct }
import ./owed { fits_below, never_overlap }

pub data Plan { name: Name, layers: List<Layer>, hours_clause: Hours = 72 }
  where is_stacked(layers),
    "each layer must attach at or above the top of the one before it, among those of its kind (per claim or per loss) that share a peril",
    has_countable_cost(layers), "the layers' premiums are too large to count",
    are_distinct(layers, layer => layer.name), "two layers have the same name"

pub Plan is Json

fn is_stacked(layers: [Layer]) -> Bool {
  claim result == (never_overlap(layers, false) and never_overlap(layers, true))

  is_kind_stacked(layers, per_claim: false) and is_kind_stacked(layers, per_claim: true)
}

// This keeps the top so far for each peril, since there may be too many layers to try every pair.
fn is_kind_stacked(layers: [Layer], per_claim: Bool) -> Bool {
  claim result == never_overlap(layers, per_claim)

  var top_by_peril = Map<Name, Money>(), top_for_all: Money = 0, highest: Money = 0
  for at, layer in layers {
    invariant every j in 0..at {
      every i in 0..j {
        if layers[j].per_claim == per_claim { fits_below(layers[i], layers[j]) }
      }
    }

    // Each figure is at or above the top of every layer so far that it stands for,
    invariant every i in 0..at {
      if layers[i].per_claim == per_claim {
        layers[i].attachment + layers[i].limit <= highest
          and if layers[i].perils is some(names) {
            every name in names {
              layers[i].attachment + layers[i].limit <= (top_by_peril.get(name) else 0)
            }
          } else {
            layers[i].attachment + layers[i].limit <= top_for_all
          }
      }
    }

    // and is the top of one of them.
    invariant highest == 0 or any i in 0..at {
      layers[i].per_claim == per_claim and layers[i].attachment + layers[i].limit == highest
    }

    invariant top_for_all == 0 or any i in 0..at {
      layers[i].per_claim == per_claim
        and layers[i].perils is none
        and layers[i].attachment + layers[i].limit == top_for_all
    }

    invariant every name, top in top_by_peril {
      any i in 0..at {
        layers[i].per_claim == per_claim
          and layers[i].perils is some(names)
          and names.has(name)
          and layers[i].attachment + layers[i].limit == top
      }
    }

    if layer.per_claim != per_claim { continue }
    top = layer.attachment + layer.limit
    if layer.perils is some(names) {
      if layer.attachment < top_for_all { return false }
      if names.any(name => layer.attachment < (top_by_peril.get(name) else 0)) { return false }
      for name in names { top_by_peril[name] = top }
    } else {
      if layer.attachment < highest { return false }
      top_for_all = top
    }

    highest = max(highest, top)
  }

  true
}

fn has_countable_cost(layers: [Layer]) -> Bool {
  var total: Amount = 0
  for layer in layers {
    total = Amount.of(total + layer.highest_cost()) else return false
  }

  true
}

pub fn Plan.premium(self) -> Amount { @layers.sum(layer => layer.premium) }

pub fn Plan.has_per_claim_layers(self) -> Bool { @layers.any(layer => layer.per_claim) }
