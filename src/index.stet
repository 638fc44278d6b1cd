// Finds the layers that a loss reaches, without looking at the others.
import ./layers { Layer }
import ./losses { Loss }
import ./money { Amount, Money, max_amount }
import ./names { Name }
import ./plans { Plan }
import ./years { Source }

// A plan that's ready to play. Making one reads every peril that its layers name, so a run makes it
// once, and not for each year.
pub type IndexedPlan { pub readonly plan: read Plan, per_claim: Stacks, per_loss: Stacks }

// The positions of a plan's layers of one kind. Those in a stack share a peril, so they're in order
// from the lowest up.
type Stacks { for_all: List<Size> = [], by_peril: Map<Name, List<Size>> = Map() }

pub fn IndexedPlan.new(plan: Plan) -> IndexedPlan {
  IndexedPlan {
    plan,
    per_claim: stacks_of(plan.layers, per_claim: true),
    per_loss: stacks_of(plan.layers, per_claim: false),
  }
}

fn stacks_of(layers: [Layer], per_claim: Bool) -> Stacks {
  var stacks = Stacks {}
  for at, layer in layers {
    if layer.per_claim != per_claim { continue }
    if layer.perils is some(names) {
      for name in names { stacks.by_peril.get_or_insert(name, []).push(at) }
    } else {
      stacks.for_all.push(at)
    }
  }

  stacks
}

// Returns the positions of the layers that have a slice of the loss, in the plan's order.
pub fn IndexedPlan.reached_by(self, loss: Loss) -> List<Size> {
  stacks = if loss.per_claim { @per_claim } else { @per_loss }
  var reached = copy attached_below(loss.amount, stacks.for_all, @plan.layers)
  if stacks.by_peril.get(loss.peril) is some(named) {
    reached.extend(attached_below(loss.amount, named, @plan.layers))
    reached.sort()
  }

  reached
}

fn attached_below(amount: Amount, stack: [Size], layers: [Layer]) -> [Size] {
  from stack

  stack[..stack.partition_point(at => layers[at].attachment < amount)]
}

// Returns, for each source, the most that one of its losses can be without reaching a layer of this
// kind. That saves looking up the peril again for each of its claims.
pub fn IndexedPlan.floors(self, sources: [Source], per_claim: Bool) -> List<Money> {
  stacks = if per_claim { @per_claim } else { @per_loss }
  for_all = lowest_attachment(stacks.for_all, @plan.layers)
  sources.map(source => {
    named = stacks.by_peril.get(source.peril) else return for_all
    min(for_all, lowest_attachment(named, @plan.layers))
  })
}

fn lowest_attachment(stack: [Size], layers: [Layer]) -> Amount {
  if stack.first() is some(at) { layers[at].attachment } else { max_amount }
}
