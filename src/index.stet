// Finds the layers that a loss reaches, without looking at the others.
import ./layers { Layer }
import ./losses { Loss }
import ./money { Amount, Money, max_amount }
import ./plans { Plan }
import ./years { Source }

// A plan that's ready to play. Making one reads every peril that its layers name, so a run makes it
// once, and not for each year.
pub type IndexedPlan { pub readonly plan: read Plan, per_claim: Stacks, per_loss: Stacks }

// The positions of a plan's layers of one kind. Those in a stack share a peril, so they're in order
// from the lowest up.
type Stacks { for_all: List<Size> = [], by_peril: Map<Text, List<Size>> = Map() }

pub fn IndexedPlan.new(plan: Plan) -> IndexedPlan {
  IndexedPlan {
    plan,
    per_claim: stacks_of(plan.layers, per_claim: true),
    per_loss: stacks_of(plan.layers, per_claim: false),
  }
}

fn stacks_of(layers: [Layer], per_claim: Bool) -> Stacks {
  var stacks = Stacks {}
  for at, layer in layers {
    if layer.per_claim != per_claim { continue }
    if layer.perils is some(names) {
      for name in names { stacks.by_peril.get_or_insert(name, []).push(at) }
    } else {
      stacks.for_all.push(at)
    }
  }

  stacks
}

// The positions of the layers that have a slice of a loss: those for every peril, and those that
// name the loss's. They're borrowed from the index, as a year may have millions of losses.
pub data Reached { for_all: [Size], named: [Size] }

pub fn Reached.size(self) -> Size { @for_all.size + @named.size }

pub fn Reached.get(self, i: Size) -> Size {
  if i < @for_all.size { @for_all[i] } else { @named[i - @for_all.size] }
}

pub fn IndexedPlan.reached_by(self, loss: Loss) -> Reached {
  from self

  stacks = if loss.per_claim { @per_claim } else { @per_loss }
  named: [Size] = if stacks.by_peril.get(loss.peril) is some(stack) { stack } else { [] }
  Reached {
    for_all: attached_below(loss.amount, stacks.for_all, @plan.layers),
    named: attached_below(loss.amount, named, @plan.layers),
  }
}

fn attached_below(amount: Amount, stack: [Size], layers: [Layer]) -> [Size] {
  from stack

  stack[..stack.find_where(at => layers[at].attachment >= amount) else stack.size]
}

// Returns, for each source, the most that one of its losses can be without reaching a layer of this
// kind. That saves looking up the peril again for each of its claims.
pub fn IndexedPlan.floors(self, sources: [Source], per_claim: Bool) -> List<Money> {
  stacks = if per_claim { @per_claim } else { @per_loss }
  for_all = lowest_attachment(stacks.for_all, @plan.layers)
  sources.map(source => {
    named = stacks.by_peril.get(source.peril) else return for_all
    min(for_all, lowest_attachment(named, @plan.layers))
  })
}

fn lowest_attachment(stack: [Size], layers: [Layer]) -> Amount {
  if stack.first() is some(at) { layers[at].attachment } else { max_amount }
}
