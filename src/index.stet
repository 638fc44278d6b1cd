// Finds the layers that a loss reaches, without looking at the others.
import ./layers { Layer }
import ./losses { Loss }
import ./money { Amount, Money, max_amount }
import ./owed { never_overlap, reaches }
import ./plans { Plan }
import ./years { Source }

// A plan that's ready to play. Making one reads every peril that its layers name, so a run makes it
// once, and not for each year.
pub type IndexedPlan { pub readonly plan: read Plan, per_claim: Stacks, per_loss: Stacks }
  claim lists_just(@per_claim, @plan.layers, true) and lists_just(@per_loss, @plan.layers, false)

// The positions of a plan's layers of one kind. Those in a stack share a peril, so they're in order
// from the lowest up. The key isn't a Name, which would be checked again at each lookup.
type Stacks { for_all: List<Size> = [], by_peril: Map<Text, List<Size>> = Map() }

spec fn is_rising(stack: [Size]) -> Bool {
  every j in 0..stack.size {
    every i in 0..j { stack[i] < stack[j] }
  }
}

// Says that the stack has, in order, just the layers of this kind that cover every peril.
spec fn is_stack_for_all(stack: [Size], layers: [Layer], per_claim: Bool) -> Bool {
  is_rising(stack)
    and every at in stack {
      at < layers.size and layers[at].per_claim == per_claim and layers[at].perils is none
    }
    and every at, layer in layers {
      if layer.per_claim == per_claim and layer.perils is none { stack.has(at) }
    }
}

spec fn names_peril(layer: Layer, peril: Str, per_claim: Bool) -> Bool {
  layer.per_claim == per_claim and layer.perils is some(names) and names.has(peril)
}

// Says that the stacks have, in order, every layer of this kind under each of its perils, and no
// others.
spec fn lists_just(stacks: Stacks, layers: [Layer], per_claim: Bool) -> Bool {
  is_stack_for_all(stacks.for_all, layers, per_claim)
    and every peril, stack in stacks.by_peril {
      is_rising(stack) and every at in stack {
        at < layers.size and names_peril(layers[at], peril, per_claim)
      }
    }
    and every at, layer in layers {
      if layer.per_claim == per_claim and layer.perils is some(names) {
        every name in names { stacks.by_peril.get(name) is some(stack) and stack.has(at) }
      }
    }
}

fn Stacks.naming(self, peril: Str) -> [Size] {
  from self

  if @by_peril.get(peril) is some(stack) { stack } else { [] }
}

// A plan's layers don't overlap, so a stack that's in the plan's order is in order of attachment.
proof fn stacks_climb(stacks: Stacks, plan: Plan, per_claim: Bool, peril: Str) {
  require lists_just(stacks, plan.layers, per_claim)
  claim climbs(stacks.for_all, plan.layers) and climbs(stacks.naming(peril), plan.layers)
  claim is_rising(stacks.naming(peril))
  claim every at in stacks.naming(peril) { names_peril(plan.layers[at], peril, per_claim) }
  claim every at, layer in plan.layers {
    if names_peril(layer, peril, per_claim) { stacks.naming(peril).has(at) }
  }

  prove never_overlap(plan.layers, per_claim)
}

pub fn IndexedPlan.new(plan: Plan) -> IndexedPlan {
  claim identical(result.plan, plan)

  IndexedPlan {
    plan,
    per_claim: stacks_of(plan.layers, per_claim: true),
    per_loss: stacks_of(plan.layers, per_claim: false),
  }
}

fn stacks_of(layers: [Layer], per_claim: Bool) -> Stacks {
  claim lists_just(result, layers, per_claim)

  var stacks = Stacks {}
  for at, layer in layers {
    invariant lists_just(stacks, layers[..at], per_claim)

    if layer.per_claim != per_claim { continue }
    if layer.perils is some(names) {
      spec before = stacks
      for name in names {
        invariant stacks.for_all == before.for_all
        invariant every peril: Text {
          if names.has(peril) and not _rest.has(peril) {
            stacks.by_peril.get(peril) is some(stack)
              and stack == (before.by_peril.get(peril) else []) + [at]
          } else {
            stacks.by_peril.get(peril) == before.by_peril.get(peril)
          }
        }

        stacks.by_peril.get_or_insert(name, []).push(at)
      }
    } else {
      stacks.for_all.push(at)
    }
  }

  stacks
}

// The positions of the layers that have a slice of a loss: those for every peril, and those that
// name the loss's. They're borrowed from the index, as a year may have millions of losses.
pub data Reached { for_all: [Size], named: [Size] }

pub spec fn Reached.list(self) -> [Size] { @for_all + @named }

pub fn Reached.size(self) -> Size { @for_all.size + @named.size }

pub fn Reached.get(self, i: Size) -> Size {
  if i < @for_all.size { @for_all[i] } else { @named[i - @for_all.size] }
}

pub fn IndexedPlan.reached_by(self, loss: Loss) -> Reached {
  from self

  // Every layer that has a slice of the loss is found, once, and no other is.
  spec found = result.list()
  claim every at in found { at < @plan.layers.size and reaches(@plan.layers[at], loss) }
  claim every at, layer in @plan.layers {
    if reaches(layer, loss) { found.has(at) }
  }

  claim every j in 0..found.size {
    every i in 0..j { found[i] != found[j] }
  }

  stacks = if loss.per_claim { @per_claim } else { @per_loss }
  named = stacks.naming(loss.peril)
  proof stacks_climb(stacks, @plan, loss.per_claim, loss.peril)
  Reached {
    for_all: attached_below(loss.amount, stacks.for_all, @plan.layers),
    named: attached_below(loss.amount, named, @plan.layers),
  }
}

spec fn climbs(stack: [Size], layers: [Layer]) -> Bool {
  every at in stack { at < layers.size } and every j in 0..stack.size {
    every i in 0..j { layers[stack[i]].attachment <= layers[stack[j]].attachment }
  }
}

fn attached_below(amount: Amount, stack: [Size], layers: [Layer]) -> [Size] {
  from stack
  proved require climbs(stack, layers)
  claim result.size <= stack.size and result == stack[..result.size]
  claim every i, at in stack { (i < result.size) == (layers[at].attachment < amount) }

  stack[..stack.find_where(at => layers[at].attachment >= amount) else stack.size]
}

// Returns, for each source, the most that one of its losses can be without reaching a layer of this
// kind. That saves looking up the peril again for each of its claims.
pub fn IndexedPlan.floors(self, sources: [Source], per_claim: Bool) -> List<Money> {
  claim result.size == sources.size
  claim every i, source in sources { is_floor(result[i], @plan.layers, source.peril, per_claim) }

  sources.map(source => @floor(source.peril, per_claim))
}

pub spec fn is_floor(floor: Money, layers: [Layer], peril: Str, per_claim: Bool) -> Bool {
  every layer in layers {
    if layer.per_claim == per_claim
        and (layer.perils is none or names_peril(layer, peril, per_claim)) {
      floor <= layer.attachment
    }
  }
}

fn IndexedPlan.floor(self, peril: Str, per_claim: Bool) -> Money {
  claim is_floor(result, @plan.layers, peril, per_claim)

  stacks = if per_claim { @per_claim } else { @per_loss }
  proof stacks_climb(stacks, @plan, per_claim, peril)
  min(
    lowest_attachment(stacks.for_all, @plan.layers),
    lowest_attachment(stacks.naming(peril), @plan.layers),
  )
}

fn lowest_attachment(stack: [Size], layers: [Layer]) -> Amount {
  proved require climbs(stack, layers)
  claim every at in stack { result <= layers[at].attachment }

  if stack.first() is some(at) { layers[at].attachment } else { max_amount }
}
