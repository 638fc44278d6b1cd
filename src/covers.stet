// How a year's losses use up one layer.
import ./calendar { Day }
import ./layers { Layer }
import ./money { Amount }

// What one loss took from a layer.
pub data Hit {
  deducted: Amount,  // This much of its slice went to the yearly deductible.
  used: Amount,      // This is the cover that it used, before the reinsurer's share is taken.
  paid: Amount,
  is_last: Bool,  // It took the last of the year's cover.
}

// The day of a loss, which is at most `max_days` after the year. A run holds a Usage for each layer
// in each of many years, and a whole Day there made a plan of 2,000 layers 15% slower.
pub type LossDay = u32

// What the year's losses have taken from a layer.
pub data Usage {
  deducted: Amount = 0,
  used: Amount = 0,
  paid: Amount = 0,
  used_up_on: LossDay? = none,  // The date of the loss that took the last of its cover.
}

// A layer partway through a year. It borrows the terms, which may be long and are the same each
// year.
pub type Cover { pub readonly layer: read Layer, pub readonly usage: Usage }
  // A layer pays nothing until its deductible is met.
  claim @usage.deducted <= @layer.yearly_deductible
  claim if @usage.deducted < @layer.yearly_deductible { @usage.used == 0 }

  // In a year, a layer pays no more than its limit, and that again for each reinstatement.
  claim @usage.paid <= @usage.used
  claim @usage.used.units <= @layer.limit.units * (1 + @layer.reinstatement_percents.size)

pub fn Cover.new(layer: Layer) -> Cover {
  claim identical(result.layer, layer) and result.usage == Usage {}

  Cover { layer, usage: Usage {} }
}

// The most that the next loss can use.
pub fn Cover.available(self) -> Amount {
  claim result.units == min(
    @layer.limit.units,
    @layer.limit.units * (1 + @layer.reinstatement_percents.size) - @usage.used.units,
  )

  @layer.limit + @layer.restored(@usage.used) - @usage.used
}

pub fn Cover.is_used_up(self) -> Bool { @available() == 0 }

pub fn Cover.absorb(edit self, loss: Amount, day: Day) -> Hit {
  // The slice goes to the deductible first. The layer pays its share of all the rest that it has
  // cover for.
  spec whole_slice = min(max(loss - (old @layer).attachment, 0), (old @layer).limit)
  claim result.deducted == min(whole_slice, @layer.yearly_deductible - (old @usage).deducted)
  claim result.used == min(whole_slice - result.deducted, (old self).available())
  claim result.paid.units == result.used.units * @layer.share_percent.units / 10_000
  claim result.paid <= result.used <= @layer.limit
  claim result.is_last == (result.used > 0 and @is_used_up())

  // The hit is added to the year's usage.
  claim identical(@layer, old @layer)
  claim @usage.deducted == (old @usage).deducted + result.deducted
  claim @usage.used == (old @usage).used + result.used
  claim @usage.paid == (old @usage).paid + result.paid
  claim @usage.used_up_on == if result.is_last { some(day) } else { (old @usage).used_up_on }

  slice = @layer.slice(loss)
  deducted: Amount = min(slice, @layer.yearly_deductible - @usage.deducted)
  used: Amount = min(slice - deducted, @available())

  // Testing for 0 is only for speed. It spares a layer that's used up a division for every loss.
  paid: Amount = if used == 0 { 0 } else { @layer.share_of(used) }
  @usage.deducted += deducted
  @usage.used += used
  @usage.paid += paid
  is_last = used > 0 and @is_used_up()
  if is_last { @usage.used_up_on = LossDay(day) }
  Hit { deducted, used, paid, is_last }
}
