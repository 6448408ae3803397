// What the bytes of a batch mean. This is only for claims, and is never compiled.

import ./byte_list { Misfit }
import ./content { Value }
import ./plan { Layout, max_kinds }

// The batch that a sender makes of these values.
pub spec fn batch_of(values: [Value]) -> [u8] {
  first = values.first() else return []
  [u8.wrap(first.kind)] + first.payload + batch_of(values[1..])
}

// The values in a batch, as far as the first that doesn't fit.
pub spec fn values_in(batch: [u8], layouts: [Layout]) -> [Value] {
  decreases batch.size

  kind = batch.first() else return []
  layout = layouts.get(kind) else return []
  if batch.size <= layout.size { return [] }
  [Value { kind, payload: batch[1..1 + layout.size] }]
    + values_in(batch[1 + layout.size..], layouts)
}

// What's wrong with the first value in a batch that doesn't fit, if there is one.
pub spec fn misfit_in(batch: [u8], layouts: [Layout]) -> Misfit? {
  decreases batch.size

  kind = batch.first() else return none
  layout = layouts.get(kind) else return :unknown_kind
  if batch.size <= layout.size { return :wrong_size }
  misfit_in(batch[1 + layout.size..], layouts)
}

// A batch of values that fit is never refused, and gives just those values.
pub proof fn what_is_sent_arrives(values: [Value], layouts: [Layout]) {
  require layouts.size <= max_kinds
  require every value in values {
    0 <= value.kind < layouts.size and value.payload.size == layouts[value.kind].size
  }

  claim misfit_in(batch_of(values), layouts) is none
  claim values_in(batch_of(values), layouts) == values

  if values.size > 0 { what_is_sent_arrives(values[1..], layouts) }
}

// If a batch isn't refused, its values have all of its bytes, and no others.
pub proof fn no_byte_is_lost(batch: [u8], layouts: [Layout]) {
  require misfit_in(batch, layouts) is none
  decreases batch.size
  claim batch_of(values_in(batch, layouts)) == batch

  if batch.size > 0 {
    no_byte_is_lost(batch[1 + layouts[batch[0]].size..], layouts)
  }
}
