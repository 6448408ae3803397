// How a walk is proved. Each of its visits goes through visit_next, which only takes the value
// that's due, and it ends by finish, which only takes a walk that has left none out.

import ./content { Value }
import ./plan { Kind }

internal const any_kind = -1

// A walk over some values, or those of one kind, that has visited all of them before next.
internal spec data Progress { values: List<Value>, kind: Int, next: Int }

// It's only for proofs, and takes no room.
internal type Walk = ProofOnly<Progress>

internal inline fn visit_next<E>(
  edit walk: Walk,
  index: Int,
  kind: Kind,
  payload: [u8],
  visit: fn(Int, Kind, [u8]) fails E,
) fails E {
  proved require walk.is_at(index), walk.wants(index), walk.values[index] == Value { kind, payload }
  claim walk == Progress { ..old walk, next: index + 1 }

  walk = proof_only(Progress { ..walk, next: index + 1 })
  visit(index, kind, payload)
}

internal inline fn finish(_walk: Walk) {
  proved require _walk.is_at(_walk.values.size)
}

internal spec fn Progress.wants(self, index: Int) -> Bool {
  0 <= index < @values.size and (@kind == any_kind or @values[index].kind == @kind)
}

// It has visited all that it wants before this position, and nothing from there on.
internal spec fn Progress.is_at(self, position: Int) -> Bool {
  @next <= position and every index in @next..position { not @wants(index) }
}

// It's the same walk as start, and has got this far.
internal spec fn Progress.has_reached(self, start: Progress, position: Int) -> Bool {
  @values == start.values and @kind == start.kind and @is_at(position)
}
