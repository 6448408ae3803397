import random
import ./test/helpers/heap { spare_items }

pub fn spare_in_tags(edit tags: Tags) -> Int {
  8 * (spare_items(edit tags.flags) + spare_items(edit tags.planes))
}

const room = 192

test "a tag has just enough bits for the kinds" {
  expect [Size(0), 1, 2, 4, 5, 256].map(count => Int(bits_for(count))) == [0, 0, 1, 2, 3, 8]
}

test "tags that are moved read like a plain list of kinds" (
  bits: TagBits,
  has_common: Bool,
  seed: u32,
) {
  var rng = random.new(seed)
  common = rng.below(1 << bits)
  var model =
    List.filled_by(room, _ => Kind(if rng.below(2) == 0 { common } else { rng.below(1 << bits) }))
  var tags = Tags(bits, if has_common { common } else { no_common }, room)
  for spot, kind in model { tags.put(bits, spot, kind) }

  for _ in 0..20 {
    low = rng.below(room - 1)
    count = 1 + rng.below(room - 1 - low)
    (from, to, left) = if rng.below(2) == 0 {
      (low, low + 1, low)
    } else {
      (low + 1, low, low + count)
    }

    tags.clear(if to > from { to + count - 1 } else { to })
    tags.move(bits, from, to, count)
    model.copy_items(from, to, count)
    expect not tags.is_common(left)
    tags.put(bits, left, model[left])
    expect List.filled_by(room, spot => tags.kind(bits, spot)) == model
  }

  for kind in [Kind(common), model[0]] {
    for spot in 0..room {
      expect (tags.matches(bits, spot / 64, kind) & bit_of(spot) != 0) == (model[spot] == kind)
    }
  }
}
