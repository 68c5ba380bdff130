// What's remembered of one word.

import ./masks { Masks }

// `bits` means something only where `known` has a one.
pub data Memory { known: u64 = 0, bits: u64 = 0 }

// The bits that stay as they are until they're written. Only these are ever remembered.
pub fn steady_bits(masks: Masks) -> u64 { masks.setting | masks.write_only | masks.must_keep }

// The steady bits that a read reveals.
pub fn learnable_bits(masks: Masks) -> u64 { masks.setting | masks.must_keep }

// What a word's reset value says of it. That leaves out the `must_keep` bits, which may differ from
// one unit to the next.
pub fn Memory.after_reset(masks: Masks, reset: u64?) -> Memory {
  claim result.is_steady(masks)
  claim every other: Memory {
    if masks.are_disjoint() { other.includes(result, masks.must_keep) }
  }

  bits = reset else return Memory {}
  Memory { known: masks.setting | masks.write_only, bits }
}

pub fn Memory.learn(edit self, mask: u64, word: u64) {
  claim @known == (old @known | mask)
  claim (@bits & mask) == (word & mask)
  claim every held: u64 {
    if (old self).is_true_of(held) and ((word ^ held) & mask) == 0 { @is_true_of(held) }
  }

  claim every masks: Masks {
    if (old self).is_steady(masks) and (mask & ~steady_bits(masks)) == 0 { @is_steady(masks) }
  }

  claim every others: u64 {
    if (mask & others) == 0 { (old self).includes(self, others) }
  }

  @known |= mask
  @bits = (@bits & ~mask) | (word & mask)
}

pub fn Memory.forget(edit self, mask: u64) {
  claim self == (old self).without(mask)
  claim every held: u64 {
    if (old self).is_true_of(held) { @is_true_of(held) }
  }

  claim every masks: Masks {
    if (old self).is_steady(masks) { @is_steady(masks) }
  }

  @known &= ~mask
}

// Whether all that's remembered agrees with what the word holds.
pub spec fn Memory.is_true_of(self, held: u64) -> Bool {
  opaque
  ((@bits ^ held) & @known) == 0
}

pub spec fn Memory.is_steady(self, masks: Masks) -> Bool {
  opaque
  (@known & ~(masks.setting | masks.write_only | masks.must_keep)) == 0
}

// Whether this memory has all that the other says of the bits in `mask`.
pub spec fn Memory.includes(self, other: Memory, mask: u64) -> Bool {
  opaque
  (other.known & mask & (~@known | (@bits ^ other.bits))) == 0
}

pub spec fn Memory.without(self, mask: u64) -> Memory { Memory { ..self, known: @known & ~mask } }

pub proof fn known_bits_are_held(memory: Memory, mask: u64) {
  claim every held: u64 {
    if memory.is_true_of(held) and (mask & ~memory.known) == 0 {
      (held & mask) == (memory.bits & mask)
    }
  }
}
