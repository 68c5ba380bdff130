// What's remembered of one word.

import ./masks { Masks }

// `bits` means something only where `known` has a one.
pub data Memory { known: u64 = 0, bits: u64 = 0 }

// The bits that stay as they are until they're written. Only these are ever remembered.
pub fn steady_bits(masks: Masks) -> u64 { masks.setting | masks.write_only | masks.must_keep }

// The steady bits that a read reveals.
pub fn learnable_bits(masks: Masks) -> u64 { masks.setting | masks.must_keep }

pub fn Memory.learn(edit self, mask: u64, word: u64) {
  @known |= mask
  @bits = (@bits & ~mask) | (word & mask)
}
