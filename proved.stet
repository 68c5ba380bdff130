// The law that a composed word obeys, stated against what the hardware does with it.

import ./compose { Patch, compose, neighbors }
import ./masks { Masks }

// What a word holds after `written` is written to it.
spec fn after_write(masks: Masks, held: u64, written: u64) -> u64 {
  stored = masks.setting | masks.write_only | masks.live | masks.must_keep
  cleared = (masks.clear_on_one & written) | (masks.clear_on_zero & ~written)
  (written & stored) | (held & ~stored & ~cleared)
}

// `held` is what the word really holds as the write arrives, and `believed` is what the driver
// thinks it holds. They need only agree on the neighbors, so a flag may be raised at any moment.
pub proof fn a_write_does_only_what_was_asked(
  masks: Masks,
  patch: Patch,
  held: u64,
  believed: u64,
) {
  require masks.are_disjoint(), patch.suits(masks)
  require ((held ^ believed) & neighbors(masks, patch)) == 0

  spec written = compose(masks, patch, believed)
  spec after = after_write(masks, held, written)

  // A plan composes the word without its neighbors, and the driver adds them as it runs.
  claim written == (compose(masks, patch, 0) | (believed & neighbors(masks, patch)))

  // No other bit is cleared or altered.
  claim ((after ^ held) & ~(patch.set | patch.pulses)) == 0

  // The triggers that were asked for fire, and no others.
  claim (written & masks.trigger) == (patch.pulses & masks.trigger)

  // The new values are stored, and the flags that were named are cleared.
  claim (after & patch.set) == patch.values
  claim (after & patch.pulses & ~masks.trigger) == 0

  // Reserved bits are written as the layout demands.
  claim (written & masks.must_be_zero) == 0
  claim (written & masks.must_be_one) == masks.must_be_one
  claim (written & masks.must_keep) == (held & masks.must_keep)
  claim (written & ~masks.described()) == 0
}
