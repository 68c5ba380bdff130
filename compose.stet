// Works out the one word to write that makes some changes and leaves everything else alone.

import ./masks { Masks }

// What one write is meant to do. The bits in `set` take their values from `values`. Those in
// `pulses` are flags to clear or triggers to fire.
pub data Patch { set: u64 = 0, values: u64 = 0, pulses: u64 = 0 }

pub fn Patch.touched(self) -> u64 { @set | @pulses }

// Returns the bits that would store whatever was written, and that the patch doesn't set. The write
// has to carry their present values.
pub fn neighbors(masks: Masks, patch: Patch) -> u64 {
  (masks.setting | masks.write_only | masks.live | masks.must_keep) & ~patch.set
}

// Returns the word to write. Only the neighbors' bits of `present` are used.
pub fn compose(masks: Masks, patch: Patch, present: u64) -> u64 {
  harmless = masks.clear_on_zero | masks.must_be_one
  (harmless ^ patch.pulses) | patch.values | (present & neighbors(masks, patch))
}

// Whether the patch only sets what can be set, and only pulses what can be cleared or fired.
pub spec fn Patch.suits(self, masks: Masks) -> Bool {
  (@set & ~(masks.setting | masks.write_only | masks.live)) == 0
    and (@values & ~@set) == 0
    and (@pulses & ~(masks.clear_on_one | masks.clear_on_zero | masks.trigger)) == 0
}
