// Turns named field changes into safe word writes, for control blocks where reading or writing a
// neighboring field has consequences.

pub module

import ./layout
import ./masks

pub type Kind = masks.Kind
pub type Field = layout.Field
pub type Word = layout.Word
pub type Layout = layout.Layout
pub type LayoutError = layout.LayoutError

// Reaches a control block, a whole word at a time. `width` is the word's, in bits.
//
// A provider sets its own time limits. It mustn't retry an access that may have reached the block,
// since that could fire a trigger twice or lose a flag. A write that fails has to take effect
// either whole or not at all.
pub port Bus {
  read(address: u64, width: Int) within forever -> value(u64) | failed
  write(address: u64, width: Int, value: u64) within forever -> done | failed
}
