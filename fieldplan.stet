// Turns named field changes into safe word writes, for control blocks where reading or writing a
// neighboring field has consequences.

pub module

import ./change
import ./layout as layouts
import ./masks as word_masks
import ./memory { Memory }
import ./plan as plans

pub type Kind = word_masks.Kind
pub type Field = layouts.Field
pub type Word = layouts.Word
pub type Layout = layouts.Layout
pub type LayoutError = layouts.LayoutError
pub type Change = change.Change
pub type Refusal = change.Refusal
pub type Plan = plans.Plan
pub type Step = plans.Step

// Reaches a control block, a whole word at a time. `width` is the word's, in bits.
//
// A provider sets its own time limits. It mustn't retry an access that may have reached the block,
// since that could fire a trigger twice or lose a flag. A write that fails has to take effect
// either whole or not at all.
pub port Bus {
  read(address: u64, width: Int) within forever -> value(u64) | failed
  write(address: u64, width: Int, value: u64) within forever -> done | failed
}

// One control block's layout, and what's remembered of its words. It has to be the block's only
// writer. It can't be copied, since a copy's memory would go stale.
pub unique type Driver { layout: Layout, memories: List<Memory> }

// Makes a driver that remembers nothing yet.
pub fn Driver.new(take layout: Layout) -> Driver {
  memories = List.filled(layout.words.size, Memory {})
  Driver { layout, memories }
}

// Plans the changes in the order given, without touching the block. Changes to one word that are
// next to each other share an access.
pub fn Driver.plan(self, changes: [Change]) -> Plan fails Refusal uses nothing {
  plans.make_plan(@layout, @memories, changes)
}
