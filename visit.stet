// The rule that decides whether a word can safely be read or written.

import ./change { Action }
import ./compose { Patch, neighbors }
import ./proofs/effects { merged }
import ./layout { Place }
import ./masks { Masks }
import ./memory { learnable_bits }

// Changes to one word that share at most one read, and then at most one write.
pub data Visit {
  word: Size,
  // The bits that the caller asked to read, or to clear by reading.
  fetched: u64 = 0,
  patch: Patch = Patch {},
  // Whether any of the patch's pulses is a trigger's.
  fires: Bool = false,
}

// Why a visit would do harm, with the bits that it would harm.
pub type Hazard =
  // A read that the caller asked for would clear other flags.
  | clears(u64)
  // No read could give these neighbors' values.
  | unreadable(u64)
  // Reading these neighbors would clear flags.
  | shielded(neighbors: u64, flags: u64)

pub fn Visit.writes(self) -> Bool { @patch.touched() != 0 }

pub fn Visit.resets(self, masks: Masks) -> Bool { (@patch.pulses & masks.resets) != 0 }

// Whether the write does no harm if it reaches the block twice. The second could fire a trigger
// again, erase a flag that was raised after the first, or undo the block's change to a live field.
pub fn Visit.can_repeat_write(self, masks: Masks) -> Bool {
  @patch.pulses == 0 and (@patch.set & masks.live) == 0
}

// Whether one more action can share this visit's accesses. A read can't move ahead of a write, and
// naming a field again asks for another access. A trigger acts on all that's written with it, so
// only other triggers can join it, and nothing can join one that resets the block.
pub fn Visit.can_add(self, masks: Masks, place: Place, action: Action) -> Bool {
  place.word == @word and not @resets(masks) and match action {
    :write(_) => (@patch.touched() & place.mask) == 0 and (not @fires or place.kind is :trigger)
    :report | :clear_by_reading => not @writes() and (@fetched & place.mask) == 0
  }
}

pub fn Visit.add(edit self, place: Place, action: Action) {
  claim self == merged(old self, place, action)
  claim every masks: Masks {
    if (old @patch).suits(masks) and action.suits(place) and masks.covers(place.kind, place.mask) {
      @patch.suits(masks)
    }
  }

  if place.kind is :trigger { @fires = true }
  match action {
    :write(patch) => @patch = Patch {
      set: @patch.set | patch.set,
      values: @patch.values | patch.values,
      pulses: @patch.pulses | patch.pulses,
    }
    :report | :clear_by_reading => @fetched |= place.mask
  }
}

// Decides whether the word has to be read, when the bits in `known` are remembered.
pub fn Visit.needs_read(self, masks: Masks, known: u64) -> Bool fails Hazard {
  claim if succeeds { @is_safe(masks, known, result) }

  // It reads only if it must, and refuses only if neither choice would do.
  claim if succeeds and result { not @is_safe(masks, known, false) }
  claim if fails {
    not @is_safe(masks, known, false) and not @is_safe(masks, known, true)
  }

  bystanders = masks.clear_on_read & ~@fetched
  if @fetched != 0 and bystanders != 0 { fail :clears(bystanders) }

  missing: u64 = if @writes() { neighbors(masks, @patch) & ~known } else { 0 }
  unreadable = missing & ~learnable_bits(masks)
  if unreadable != 0 { fail :unreadable(unreadable) }
  if missing != 0 and bystanders != 0 { fail :shielded(missing, bystanders) }

  @fetched != 0 or missing != 0
}

// Whether the visit reads what was asked for, clears no other flag by reading, and has the value of
// every stored bit that it writes.
pub spec fn Visit.is_safe(self, masks: Masks, known: u64, reads: Bool) -> Bool {
  stored = masks.setting | masks.write_only | masks.live | masks.must_keep
  revealed: u64 = if reads { masks.setting | masks.must_keep } else { 0 }

  (if reads { (masks.clear_on_read & ~@fetched) == 0 } else { @fetched == 0 })
    and ((@patch.set | @patch.pulses) == 0 or (stored & ~(@patch.set | known | revealed)) == 0)
}
