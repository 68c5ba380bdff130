// What a writing step's claims mean, and the lemmas about the word that it sends.

part of writing

spec fn all_were_dropped() -> Bool {
  every Bus.write returned answer { answer is :failed | :malformed }
}

pub spec fn is_planned_for(stop: Stop, masks: Masks) -> Bool {
  patch = stop.visit.patch
  masks.are_disjoint()
    and patch.suits(masks)
    and stop.bits == compose(masks, patch, 0)
    and stop.kept == neighbors(masks, patch)
}

proof fn a_write_carries_what_is_held(stop: Stop, masks: Masks, memory: Memory, word: u64) {
  require (stop.kept & ~memory.known) == 0, word == (stop.bits | (memory.bits & stop.kept))
  claim if is_planned_for(stop, masks) { (word & ~stop.kept) == stop.bits }
  claim every held: u64 {
    if is_planned_for(stop, masks) and memory.is_true_of(held) {
      word == compose(masks, stop.visit.patch, held)
    }
  }
}

// Apart from the fields that it sets, a word that's written agrees with all that's remembered.
proof fn a_write_keeps_memory_true(stop: Stop, masks: Masks, memory: Memory, word: u64) {
  require word == (stop.bits | (memory.bits & stop.kept))
  claim if is_planned_for(stop, masks) and memory.is_steady(masks) {
    memory.without(stop.visit.patch.set).is_true_of(word)
  }
}

// A live field is never remembered, so a write to its word has to be setting it.
proof fn repeats_if_it_only_stores(stop: Stop, masks: Masks, memory: Memory, word: u64) {
  require (stop.kept & ~memory.known) == 0, word == (stop.bits | (memory.bits & stop.kept))
  claim if is_planned_for(stop, masks) and memory.is_steady(masks) {
    stop.visit.can_repeat_write(masks) == masks.only_stores(word)
  }
}
