// What a writing step's claims mean, and the lemmas about the word that it sends.

part of writing

spec fn all_were_dropped() -> Bool {
  every Bus.write returned answer { answer is :failed | :malformed }
}

pub spec fn is_planned_for(exchange: Exchange, masks: Masks) -> Bool {
  patch = exchange.visit.patch
  masks.are_disjoint()
    and patch.suits(masks)
    and exchange.bits == compose(masks, patch, 0)
    and exchange.carried == neighbors(masks, patch)
}

proof fn a_write_carries_what_is_held(exchange: Exchange, masks: Masks, memory: Memory, word: u64) {
  require (exchange.carried & ~memory.known) == 0,
    word == (exchange.bits | (memory.bits & exchange.carried))
  claim if is_planned_for(exchange, masks) { (word & ~exchange.carried) == exchange.bits }
  claim every held: u64 {
    if is_planned_for(exchange, masks) and memory.is_true_of(held) {
      word == compose(masks, exchange.visit.patch, held)
    }
  }
}

// Apart from the fields that it sets, a word that's written agrees with all that's remembered.
proof fn a_write_keeps_memory_true(exchange: Exchange, masks: Masks, memory: Memory, word: u64) {
  require word == (exchange.bits | (memory.bits & exchange.carried))
  claim if is_planned_for(exchange, masks) and memory.is_steady(masks) {
    memory.without(exchange.visit.patch.set).is_true_of(word)
  }
}

// A live field is never remembered, so a write to its word has to be setting it.
proof fn repeats_if_it_only_stores(exchange: Exchange, masks: Masks, memory: Memory, word: u64) {
  require (exchange.carried & ~memory.known) == 0,
    word == (exchange.bits | (memory.bits & exchange.carried))
  claim if is_planned_for(exchange, masks) and memory.is_steady(masks) {
    exchange.visit.can_repeat_write(masks) == masks.only_stores(word)
  }
}
