// Which bits the driver remembers. The lemmas at the end show that a run learns just what the
// planner expected it to. That what's remembered is true is in block.stet.

part of fieldplan

spec fn are_steady(memories: [Memory], masks: [Masks]) -> Bool {
  memories.size == masks.size and every word, memory in memories { memory.is_steady(masks[word]) }
}

spec fn Driver.knows_nothing(self) -> Bool {
  every memory in @memories { memory.known == 0 }
}

// Whether the driver already remembers all that these memories say of `must_keep` bits.
spec fn Driver.knows_the_must_keep_bits_in(self, memories: [Memory]) -> Bool {
  memories.size == @memories.size and every word, memory in @memories {
    memory.includes(memories[word], @layout.masks[word].must_keep)
  }
}

spec fn can_assume(place: Place, value: u64) -> Bool {
  place.kind is :setting | :write_only and (value & ~(place.mask >> place.shift)) == 0
}

// A write can only be composed if all the neighbors that it carries are remembered.
spec fn has_its_neighbors(exchange: Exchange, memory: Memory) -> Bool {
  (exchange.carried & ~memory.known) == 0
}

spec fn Driver.has_learned(self, visits: [Visit?], memories: [Memory]) -> Bool {
  memories.size == @memories.size and every word, memory in memories {
    memory.known == plans.known_by(visits, word, @layout, @memories)
  }
}

spec fn known_after(exchange: Exchange, masks: Masks, known: u64) -> u64 {
  after_read = if exchange.reads { known | learnable_bits(masks) } else { known }
  if exchange.visit.writes() {
    after_read | (exchange.visit.patch.set & steady_bits(masks))
  } else {
    after_read
  }
}

proof fn one_more_exchange(
  start: Driver,
  plan: Plan,
  at: Size,
  exchange: Exchange,
  before: [Memory],
  after: [Memory],
) {
  spec visits = plan.visits()
  spec word = exchange.visit.word
  spec masks = start.layout.masks[word]

  require at < plan.stages.size,
    plan.stages[at] == :exchange(exchange),
    plan.is_for(start.layout),
    plan.is_safe(start.layout, start.memories)
  require start.has_learned(visits[..at], before), after.size == before.size
  require not exchange.visit.resets(masks)
  require after[word].known == known_after(exchange, masks, before[word].known)
  require every other, memory in before { other == word or after[other] == memory }

  claim start.has_learned(visits[..at + 1], after)

  a_safe_exchange_is_learned(exchange, masks, before[word].known)
}

proof fn a_safe_exchange_is_learned(exchange: Exchange, masks: Masks, known: u64) {
  require exchange.visit.is_safe(masks, known, exchange.reads),
    exchange.visit.fetched != 0 or exchange.visit.writes()
  claim known_after(exchange, masks, known) == (known | plans.settles(exchange.visit, masks))
}
