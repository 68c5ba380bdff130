// When a reset that a run fires is believed.
//
// Everything is forgotten before its write is sent. If the plan's next access is a wait's, that
// wait confirms the reset, and the reset values are only believed once it has matched. Otherwise
// they're believed as soon as the write is done. So a run that ends in between has nothing to
// undo.

part of fieldplan

// Whether the last access before stage `at` is a reset, and the next is a wait's.
inline fn is_reset_unconfirmed(stages: [Stage], at: Size, layout: Layout) -> Bool {
  claim result == awaits_confirmation(stages, at, layout)

  waits_first(stages[at..]) and resets_last(stages[..at], layout)
}

// Whether the first access that these stages make is a wait's.
inline fn waits_first(stages: [Stage]) -> Bool {
  claim result == begins_with_a_wait(stages)

  for stage in stages {
    if stage is :exchange(exchange) { return exchange.wait is not none }
  }

  false
}

// Whether the last access that these stages make is a reset.
inline fn resets_last(stages: [Stage], layout: Layout) -> Bool {
  claim result == ends_with_a_reset(stages, layout)

  for stage in reverse stages {
    if stage is :exchange(exchange) {
      return exchange.visit.resets(layout.masks[exchange.visit.word])
    }
  }

  false
}

// Makes a write that resets the block, and that's followed by the stages in `later`. Returns false
// if the bus failed.
inline fn Driver.fire_reset(
  edit self,
  exchange: Exchange,
  masks: Masks,
  width: Int,
  later: [Stage],
) -> Bool {
  claim if result and not begins_with_a_wait(later) {
    every index, memory in @memories { memory.known == plans.known_after_reset(@layout, index) }
  } else {
    @knows_nothing()
  }

  word = word_to_send(exchange, masks, @memories[exchange.visit.word])

  // Until the bus answers, the block may or may not have been reset.
  @forget()
  prove every forgotten in @memories {
    every held: u64 { forgotten.is_true_of(held) }
  }

  if not send_word(exchange.address, width, word, retries: 0).is_done { return false }
  if not waits_first(later) { @believe_reset() }
  true
}

// Makes the wait that confirms a reset.
inline fn Driver.confirm_reset(edit self, exchange: Exchange, masks: Masks, width: Int) -> Reading {
  reading = read_word(exchange, masks, width, @retries, confirms: true)
  if reading is :done(_) { @believe_reset() }
  reading
}

// Takes the reset values as true, after a reset that the run has fired.
fn Driver.believe_reset(edit self) {
  claim every word, memory in @memories { memory.known == plans.known_after_reset(@layout, word) }
  claim every unseen: Unseen {
    every write_number: Int {
      if unseen.word < @memories.size {
        @memories[unseen.word].is_true_of(unseen.after_reset(@layout, write_number))
      }
    }
  } by {
    reset_values_fit(@layout, @memories[unseen.word], unseen, write_number)
  }

  @assume_reset()
}
