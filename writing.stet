// Makes a plan's writing step, which is one write, or as many attempts at it as are allowed.

part proofs/writing, proofs/write_laws

import ./change { Change }
import ./compose { Patch, compose, neighbors }
import ./fieldplan { Bus }
import ./layout { Field, Layout, Place, bits_below }
import ./masks { Kind, Masks }
import ./memory { Memory, steady_bits }
import ./plan { Exchange }
import ./proofs/effects { Effect, asked_by, done_by_visit }
import ./visit { Visit }

// Makes the exchange's write, and keeps what's remembered of its word true. Returns false if the
// bus failed.
pub fn write_word(
  exchange: Exchange,
  masks: Masks,
  width: Int,
  retries: u64,
  edit memory: Memory,
) -> Bool {
  claim if (old memory).is_steady(masks) { memory.is_steady(masks) }
  claim if result and (old memory).is_steady(masks) {
    memory.known == (old memory.known | (exchange.visit.patch.set & steady_bits(masks)))
  }

  // What's remembered afterward is true of the word that was sent. If the bus failed, it's also
  // true of what was there before.
  claim every send_word(_, _, value, _) returned _ {
    if is_planned_for(exchange, masks) and (old memory).is_steady(masks) {
      memory.is_true_of(value)
    }
  }

  claim every held: u64 {
    if not result and (old memory).is_true_of(held) { memory.is_true_of(held) }
  }

  word = word_to_send(exchange, masks, memory)
  proof a_write_keeps_memory_true(exchange, masks, memory, word)

  // Until the bus answers, the fields being set could hold either their old values or their new.
  memory.forget(exchange.visit.patch.set)
  allowed = if exchange.visit.can_repeat_write(masks) { retries } else { 0 }
  if not send_word(exchange.address, width, word, allowed).is_done { return false }
  memory.learn(exchange.visit.patch.set & steady_bits(masks), word)
  prove if is_planned_for(exchange, masks) and (old memory).is_steady(masks) {
    memory.is_true_of(word)
  }

  true
}

// Returns the word that the exchange writes, with its neighbors' remembered values.
pub fn word_to_send(exchange: Exchange, masks: Masks, memory: Memory) -> u64 {
  require (exchange.carried & ~memory.known) == 0

  word = exchange.bits | (memory.bits & exchange.carried)
  proof a_write_carries_what_is_held(exchange, masks, memory, word)
  proof repeats_if_it_only_stores(exchange, masks, memory, word)
  word
}

// A write, and whether its last attempt succeeded. Any that failed may have reached the block too.
pub data Sent { address: u64, value: u64, is_done: Bool }

pub fn send_word(address: u64, width: Int, value: u64, retries: u64) -> Sent {
  // Each attempt is the same, and none follows a success or a cancel.
  claim before Bus.write(sent_to, sent_width, sent) {
    (sent_to, sent_width, sent) == (address, width, value) and all_were_dropped()
  }

  claim Bus.write.calls.size <= retries + 1
  claim result.address == address and result.value == value
  claim Bus.write called and result.is_done == (last Bus.write returned :done)

  // It doesn't give up early.
  claim if succeeds and all_were_dropped() { Bus.write.calls.size == retries + 1 }

  var retries_left = retries
  loop {
    invariant Bus.write.calls.size + retries_left == retries, all_were_dropped()
    decreases retries_left

    answer = Bus.write(address, width, value)
    if answer is not :failed | :malformed or retries_left == 0 {
      return Sent { address, value, is_done: answer is :done }
    }

    retries_left -= 1
  }
}
