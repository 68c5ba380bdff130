// What a reading step's claims mean, in terms of its calls of the bus.

part of reading

// The last word that these reads gave, with the clear-on-read flags of all of them.
spec fn shown_by(reads: [CallOf<Bus.read>], masks: Masks) -> u64? {
  last = reads.last() else return none
  earlier = shown_by(reads[..reads.size - 1], masks)
  some(:value(word)) = last.result else return earlier
  word | ((earlier else 0) & masks.clear_on_read)
}

spec fn has_flags_of(shown: u64?, answer: Bus.read, masks: Masks) -> Bool {
  :value(word) = answer else return true
  shown is some(bits) and (word & masks.clear_on_read & ~bits) == 0
}

proof fn collecting_keeps_flags(shown: u64?, word: u64, collected: u64, masks: Masks) {
  require collected == (word | ((shown else 0) & masks.clear_on_read))
  claim has_flags_of(collected, :value(word), masks)
  claim every answer: Bus.read {
    if has_flags_of(shown, answer, masks) { has_flags_of(collected, answer, masks) }
  }
}

// Whether the last read ends the step. One that's all ones never confirms a reset.
spec fn is_met(exchange: Exchange, masks: Masks, confirms: Bool, shown: u64) -> Bool {
  if exchange.wait is some(wait) {
    wait.place.extract(shown) == wait.value and not (confirms and has_read_all_ones(masks))
  } else {
    true
  }
}

// A layout's masks describe just the bits of their word.
spec fn has_read_all_ones(masks: Masks) -> Bool {
  last Bus.read returned :value(word) and (word & masks.described()) == masks.described()
}

// How many of these reads have failed since the last that succeeded.
spec fn failures_in_a_row(reads: [CallOf<Bus.read>]) -> Int {
  claim result >= 0

  last = reads.last() else return 0
  if last.result is some(:value(_)) { 0 } else { failures_in_a_row(reads[..reads.size - 1]) + 1 }
}

spec fn pauses_are_done() -> Bool {
  every Bus.pause returned answer { answer is :done }
}

spec fn bus_has_answered() -> Bool { last Bus.read returned :value(_) and pauses_are_done() }

// Whether the last read was dropped, can't have cleared a flag, and has a retry and a try left.
spec fn may_retry_read(exchange: Exchange, masks: Masks, retries: u64) -> Bool {
  (last Bus.read returned answer and answer is :failed | :malformed)
    and masks.clear_on_read == 0
    and failures_in_a_row(Bus.read.calls) <= retries
    and (if exchange.wait is some(wait) { Bus.read.calls.size < wait.tries } else { true })
    and pauses_are_done()
}

// Whether a wait is unmet, and has a try left.
spec fn may_try_again(exchange: Exchange, masks: Masks, confirms: Bool) -> Bool {
  bus_has_answered()
    and Bus.read.calls.size < (exchange.wait?.tries else 1)
    and shown_by(Bus.read.calls, masks) is some(shown)
    and not is_met(exchange, masks, confirms, shown)
}

spec fn pauses_between(exchange: Exchange, read_count: Int) -> Int {
  if exchange.wait is some(wait) and wait.pause > 0 { read_count - 1 } else { 0 }
}
