// What a reading step's claims mean, in terms of its calls of the bus.

part of reading

// The last word that these reads gave, with the clear-on-read flags of all of them.
spec fn shown_by(reads: [CallOf<Bus.read>], masks: Masks) -> u64? {
  last = reads.last() else return none
  earlier = shown_by(reads[..reads.size - 1], masks)
  some(:value(word)) = last.result else return earlier
  word | ((earlier else 0) & masks.clear_on_read)
}

spec fn has_flags_of(shown: u64?, answer: Bus.read, masks: Masks) -> Bool {
  :value(word) = answer else return true
  shown is some(bits) and (word & masks.clear_on_read & ~bits) == 0
}

spec fn is_met(stop: Stop, shown: u64) -> Bool {
  wait = stop.wait else return true
  wait.place.extract(shown) == wait.value
}

spec fn bus_has_answered() -> Bool {
  (every Bus.read returned answer { answer is :value(_) })
    and every Bus.pause returned answer { answer is :done }
}

spec fn may_try_again(stop: Stop, masks: Masks) -> Bool {
  bus_has_answered()
    and Bus.read.calls.size < (stop.wait?.tries else 1)
    and shown_by(Bus.read.calls, masks) is some(shown)
    and not is_met(stop, shown)
}

spec fn pauses_between(stop: Stop, read_count: Int) -> Int {
  if stop.wait is some(wait) and wait.pause > 0 { read_count - 1 } else { 0 }
}
